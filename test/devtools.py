"""Drives the built page through Chromium's developer tools, which can emulate what a page test can't."""
import contextlib
import functools
import http.server
import json
import os
import signal
import subprocess
import tempfile
import threading
import time

from driver import SITE, Handler, chromium_command


class Tab:
    def __init__(self, browser, address):
        self.browser, self.address = browser, address
        self.session, self.sent, self.unread = {}, 0, b""
        target = self.call("Target.createTarget", url="about:blank")
        self.session = self.call("Target.attachToTarget", flatten=True, **target)
        self.call("Page.enable")

    def send(self, method, **params):
        """Doesn't wait for an answer, which a busy page would hold up."""
        self.sent += 1
        message = dict(id=self.sent, method=method, params=params, **self.session)
        self.browser.stdin.write(json.dumps(message).encode() + b"\0")

    def call(self, method, **params):
        self.send(method, **params)
        while True:
            while b"\0" not in self.unread:
                more = self.browser.stdout.read(1 << 20)
                assert more, "Chromium has gone"
                self.unread += more

            text, self.unread = self.unread.split(b"\0", 1)
            answer = json.loads(text)
            if answer.get("id") == self.sent:
                assert "error" not in answer, answer
                return answer["result"]

    def evaluate(self, expression):
        answer = self.call("Runtime.evaluate", expression=expression, returnByValue=True)
        assert "exceptionDetails" not in answer, answer
        return answer["result"].get("value")

    def wait_for(self, selector):
        end = time.monotonic() + 60
        while not self.evaluate(f"document.querySelector({json.dumps(selector)}) !== null"):
            assert time.monotonic() < end, f"gave up waiting for {selector}"
            time.sleep(0.01)

    def visit(self, link=""):
        self.call("Page.navigate", url=f"{self.address}#{link}")
        self.wait_for(".score")

    def click(self, name):
        self.evaluate(f"""[...document.querySelectorAll("button")]
            .find((button) => (button.ariaLabel ?? button.textContent) === {json.dumps(name)}).click()""")


@contextlib.contextmanager
def open_tab():
    server = http.server.ThreadingHTTPServer(("127.0.0.1", 0), functools.partial(Handler, directory=SITE))
    threading.Thread(target=server.serve_forever, daemon=True).start()
    with server, tempfile.TemporaryDirectory(ignore_cleanup_errors=True) as profile:
        # Chromium reads its commands from file 3, and answers on file 4.
        command = ["sh", "-c", 'exec "$@" 3<&0 4>&1 >/dev/null', "sh", *chromium_command(profile), "--remote-debugging-pipe"]
        pipes = dict(stdin=subprocess.PIPE, stdout=subprocess.PIPE, stderr=subprocess.DEVNULL, bufsize=0)
        with subprocess.Popen(command, start_new_session=True, **pipes) as browser:
            try:
                yield Tab(browser, f"http://127.0.0.1:{server.server_port}/")
            finally:
                os.killpg(browser.pid, signal.SIGKILL)
                server.shutdown()
