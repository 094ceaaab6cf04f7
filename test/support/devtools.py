"""Drives the built page through Chromium's developer tools, which can emulate what a page test can't."""
import contextlib
import json
import time

from .chromium import new_profile, run_chromium, serve


class Tab:
    def __init__(self, browser, address):
        self.browser, self.address = browser, address
        self.session, self.sent, self.unread = {}, 0, b""
        target = self.call("Target.createTarget", url="about:blank")
        self.session = self.call("Target.attachToTarget", flatten=True, **target)
        self.call("Page.enable")

    def send(self, method, **params):
        """Doesn't wait for an answer, which a busy page would hold up."""
        self.sent += 1
        message = dict(id=self.sent, method=method, params=params, **self.session)
        self.browser.stdin.write(json.dumps(message).encode() + b"\0")

    def call(self, method, **params):
        self.send(method, **params)
        while True:
            while b"\0" not in self.unread:
                more = self.browser.stdout.read(1 << 20)
                assert more, "Chromium has gone"
                self.unread += more

            text, self.unread = self.unread.split(b"\0", 1)
            answer = json.loads(text)
            if answer.get("id") == self.sent:
                assert "error" not in answer, answer
                return answer["result"]

    def evaluate(self, expression):
        answer = self.call("Runtime.evaluate", expression=expression, returnByValue=True)
        assert "exceptionDetails" not in answer, answer
        return answer["result"].get("value")

    def wait_for(self, selector):
        end = time.monotonic() + 60
        while not self.evaluate(f"document.querySelector({json.dumps(selector)}) !== null"):
            assert time.monotonic() < end, f"gave up waiting for {selector}"
            time.sleep(0.01)

    def visit(self, link=""):
        self.call("Page.navigate", url=f"{self.address}#{link}")
        self.wait_for(".score")

    def click(self, name):
        self.evaluate(f"page.click({json.dumps(name)})")

    def pattern(self):
        return self.evaluate("page.pattern()")


@contextlib.contextmanager
def open_tab():
    with serve() as (address, _), new_profile() as profile, run_chromium(profile, "--remote-debugging-pipe") as browser:
        yield Tab(browser, address)
