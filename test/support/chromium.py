"""Serves the built page, and starts and ends Chromium, for steps.py and devtools.py."""
import contextlib
import functools
import http.server
import os
import pathlib
import queue
import shutil
import signal
import subprocess
import tempfile
import threading

SITE = pathlib.Path(os.environ["SITE"])


class Handler(http.server.SimpleHTTPRequestHandler):
    def do_GET(self):
        path = self.path.partition("?")[0]
        if path == "/":
            page = (SITE / "index.html").read_bytes()
            self.reply("text/html", page.replace(b"<script", b'<script src="/support.js"></script><script', 1))
        elif path == "/support.js":
            self.reply("text/javascript", self.server.script)
        else:
            super().do_GET()

    def do_POST(self):
        body = self.rfile.read(int(self.headers["Content-Length"]))
        self.send_response(204)
        self.end_headers()
        self.server.reports.put((self.path, body))

    def reply(self, content_type, body):
        self.send_response(200)
        self.send_header("Content-Type", content_type)
        self.end_headers()
        self.wfile.write(body)

    def log_message(self, *_):
        pass


@contextlib.contextmanager
def serve(scripts=()):
    """Serves the page with page.js and these scripts ahead of it.

    Yields its address, and a queue that gets the path and the body of whatever the scripts post.
    """
    with http.server.ThreadingHTTPServer(("127.0.0.1", 0), functools.partial(Handler, directory=SITE)) as server:
        server.script = b"".join(pathlib.Path(__file__).with_name(name).read_bytes() for name in ["page.js", *scripts])
        server.reports = queue.Queue()
        threading.Thread(target=server.serve_forever, daemon=True).start()
        try:
            yield f"http://127.0.0.1:{server.server_port}/", server.reports
        finally:
            server.shutdown()


def new_profile():
    return tempfile.TemporaryDirectory(ignore_cleanup_errors=True)


def command_for(profile):
    names = [os.getenv("CHROME"), os.getenv("CHROME_PATH"), "chromium", "chromium-browser", "google-chrome"]
    program = next((name for name in names if name and shutil.which(name)), None)
    assert program, "this test needs Chromium on the PATH"
    flags = ["--headless", "--disable-background-networking", f"--user-data-dir={profile}"]
    if os.getenv("STET_NO_BROWSER_SANDBOX") == "1":
        flags.append("--no-sandbox")

    return [program, *flags]


@contextlib.contextmanager
def run_chromium(profile, *arguments):
    """Yields Chromium's process, and then kills it along with all that it started.

    With --remote-debugging-pipe it reads file 3 and answers on file 4, so those are its stdin and stdout.
    """
    command = ["sh", "-c", 'exec "$@" 3<&0 4>&1 >/dev/null', "sh", *command_for(profile), *arguments]
    pipes = dict(stdin=subprocess.PIPE, stdout=subprocess.PIPE, stderr=subprocess.DEVNULL, bufsize=0)
    with subprocess.Popen(command, start_new_session=True, **pipes) as browser:
        try:
            yield browser
        finally:
            with contextlib.suppress(ProcessLookupError):
                os.killpg(browser.pid, signal.SIGKILL)
