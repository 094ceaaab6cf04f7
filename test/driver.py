"""Takes steps on the built page in Chromium, for the scripts beside this file."""
import array
import contextlib
import functools
import http.server
import json
import os
import pathlib
import queue
import shutil
import signal
import subprocess
import tempfile
import threading
import urllib.parse

SITE = pathlib.Path(os.environ["SITE"])

# This isn't the synthesizer's rate, as it isn't on most devices.
RATE = 48_000

# A step takes 300 ms, so each sound dies away before the next. The first reply is pinned.
DUET = "B-s-------------b-S-------------.50.4.5.0.p0_3_5_8_0.16_19_23_24_18"


class Handler(http.server.SimpleHTTPRequestHandler):
    def do_GET(self):
        if self.path.startswith("/?"):
            page = (SITE / "index.html").read_bytes()
            steps = b'<script src="/steps.js"></script>'
            self.reply("text/html", page.replace(b"<script", steps + b"<script", 1))
        elif self.path == "/steps.js":
            self.reply("text/javascript", self.server.script.read_bytes())
        else:
            super().do_GET()

    def do_POST(self):
        body = self.rfile.read(int(self.headers["Content-Length"]))
        self.send_response(204)
        self.end_headers()
        self.server.reports.put((self.path, body))

    def reply(self, content_type, body):
        self.send_response(200)
        self.send_header("Content-Type", content_type)
        self.end_headers()
        self.wfile.write(body)

    def log_message(self, *_):
        pass


def chromium_command(profile):
    names = [os.getenv("CHROME"), os.getenv("CHROME_PATH"), "chromium", "chromium-browser", "google-chrome"]
    program = next((name for name in names if name and shutil.which(name)), None)
    assert program, "this test needs Chromium on the PATH"
    flags = ["--headless", "--disable-background-networking", f"--user-data-dir={profile}"]
    if os.getenv("STET_NO_BROWSER_SANDBOX") == "1":
        flags.append("--no-sandbox")

    return [program, *flags]


def start_chromium(address, profile):
    return subprocess.Popen([*chromium_command(profile), address], stderr=subprocess.DEVNULL, start_new_session=True)


@contextlib.contextmanager
def visits(script):
    """Serves the page with a script ahead of it, and yields a function that visits it.

    Each visit starts Chromium on the same profile. When the script reports, Chromium is sent `ending`.
    """
    server = http.server.ThreadingHTTPServer(("127.0.0.1", 0), functools.partial(Handler, directory=SITE))
    server.script = pathlib.Path(__file__).with_name(script)
    server.reports = queue.Queue()
    threading.Thread(target=server.serve_forever, daemon=True).start()

    def visit(plan, link="", ending=signal.SIGKILL):
        query = urllib.parse.urlencode({"plan": json.dumps(plan)})
        browser = start_chromium(f"http://127.0.0.1:{server.server_port}/?{query}#{link}", profile)
        try:
            path, body = server.reports.get(timeout=90)
            if ending != signal.SIGKILL:
                browser.send_signal(ending)
                browser.wait(timeout=60)
        finally:
            with contextlib.suppress(ProcessLookupError):
                os.killpg(browser.pid, signal.SIGKILL)
            browser.wait()

        assert path != "/error", body.decode()
        return body

    with server, tempfile.TemporaryDirectory(ignore_cleanup_errors=True) as profile:
        try:
            yield visit
        finally:
            server.shutdown()


def record(steps, timer_lateness=0, latency=0):
    """Takes the steps on the page, and returns the output's left and right samples."""
    seconds = 2 + sum(step[1] for step in steps if step[0] in ("wait", "stall")) // 1000
    plan = dict(steps=steps, seconds=seconds, rate=RATE, timer_lateness=timer_lateness, latency=latency)
    with visits("listen.js") as visit:
        samples = array.array("f", visit(plan, link=DUET))

    return samples[: len(samples) // 2], samples[len(samples) // 2 :]


def account(steps, link, latency=0):
    """Takes the steps on the page, and returns its notes' times, its pattern and its count of knocks."""
    plan = dict(steps=steps, seconds=1, rate=RATE, timer_lateness=0, latency=latency, wants_account=True)
    with visits("listen.js") as visit:
        return json.loads(visit(plan, link=link))
