#!/usr/bin/env python3
"""Plays the built page in Chromium, and checks which sounds reach its audio output, and when."""
import array
import functools
import http.server
import json
import os
import pathlib
import queue
import shutil
import signal
import subprocess
import tempfile
import threading
import unittest
import urllib.parse

SITE = pathlib.Path(os.environ["SITE"])
LISTENER = pathlib.Path(__file__).with_name("listen.js")

# This isn't the synthesizer's rate, as it isn't on most devices.
RATE = 48_000
SAMPLES_PER_MS = RATE // 1000
SILENCE = 0.005

# A step takes 300 ms, so each sound dies away before the next. The first reply is pinned.
DUET = "B-s-------------b-S-------------.50.4.5.0.p0_3_5_8_0.16_19_23_24_18"


class Handler(http.server.SimpleHTTPRequestHandler):
    def do_GET(self):
        if self.path.startswith("/?"):
            page = (SITE / "index.html").read_bytes()
            listener = b'<script src="/listen.js"></script>'
            self.reply("text/html", page.replace(b"<script", listener + b"<script", 1))
        elif self.path == "/listen.js":
            self.reply("text/javascript", LISTENER.read_bytes())
        else:
            super().do_GET()

    def do_POST(self):
        body = self.rfile.read(int(self.headers["Content-Length"]))
        self.send_response(204)
        self.end_headers()
        self.server.reports.put((self.path, body))

    def reply(self, content_type, body):
        self.send_response(200)
        self.send_header("Content-Type", content_type)
        self.end_headers()
        self.wfile.write(body)

    def log_message(self, *_):
        pass


def start_chromium(address, profile):
    names = [os.getenv("CHROME"), os.getenv("CHROME_PATH"), "chromium", "chromium-browser", "google-chrome"]
    program = next((name for name in names if name and shutil.which(name)), None)
    assert program, "this test needs Chromium on the PATH"
    flags = ["--headless", "--disable-background-networking", f"--user-data-dir={profile}"]
    if os.getenv("STET_NO_BROWSER_SANDBOX") == "1":
        flags.append("--no-sandbox")

    return subprocess.Popen([program, *flags, address], stderr=subprocess.DEVNULL, start_new_session=True)


def record(steps, timer_lateness=0, latency=0):
    """Takes the steps on the page, and returns the output's left and right samples."""
    seconds = 2 + sum(step[1] for step in steps if step[0] == "wait") // 1000
    plan = dict(steps=steps, seconds=seconds, rate=RATE, timer_lateness=timer_lateness, latency=latency)
    query = urllib.parse.urlencode({"plan": json.dumps(plan)})
    server = http.server.ThreadingHTTPServer(("127.0.0.1", 0), functools.partial(Handler, directory=SITE))
    server.reports = queue.Queue()
    threading.Thread(target=server.serve_forever, daemon=True).start()
    with server, tempfile.TemporaryDirectory(ignore_cleanup_errors=True) as profile:
        browser = start_chromium(f"http://127.0.0.1:{server.server_port}/?{query}#{DUET}", profile)
        try:
            path, body = server.reports.get(timeout=90)
        finally:
            os.killpg(browser.pid, signal.SIGKILL)
            browser.wait()
            server.shutdown()

    assert path == "/samples", body.decode()
    samples = array.array("f", body)
    return samples[: len(samples) // 2], samples[len(samples) // 2 :]


def describe(left, right):
    """Names a sound from its first 50 ms, by its pitch, loudness and side. An accent has a "!"."""
    if left == right:
        return "click"

    hertz = 10 * sum((a < 0) != (b < 0) for a, b in zip(left, left[1:]))
    voice = "bass" if hertz < 150 else "low_knock" if hertz < 400 else "high_knock" if hertz < 1000 else "slap"
    left_peak, right_peak = max(map(abs, left)), max(map(abs, right))
    peak = max(left_peak, right_peak)
    assert 0.1 < peak < 1.0, f"a {voice} with a peak of {peak} is too faint, or clips"
    return f"{voice}{'!' if peak > 0.4 else ''} {'left' if left_peak > right_peak else 'right'}"


def listen(steps, **device):
    """Returns each sound that's heard, with its millisecond on the audio clock."""
    left, right = record(steps, **device)
    window = 50 * SAMPLES_PER_MS
    sounds, quiet_from = [], -window
    for at, sample in enumerate(left):
        if max(abs(sample), abs(right[at])) < SILENCE:
            continue
        if at - quiet_from >= window:
            sounds.append((describe(left[at : at + window], right[at : at + window]), at / SAMPLES_PER_MS))
        quiet_from = at

    return sounds


def from_first(sounds):
    return [(name, round(time - sounds[0][1])) for name, time in sounds]


class Speaker(unittest.TestCase):
    maxDiff = None

    def test_the_duet_is_heard_on_the_millisecond_though_timers_are_late(self):
        steps = [("wait", 1234), ("click", "Play"), ("wait", 9800), ("click", "Stop"), ("wait", 2000)]
        sounds = listen(steps, timer_lateness=40)
        self.assertEqual(from_first(sounds), [
            ("bass! left", 0), ("slap left", 600), ("low_knock! right", 1500), ("high_knock right", 2100),
            ("bass left", 4800), ("slap! left", 5400), ("high_knock! right", 6900), ("bass! left", 9600),
        ])

        # The audio clock starts at the press.
        self.assertLess(sounds[0][1], 110)

    def test_a_stroke_by_hand_is_heard_at_once(self):
        sounds = listen([("wait", 500), ("click", "Thump"), ("wait", 1000), ("click", "Slap the edge")])
        self.assertEqual([name for name, _ in sounds], ["bass! left", "slap! left"])
        for (_, heard), struck in zip(sounds, [0, 1000]):
            self.assertAlmostEqual(heard, struck, delta=11)  # That's one block of the audio clock.

    def test_play_wakes_a_suspended_speaker_and_is_in_time_again(self):
        play = [("click", "Play"), ("wait", 1000), ("click", "Stop"), ("wait", 1000)]
        sounds = listen(play + [("suspend",), ("wait", 3000)] + play)
        self.assertEqual(from_first(sounds[2:]), [("bass! left", 0), ("slap left", 600)])
        self.assertTrue(2000 < sounds[2][1] < 2110, sounds)

    def test_the_click_is_heard_on_each_beat_and_muted_parts_are_not(self):
        buttons = ["Hear You", "Hear Tenant", "Hear Click", "Play"]
        sounds = listen([("click", button) for button in buttons] + [("wait", 2600)])
        self.assertEqual(from_first(sounds), [("click", 0), ("click", 1200), ("click", 2400)])

    def test_the_playhead_allows_for_the_latency_that_the_device_reports(self):
        # The second step leaves the page at 390 ms, and reaches the ear at 590.
        record([
            ("click", "Play"), ("wait", 570), ("expect_count", "1"), ("wait", 40), ("expect_count", "e"),
        ], latency=200)


if __name__ == "__main__":
    unittest.main()
