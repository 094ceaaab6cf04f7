"""Has the built page take a list of steps by itself, in Chromium. steps.js is the other half.

A step is a name, and perhaps an argument. Some steps give an answer, and a visit returns those.
"""
import contextlib
import json
import signal
import urllib.parse

from .chromium import new_profile, run_chromium, serve

# This isn't the synthesizer's rate, as it isn't on most devices.
RATE = 48_000

# A step takes 300 ms, so each sound dies away before the next. The first reply is pinned.
DUET = "B-s-------------b-S-------------.50.4.5.0.p0_3_5_8_0.16_19_23_24_18"


@contextlib.contextmanager
def visits(*scripts):
    """Yields a function that takes steps on the page, with these scripts ahead of it.

    Each visit starts Chromium on the same profile. After the last step it's killed, unless it `quits`.
    """
    with serve(["steps.js", *scripts]) as (address, reports), new_profile() as profile:
        def visit(steps, link="", quits=False, **settings):
            query = urllib.parse.urlencode({"plan": json.dumps(dict(steps=steps, **settings))})
            with run_chromium(profile, f"{address}?{query}#{link}") as browser:
                path, body = reports.get(timeout=90)
                if quits:
                    browser.send_signal(signal.SIGINT)
                    browser.wait(timeout=60)

            assert path != "/error", body.decode()
            return json.loads(body)

        yield visit


def simulate(steps, link=DUET, scripts=(), timer_lateness=0, latency=0, audio_seconds=1):
    """Visits a fresh browser on simulated clocks. The lateness and the latency are in milliseconds."""
    with visits("simulated_clocks.js", *scripts) as visit:
        return visit(steps, link, rate=RATE, timer_lateness=timer_lateness, latency=latency, audio_seconds=audio_seconds)
