#!/usr/bin/env python3
"""Taps a rhythm in, and turns a dial during Play, with Chromium's processor slowed four times.

This runs on real clocks, so it needs an idle machine, and the gate has test/stalls.py in its place.

    stet build && SITE=site/tmp/site PYTHONPATH=test slow/slow_device.py
"""
import contextlib
import time
import unittest

from support.devtools import open_tab

BEAT = 60 / 88

# The first note is a click. `heard` is on the same clock as Python's.
NOTE_CLICKS = """{
  window.clicks = [];
  let click;
  const start = AudioBufferSourceNode.prototype.start;
  AudioBufferSourceNode.prototype.start = function (time) {
    const { currentTime, outputLatency } = this.context;
    click ??= this.buffer;
    const due = Math.max(time, currentTime);
    if (this.buffer === click) clicks.push({ due, heard: Date.now() / 1000 + due - currentTime + outputLatency });
    start.call(this, time);
  };
}"""


@contextlib.contextmanager
def open_slowly(link):
    with open_tab() as tab:
        tab.call("Emulation.setDeviceMetricsOverride", width=1280, height=800, deviceScaleFactor=1, mobile=False)
        tab.call("Page.addScriptToEvaluateOnNewDocument", source=NOTE_CLICKS)
        tab.visit(link)
        tab.call("Emulation.setCPUThrottlingRate", rate=4)
        yield tab


def press(tab, key, code=0):
    for kind in ["keyDown", "keyUp"]:
        tab.send("Input.dispatchKeyEvent", type=kind, key=key, windowsVirtualKeyCode=code)


class SlowDevice(unittest.TestCase):
    def assert_steady(self, tab):
        clicks = [click["due"] for click in tab.evaluate("clicks")]
        slips = [(due - clicks[0] + BEAT / 2) % BEAT - BEAT / 2 for due in clicks]
        self.assertEqual([slip for slip in slips if abs(slip) > 0.012], [])  # That's one block of the audio clock.
        self.assertGreater(clicks[-1] - clicks[0], 6 * BEAT)

    def test_tap_it_in_writes_what_was_played(self):
        pattern = "b---s---b-b-s---" * 2
        for way in ["keys", "pads"]:
            with self.subTest(way), open_slowly("--------------------------------.88.8.5.0") as tab:
                pads = {
                    symbol: tab.evaluate(f"document.querySelector('.pad.{sound}').getBoundingClientRect().toJSON()")
                    for symbol, sound in [("b", "bass"), ("s", "slap")]
                }

                press(tab, "r")
                while tab.evaluate("clicks.length") < 2:
                    time.sleep(0.05)

                top = tab.evaluate("clicks[1].heard - clicks[1].due + clicks[0].due") + 4 * BEAT
                for step, symbol in enumerate(pattern):
                    time.sleep(max(0, top + step * BEAT / 4 - time.time()))
                    if symbol != "-" and way == "keys":
                        press(tab, "f" if symbol == "b" else "j")
                    elif symbol != "-":
                        place = dict(x=pads[symbol]["x"] + 20, y=pads[symbol]["y"] + 20, button="left", clickCount=1)
                        for kind in ["mousePressed", "mouseReleased"]:
                            tab.send("Input.dispatchMouseEvent", type=kind, **place)

                time.sleep(1)
                self.assertEqual(tab.pattern(), pattern)
                self.assert_steady(tab)
                tab.wait_for(".knock")

    def test_a_dial_leaves_the_click_on_the_beat(self):
        with open_slowly("B-ss----B--bS---B-ss--------S-s-.88.16.5.0") as tab:
            tab.click("Hear Click")
            press(tab, " ")
            time.sleep(2)
            tab.evaluate("document.querySelector('[aria-label=Syncopation]').focus()")
            for _ in range(5):
                press(tab, "ArrowRight", 39)
                time.sleep(0.3)

            time.sleep(4)
            tab.wait_for("[aria-valuetext='loves the offbeat']")
            self.assert_steady(tab)


if __name__ == "__main__":
    unittest.main()
