#!/usr/bin/env python3
"""Stalls the built page on a simulated clock, as a slow device does, and checks the beat and the taps."""
import unittest

from driver import account

EMPTY = "--------------------------------.88.8.5.0"
STEP = 15_000 / 88

# The first step leaves the page this many milliseconds after the press.
LEAD = 90


def steps_through(end, stalls, strikes=()):
    """Passes the time from a press until `end`. A stall is its start and end, and they're in order.

    A strike is its time, its symbol and how it's made. The page hears of it once it isn't stalled.
    """
    steps, now = [], 0
    events = [(start, finish, None) for start, finish in stalls] + [(time, time, rest) for time, *rest in strikes]
    for start, finish, strike in sorted(events, key=lambda event: event[:2]):
        if start > now:
            steps.append(("wait", start - now))
            now = start
        if strike:
            steps.append(("strike", [*strike, now - start]))
        elif finish > now:
            steps.append(("stall", finish - now))
            now = finish

    return steps + [("wait", end - now)]


class Case(unittest.TestCase):
    maxDiff = None

    def assert_on_grid(self, notes, spacing):
        slips = [(time - notes[0] + spacing / 2) % spacing - spacing / 2 for time in notes]
        self.assertEqual([round(slip) for slip in slips if abs(slip) > 1], [])


class SlowDevice(Case):
    def test_taps_that_stall_the_page_are_written_where_they_were_struck(self):
        pattern = "b---s---b-b-s---" * 2
        for way in ["key", "finger"]:
            with self.subTest(way):
                strikes = [(LEAD + (16 + i) * STEP, symbol, way) for i, symbol in enumerate(pattern) if symbol != "-"]
                stalls = [(time + 1, time + 500) for time, *_ in strikes]
                page = account([("click", "Tap it in")] + steps_through(9000, stalls, strikes), EMPTY)
                self.assertEqual(page["pattern"], pattern)
                self.assertGreater(page["knocks"], 0)
                self.assert_on_grid(page["notes"], STEP)

    def test_a_dial_that_stalls_the_page_leaves_the_click_on_the_beat(self):
        steps = [("click", button) for button in ["Hear You", "Hear Tenant", "Hear Click", "Play"]] + [("wait", 1000)]
        for setting in range(6, 11):
            steps += [("slide", ("Syncopation", setting)), ("stall", 280), ("wait", 20)]

        page = account(steps + [("wait", 3000)], "B-ss----B--bS---B-ss--------S-s-.88.16.5.0")
        self.assert_on_grid(page["notes"], 4 * STEP)
        self.assertAlmostEqual(page["notes"][-1] - page["notes"][0], 8 * 4 * STEP, delta=1)


if __name__ == "__main__":
    unittest.main()
