#!/usr/bin/env python3
"""Kills Chromium two seconds after a change, and checks what the next visit shows."""
import contextlib
import json
import signal
import unittest

from driver import visits

# A duet and two earlier ones, as the page saved them when it used only localStorage.
OLDER_SAVES = {
    "piece": "B-ss----B--bS---B-ss--------S-s-.88.8.5.73.0_4_4_8_0",
    "shelf": {"codes": ["B---S---------------------------.60.0.5.0", "B-b-----------------------------.70.0.5.0"]},
}
EARLIER = ["Earlier duet 1, at 60 bpm", "Earlier duet 2, at 70 bpm"]

# What a kill has taken comes back a moment after the page opens.
ARRIVE = [("wait", 2000), ("look", None)]


@contextlib.contextmanager
def browser_with_older_saves():
    """Yields a function that opens the page, takes some steps, kills Chromium and returns the looks."""
    with visits("visit.js") as visit:
        visit(dict(stored=OLDER_SAVES, steps=[("wait", 500)]), ending=signal.SIGTERM)
        yield lambda steps: json.loads(visit(dict(stored={}, steps=steps)))


class Kill(unittest.TestCase):
    def test_four_strokes_outlast_a_kill(self):
        steps = [("look", None)]
        for beat in ["2", "2&", "3", "3&"]:
            steps += [("wait", 3000), ("click", f"Bass on bar 2, beat {beat}")]

        with browser_with_older_saves() as visit:
            before = visit(steps + [("wait", 1950)])
            self.assertEqual(before, [dict(pattern="B-ss----B--bS---B-ss--------S-s-", earlier=EARLIER)])
            self.assertEqual(visit(ARRIVE), [dict(pattern="B-ss----B--bS---B-ssb-b-b-b-S-s-", earlier=EARLIER)])


if __name__ == "__main__":
    unittest.main()
