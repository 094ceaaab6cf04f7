#!/usr/bin/env python3
"""Kills Chromium two seconds after a change, and checks what the next visit shows."""
import contextlib
import unittest

from support.steps import visits

# A duet and two earlier ones, in the oldest way of saving.
TWO_SLOTS = {
    "piece": "B-s-----------------------------.120.4.9.0.0_3_5_8_0",
    "shelf": {"codes": ["B---S---------------------------.60.0.5.0", "B-b-----------------------------.70.0.5.0"]},
}
EARLIER = ["Earlier duet 1, at 60 bpm", "Earlier duet 2, at 70 bpm"]

# What a kill has taken comes back a moment after the page opens.
ARRIVE = [("wait", 2000), ("look", None)]


@contextlib.contextmanager
def browser_with_two_slots():
    """Yields a function that opens the page, takes some steps, kills Chromium and returns the looks."""
    with visits("real_clocks.js") as visit:
        visit([("wait", 500)], quits=True, stored=TWO_SLOTS)
        yield visit


class Kill(unittest.TestCase):
    def test_four_strokes_outlast_a_kill(self):
        steps = [("look", None)]
        for beat in ["2", "2&", "3", "3&"]:
            steps += [("wait", 3000), ("click", f"Bass on bar 2, beat {beat}")]

        with browser_with_two_slots() as visit:
            [before] = visit(steps + [("wait", 1950)])
            [after] = visit(ARRIVE)

        self.assertEqual((before["pattern"], before["earlier"]), ("B-s-----------------------------", EARLIER))
        self.assertEqual((after["pattern"], after["earlier"]), ("B-s-----------------b-b-b-b-----", EARLIER))

    def test_each_kind_of_change_outlasts_a_kill_one_after_another(self):
        changes = [
            [("click", "Grooves"), ("click", "Delete earlier duet 2"), ("click", "Delete")],
            [("click", "Pin A"), ("click", "Ask again"), ("slide", ("Tempo", 100)), ("slide", ("Syncopation", 2)), ("click", "Undo")],
            [("go", "S-S-----------------------------.99.4.5.0"), ("click", "Accent on bar 1, beat 1")],
            [("click", "Grooves"), ("click", "Earlier duet 1"), ("slide", ("Talkativeness", 3))],
        ]

        with browser_with_two_slots() as visit:
            left = None
            for change in changes:
                found, changed = visit(ARRIVE + change + [("look", None), ("wait", 1800)])
                self.assertEqual(found, left or found)
                self.assertNotEqual(changed, found)
                left = changed

            self.assertEqual(visit(ARRIVE), [left])


if __name__ == "__main__":
    unittest.main()
