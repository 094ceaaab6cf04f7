#!/usr/bin/env python3
"""Checks "Copy a link" in a browser that won't copy, which a page test can't simulate."""
import re
import unittest

from support.steps import DUET, simulate

CELL = "Bass on bar 2, beat 4"
EDITED = "B-s-------------b-S---------b---"


def without_a_clipboard(steps):
    simulate(steps, scripts=["refusing_clipboard.js"])


class Link(unittest.TestCase):
    def test_a_link_that_cant_be_copied_is_put_in_the_address_bar(self):
        without_a_clipboard([
            ("refuse_copies_after", 0), ("click", "Copy a link"), ("wait", 100),
            ("expect_text", "it's in the address bar"), ("expect_link", re.escape(f"n{len(DUET)}.{DUET}")),
        ])

    def test_a_late_refusal_keeps_what_was_written_meanwhile(self):
        without_a_clipboard([
            ("refuse_copies_after", 1000), ("click", "Copy a link"), ("click", CELL), ("wait", 1100),
            ("expect_link", rf"n\d+\.{EDITED}"),
        ])

    def test_a_refusal_leaves_the_score_alone_after_each_kind_of_change(self):
        for change in ["Slap on bar 1, beat 4", "Accent on bar 2, beat 1", "Pin A", "Ask again", "Undo"]:
            with self.subTest(change):
                without_a_clipboard([
                    ("refuse_copies_after", 1000), ("click", "Copy a link"), ("click", change),
                    ("expect_score_to_last", 1100), ("expect_text", "it's in the address bar"),
                ])


if __name__ == "__main__":
    unittest.main()
