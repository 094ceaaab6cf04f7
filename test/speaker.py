#!/usr/bin/env python3
"""Plays the built page in Chromium, and checks which sounds reach its audio output, and when."""
import array
import base64
import unittest

from support.steps import RATE, simulate

SAMPLES_PER_MS = RATE // 1000
SILENCE = 0.005


def describe(left, right):
    """Names a sound from its first 50 ms, by its pitch, loudness and side. An accent has a "!"."""
    if left == right:
        return "click"

    hertz = 10 * sum((a < 0) != (b < 0) for a, b in zip(left, left[1:]))
    voice = "bass" if hertz < 150 else "low_knock" if hertz < 400 else "high_knock" if hertz < 1000 else "slap"
    left_peak, right_peak = max(map(abs, left)), max(map(abs, right))
    peak = max(left_peak, right_peak)
    assert 0.1 < peak < 1.0, f"a {voice} with a peak of {peak} is too faint, or clips"
    return f"{voice}{'!' if peak > 0.4 else ''} {'left' if left_peak > right_peak else 'right'}"


def listen(steps, **device):
    """Returns each sound that's heard, with its millisecond on the audio clock."""
    seconds = 2 + sum(step[1] for step in steps if step[0] in ("wait", "stall")) // 1000
    [channels] = simulate(steps + [("render",)], audio_seconds=seconds, **device)
    left, right = (array.array("f", base64.b64decode(url.partition(",")[2])) for url in channels)
    window = 50 * SAMPLES_PER_MS
    sounds, quiet_from = [], -window
    for at, sample in enumerate(left):
        if max(abs(sample), abs(right[at])) < SILENCE:
            continue
        if at - quiet_from >= window:
            sounds.append((describe(left[at : at + window], right[at : at + window]), at / SAMPLES_PER_MS))
        quiet_from = at

    return sounds


def from_first(sounds):
    return [(name, round(time - sounds[0][1])) for name, time in sounds]


class Speaker(unittest.TestCase):
    maxDiff = None

    def test_the_duet_is_heard_on_the_millisecond_though_timers_are_late(self):
        steps = [("wait", 1234), ("click", "Play"), ("wait", 9800), ("click", "Stop"), ("wait", 2000)]
        sounds = listen(steps, timer_lateness=40)
        self.assertEqual(from_first(sounds), [
            ("bass! left", 0), ("slap left", 600), ("low_knock! right", 1500), ("high_knock right", 2100),
            ("bass left", 4800), ("slap! left", 5400), ("high_knock! right", 6900), ("bass! left", 9600),
        ])

        # The audio clock starts at the press.
        self.assertLess(sounds[0][1], 110)

    def test_a_stroke_by_hand_is_heard_at_once(self):
        sounds = listen([("wait", 500), ("click", "Thump"), ("wait", 1000), ("click", "Slap the edge")])
        self.assertEqual([name for name, _ in sounds], ["bass! left", "slap! left"])
        for (_, heard), struck in zip(sounds, [0, 1000]):
            self.assertAlmostEqual(heard, struck, delta=11)  # That's one block of the audio clock.

    def test_play_wakes_a_suspended_speaker_and_is_in_time_again(self):
        play = [("click", "Play"), ("wait", 1000), ("click", "Stop"), ("wait", 1000)]
        sounds = listen(play + [("suspend",), ("wait", 3000)] + play)
        self.assertEqual(from_first(sounds[2:]), [("bass! left", 0), ("slap left", 600)])
        self.assertTrue(2000 < sounds[2][1] < 2110, sounds)

    def test_the_click_is_heard_on_each_beat_and_muted_parts_are_not(self):
        buttons = ["Hear You", "Hear Tenant", "Hear Click", "Play"]
        sounds = listen([("click", button) for button in buttons] + [("wait", 2600)])
        self.assertEqual(from_first(sounds), [("click", 0), ("click", 1200), ("click", 2400)])

    def test_the_playhead_allows_for_the_latency_that_the_device_reports(self):
        # The second step leaves the page at 390 ms, and reaches the ear at 590.
        simulate([
            ("click", "Play"), ("wait", 570), ("expect_count", "1"), ("wait", 40), ("expect_count", "e"),
        ], latency=200)


class Practice(unittest.TestCase):
    """At the duet's 50 bpm, the first round leaves the page 5050 ms after the press, and takes 9600."""

    maxDiff = None
    START = [("click", "Practice"), ("click", "Start practice")]
    COUNT_IN = [("click", 0), ("click", 1200), ("click", 2400), ("click", 3600)]

    def test_the_count_in_and_the_rounds_are_on_the_millisecond_though_timers_are_late(self):
        sounds = listen(self.START + [("wait", 14800), ("click", "Stop practice")], timer_lateness=40)
        self.assertEqual(from_first(sounds), self.COUNT_IN + [
            ("bass! left", 4800), ("slap left", 5400), ("low_knock! right", 6300), ("high_knock right", 6900),
            ("bass left", 9600), ("slap! left", 10200), ("high_knock! right", 11700), ("bass! left", 14400),
        ])

    def test_a_stall_drops_the_steps_that_it_covers_and_keeps_the_beat(self):
        sounds = listen(self.START + [("wait", 5200), ("stall", 1600), ("wait", 500)])
        self.assertEqual(from_first(sounds), self.COUNT_IN + [("bass! left", 4800), ("high_knock right", 6900)])

    def test_taps_are_judged_by_the_latency_that_the_device_reports(self):
        simulate(self.START + [
            ("wait", 5250), ("click", "Thump"), ("wait", 600), ("click", "Slap the edge"),
            ("wait", 4200), ("click", "Thump"), ("wait", 600), ("click", "Slap the edge"),
            ("wait", 4300), ("click", "Stop practice"),
            ("expect_text", "I heard 1 round, 1 clean. On average you were dead on time."),
        ], latency=200)


if __name__ == "__main__":
    unittest.main()
