#!/usr/bin/env python3
"""Stalls the built page on a simulated clock, as a slow device does, and checks the beat and the taps."""
import random
import unittest

from support.steps import simulate

EMPTY = "--------------------------------.88.8.5.0"
STEP = 15_000 / 88

# The first step leaves the page this many milliseconds after the press.
LEAD = 90

WAYS = ["key", "key_in_a_control", "finger", "enter"]


def account(steps, link, latency=0):
    """Takes the steps on the page, and returns its notes' times, its pattern and its count of knocks."""
    [page] = simulate(steps + [("account",)], link, latency=latency)
    return page


def steps_through(end, stalls, strikes=()):
    """Passes the time from a press until `end`. A stall is its start and end, and they're in order.

    A strike is its time, its symbol and how it's made. The page hears of it once it isn't stalled.
    """
    steps, now = [], 0
    events = [(start, finish, None) for start, finish in stalls] + [(time, time, rest) for time, *rest in strikes]
    for start, finish, strike in sorted(events, key=lambda event: event[:2]):
        if start > now:
            steps.append(("wait", start - now))
            now = start
        if strike:
            steps.append(("strike", [*strike, now - start]))
        elif finish > now:
            steps.append(("stall", finish - now))
            now = finish

    return steps + [("wait", end - now)]


class Case(unittest.TestCase):
    maxDiff = None

    def assert_on_grid(self, notes, spacing):
        slips = [(time - notes[0] + spacing / 2) % spacing - spacing / 2 for time in notes]
        self.assertEqual([round(slip) for slip in slips if abs(slip) > 1], [])


class SlowDevice(Case):
    def test_taps_that_stall_the_page_are_written_where_they_were_struck(self):
        pattern = "b---s---b-b-s---" * 2
        for way in ["key", "finger"]:
            with self.subTest(way):
                strikes = [(LEAD + (16 + i) * STEP, symbol, way) for i, symbol in enumerate(pattern) if symbol != "-"]
                stalls = [(time + 1, time + 500) for time, *_ in strikes]
                page = account([("click", "Tap it in")] + steps_through(9000, stalls, strikes), EMPTY)
                self.assertEqual(page["pattern"], pattern)
                self.assertGreater(page["knocks"], 0)
                self.assert_on_grid(page["notes"], STEP)

    def test_a_dial_that_stalls_the_page_leaves_the_click_on_the_beat(self):
        steps = [("click", button) for button in ["Hear You", "Hear Tenant", "Hear Click", "Play"]] + [("wait", 1000)]
        for setting in range(6, 11):
            steps += [("slide", ("Syncopation", setting)), ("stall", 280), ("wait", 20)]

        page = account(steps + [("wait", 3000)], "B-ss----B--bS---B-ss--------S-s-.88.16.5.0")
        self.assert_on_grid(page["notes"], 4 * STEP)
        self.assertAlmostEqual(page["notes"][-1] - page["notes"][0], 8 * 4 * STEP, delta=1)


def draw_stalls(dice, end):
    """Stalls of any length up to a second, some with almost no time between them."""
    stalls, now = [], 0
    while (start := now + dice.choice([3, 40, 300, 900]) * dice.uniform(1, 2)) < end - 1000:
        now = start + dice.choice([30, 120, 500]) * dice.uniform(1, 2)
        stalls.append((start, now))

    return stalls


class AnyStalls(Case):
    def assert_keeps_time(self, notes, step, sounding, stalls):
        """Each note is on a step that sounds, once, and only a stall that has passed one leaves it out."""
        self.assert_on_grid(notes, step)
        heard = [round((time - notes[0]) / step) for time in notes]
        passed = [i for i in sounding if any(start <= i * step + 1 and LEAD + i * step <= end for start, end in stalls)]
        self.assertEqual([i for i in heard if i <= sounding[-1] and i not in passed], [i for i in sounding if i not in passed])
        self.assertEqual(heard, sorted(set(heard)))

    def test_play_keeps_time(self):
        for seed in range(4):
            with self.subTest(seed=seed):
                dice = random.Random(seed)
                tempo = dice.randint(50, 150)
                stalls, step = draw_stalls(dice, 12_000), 15_000 / tempo
                page = account([("click", "Play")] + steps_through(12_000, stalls), f"{'b' * 32}.{tempo}.0.5.0")
                self.assert_keeps_time(page["notes"], step, range(int(11_900 / step)), stalls)

    def test_hear_both_keeps_time(self):
        for seed in range(4):
            with self.subTest(seed=seed):
                stalls = draw_stalls(random.Random(seed), 3000)
                page = account([("click", "Hear both")] + steps_through(3000, stalls), f"bbbb{'-' * 28}.50.4.5.0.0_4_8_12_0")
                self.assert_keeps_time(page["notes"], 300, range(8), stalls)

    def test_each_tap_is_written_on_the_step_nearest_to_when_it_was_struck(self):
        for seed in range(6):
            with self.subTest(seed=seed):
                dice = random.Random(seed)
                tempo, latency = dice.randint(50, 150), dice.choice([0, 200])
                step, pattern = 15_000 / tempo, "".join(dice.choices("bs--", k=32))
                strikes = [
                    (LEAD + latency + (16 + i + dice.uniform(-0.48, 0.48)) * step, symbol, dice.choice(WAYS))
                    for i, symbol in enumerate(pattern) if symbol != "-"
                ]

                end = 50 * step + 1000
                stalls = draw_stalls(dice, end)
                steps = [("click", "Hear You"), ("click", "Hear Tenant"), ("click", "Tap it in")]
                page = account(steps + steps_through(end, stalls, strikes), EMPTY.replace("88", str(tempo)), latency)
                self.assertEqual(page["pattern"], pattern)
                self.assert_keeps_time(page["notes"], step, range(0, 50, 4), stalls)

    def test_play_is_in_time_at_once_after_a_night_asleep(self):
        night = 8 * 3_600_000
        page = account([("click", "Play"), ("stall", night + 50), ("wait", 200)], f"{'b' * 32}.150.0.5.0")
        self.assertEqual([round(time - page["notes"][0]) for time in page["notes"]], [0, night, night + 100, night + 200])


if __name__ == "__main__":
    unittest.main()
