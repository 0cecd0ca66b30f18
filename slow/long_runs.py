#!/usr/bin/env python3
"""Checks what takes too long for the gate. Run it in an empty folder, with the built program's path
in PROGRAM. To run some of the checks alone, pass `-k` and a word from their names."""
import itertools
import sys
import unittest
from pathlib import Path

sys.path.append(str(Path(__file__).resolve().parent.parent / "test"))
from program import outputs_before_and_after
from reports import checked_comparison
from rivals import scores_of_moving
from studies import seasonal_study, with_large_feeders, with_standard_rows
from usage import check_memory

DEFAULT_SECONDS = 10


class Plans(unittest.TestCase):
    def test_twenty_caps_have_their_trades_taken_out_in_time(self):
        study = with_standard_rows(seasonal_study(10_000, 200, 12), 20)
        caps = [*range(1_000, 4_800, 200), 1_000_000]
        for seconds in (1, DEFAULT_SECONDS):
            _, output = outputs_before_and_after(study, seconds, 16, caps)
            deviation = checked_comparison(study, caps, output)[caps[-1]]
            print(f"10000 feeders with 20 rows of demand, twenty caps, {seconds} s: {deviation} kW")

    def test_each_cap_matches_the_best_plan_that_moves_only_the_large_feeders(self):
        # Most of these runs have less than the default time, so they ask more than NOTES.md does.
        caps = [1, 2, 3, 4, 5, 20, 1_000_000]
        for seed, (profile_count, seconds, task_count) in enumerate([
            *itertools.product([1, 200], [1], [1, 16, 10_000]),
            (8_760, DEFAULT_SECONDS, 16),
        ]):
            study, large = with_large_feeders(seasonal_study(300, profile_count, 4), seed)
            _, output = outputs_before_and_after(study, seconds, task_count, caps)
            deviations = checked_comparison(study, caps, output)
            print(f"Five large feeders, {profile_count} profiles, {task_count} tasks: {deviations}")
            rivals = scores_of_moving(study, large)
            for cap, deviation in deviations.items():
                rival = min(score for score in rivals if score[1] <= cap)[0]
                assert deviation <= rival, f"cap {cap} got {deviation} kW, and they give {rival} kW"


class Memory(unittest.TestCase):
    """Many tasks may take at most 1 GB more than 16 do, whichever way a study is large."""

    def test_a_year_of_hourly_profiles(self):
        check_memory(seasonal_study(300, 8_760, 20), DEFAULT_SECONDS)

    def test_many_stages(self):
        check_memory(seasonal_study(20, 1, 10_000), DEFAULT_SECONDS, caps=[2, 5, 20])

    def test_many_profiles(self):
        check_memory(seasonal_study(3, 525_600, 2), DEFAULT_SECONDS)

    def test_many_feeders(self):
        check_memory(seasonal_study(80_000, 1, 2), 3 * DEFAULT_SECONDS)


if __name__ == "__main__":
    unittest.main()
