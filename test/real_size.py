#!/usr/bin/env python3
"""Checks the built program's plans and its time limit, on studies of a real size.

To run some of the checks alone, pass `-k` and a word from their names. Do that in an empty folder,
with the built program's path in PROGRAM."""
import unittest
from dataclasses import replace
from functools import cache
from pathlib import Path

from arithmetic import lower_bound
from program import outputs_before_and_after, run, save_study
from reports import checked_comparison, checked_deviation
from rivals import best_swaps
from studies import repaired, seasonal_study, with_pins, with_standard_rows
from usage import check_memory, count_busy_threads

SPARES = {f"f{n}" for n in range(2, 10_000, 20)}


@cache
def largest_study():
    return seasonal_study(80_000, 20, 12)


def largest_study_in_one_stage():
    return replace(largest_study(), current=dict.fromkeys(largest_study().current, "s0"))


@cache
def lopsided_study():
    """One stage is far from its target, so the search can move feeders among the others at no cost,
    and is still doing that when the time is up. The spares have no demand."""
    study = seasonal_study(10_000, 200, 12)
    return replace(
        study,
        targets={**study.targets, "s0": 3 * study.targets["s0"]},
        demand={**study.demand, **dict.fromkeys(SPARES, [0] * 200)},
    )


def deviations_before_and_after(study, seconds, task_count):
    outputs = outputs_before_and_after(study, seconds, task_count)
    return [checked_deviation(study, output) for output in outputs]


class Quality(unittest.TestCase):
    def test_a_plan_is_within_5_percent_of_the_lower_bound(self):
        for feeder_count, profile_count, stage_count, task_count in [
            (200, 300, 6, 1),
            (200, 300, 6, 10_000),
            (2_000, 900, 12, 16),
        ]:
            study = seasonal_study(feeder_count, profile_count, stage_count)
            before, after = deviations_before_and_after(study, 3, task_count)
            bound = lower_bound(study)
            shape = f"{feeder_count} feeders, {task_count} tasks"
            print(f"{shape}: {before} to {after} kW, bound {bound:.0f}")
            assert after <= 1.05 * bound < before

    def test_a_cap_of_20_matches_ten_best_swaps(self):
        # These runs have less than the default time, so they ask more than NOTES.md does.
        for feeder_count, stage_count, task_count, caps in [
            (300, 6, 16, [0, 10, 20]),
            (1_500, 12, 16, [20]),
            (1_500, 4, 1, [20, *range(50, 1_000, 50)]),
        ]:
            study = repaired(seasonal_study(feeder_count, 200, stage_count))
            _, output = outputs_before_and_after(study, 2, task_count, caps)
            found, swapped = checked_comparison(study, caps, output)[20], best_swaps(study, 10)
            print(f"{feeder_count} feeders, 20 changes: {found} kW, and {swapped} kW by ten swaps")
            assert found <= swapped

    def test_with_half_pinned_it_matches_the_swaps_and_nears_the_bound(self):
        study, caps = with_pins(seasonal_study(1_500, 200, 12), 0.5), [0, 20, 1_000_000]
        _, output = outputs_before_and_after(study, 2, 16, caps)
        deviations, swapped = checked_comparison(study, caps, output), best_swaps(study, 10)
        print(f"1500 feeders, half pinned: {deviations}, and {swapped} kW by ten swaps")
        assert deviations[20] <= swapped and deviations[caps[-1]] <= 1.05 * lower_bound(study)

    def test_the_search_finds_the_few_feeders_that_are_not_pinned(self):
        before, after = deviations_before_and_after(with_pins(largest_study(), 0.999), 0.5, 16)
        print(f"80000 feeders, all but 80 pinned: {before} to {after} kW")
        assert after < before


class TimeLimit(unittest.TestCase):
    def test_a_long_round_is_broken_off_and_keeps_its_gain(self):
        # With so many feeders, all in one stage, the first round of moves would take seconds.
        before, after = deviations_before_and_after(largest_study_in_one_stage(), 0.5, 16)
        print(f"80000 feeders in one stage: {before} to {after} kW")
        assert after < before

    def test_a_crowd_of_tasks_stops_in_time(self):
        # Most of them only begin once the time is up, and then mustn't look at the study.
        outputs_before_and_after(repaired(largest_study_in_one_stage()), 0.5, 10_000, [10, 20, 50])


class Trimming(unittest.TestCase):
    """Trimming comes after the time limit, so it has to be quick as well as thorough."""

    def test_no_feeder_without_demand_is_moved(self):
        study = lopsided_study()
        save_study(study)
        output, _ = run(0.5, 16)
        checked_deviation(study, output)
        moved = SPARES.intersection(output.split("\n\n")[1].split())
        assert not moved, f"{len(moved)} of {len(SPARES)} feeders with no demand would move"

    def test_useless_moves_are_undone_in_time(self):
        before, after = deviations_before_and_after(lopsided_study(), 1, 16)
        print(f"10000 feeders, one stage far off: {before} to {after} kW")
        assert after < before

    def test_twenty_caps_are_trimmed_in_time(self):
        study, caps = lopsided_study(), [*range(1_000, 4_800, 200), 1_000_000]
        _, output = outputs_before_and_after(study, 1, 16, caps)
        deviations = checked_comparison(study, caps, output)
        print(f"10000 feeders, twenty caps: {deviations[caps[0]]} to {deviations[caps[-1]]} kW")
        unsearched, _ = run(0, 1)
        assert deviations[caps[-1]] < checked_deviation(study, unsearched)

    def test_trades_of_identical_feeders_are_taken_out_in_time(self):
        # Where feeders share a few rows of demand, the search makes many of them trade places.
        before, after = deviations_before_and_after(with_standard_rows(lopsided_study(), 20), 1, 16)
        print(f"10000 feeders with 20 rows of demand: {before} to {after} kW")
        assert after < before


@unittest.skipUnless(Path("/proc/self/task").exists(), "it needs Linux's /proc")
class Usage(unittest.TestCase):
    def test_each_core_that_has_a_task_is_busy(self):
        save_study(seasonal_study(200, 300, 6))
        assert count_busy_threads(core_count=3, task_count=16) == 3
        assert count_busy_threads(core_count=3, task_count=2) == 2

    def test_a_crowd_of_tasks_keeps_to_the_limit_on_memory(self):
        # Each attempt on this study holds 14 MB, so unbounded tasks would pass the limit at once.
        check_memory(seasonal_study(20, 8_760, 200), 1)


if __name__ == "__main__":
    unittest.main()
