#!/usr/bin/env python3
"""Checks the built program's plans and its time limit, on studies of a real size."""
from dataclasses import replace
from pathlib import Path

from arithmetic import lower_bound
from program import outputs_before_and_after, run, save_study
from reports import checked_comparison, checked_deviation
from rivals import best_swaps
from studies import repaired, seasonal_study, with_pins, with_standard_rows
from usage import check_memory, count_busy_threads


def deviations_before_and_after(study, seconds, task_count):
    outputs = outputs_before_and_after(study, seconds, task_count)
    return [checked_deviation(study, output) for output in outputs]


for feeder_count, profile_count, stage_count, task_count in [
    (200, 300, 6, 1),
    (200, 300, 6, 10_000),
    (2_000, 900, 12, 16),
]:
    study = seasonal_study(feeder_count, profile_count, stage_count)
    before, after = deviations_before_and_after(study, 3, task_count)
    bound = lower_bound(study)
    print(f"{feeder_count} feeders, {task_count} tasks: {before} to {after} kW, bound {bound:.0f}")
    assert after <= 1.05 * bound < before

# With so many feeders, all in one stage, the first round of moves would take seconds. The search
# has to break it off, and still print what it has gained.
largest_study = seasonal_study(80_000, 20, 12)
study = replace(largest_study, current=dict.fromkeys(largest_study.current, "s0"))
before, after = deviations_before_and_after(study, 0.5, 16)
print(f"80000 feeders in one stage: {before} to {after} kW")
assert after < before

# Most of a crowd of tasks only begin once the time is up, and then mustn't look at the study.
outputs_before_and_after(repaired(study), 0.5, 10_000, [10, 20, 50])

# One stage is far from its target, so the search can move feeders among the others at no cost, and
# is still doing that when the time is up. Moving a feeder that has no demand can't gain anything.
study = seasonal_study(10_000, 200, 12)
study.targets["s0"] *= 3
spares = {f"f{n}" for n in range(2, 10_000, 20)}
study.demand.update(dict.fromkeys(spares, [0] * 200))
save_study(study)
output, _ = run(0.5, 16)
checked_deviation(study, output)
moved_spares = spares.intersection(output.split("\n\n")[1].split())
assert not moved_spares, f"{len(moved_spares)} of {len(spares)} feeders with no demand would move"

# Undoing those moves comes after the time limit, so it has to be quick.
before, after = deviations_before_and_after(study, 1, 16)
print(f"10000 feeders, one stage far off: {before} to {after} kW")
assert after < before

# Twenty caps share the time limit, and then each of their plans has its useless moves undone.
caps = [*range(1_000, 4_800, 200), 1_000_000]
_, output = outputs_before_and_after(study, 1, 16, caps)
deviations = checked_comparison(study, caps, output)
print(f"The same with twenty caps: {deviations[caps[0]]} to {deviations[caps[-1]]} kW")
assert deviations[caps[-1]] < before

# Where feeders share a few rows of demand, the search makes many of them trade places.
study = with_standard_rows(study, 20)
before, after = deviations_before_and_after(study, 1, 16)
print(f"10000 feeders with 20 rows of demand: {before} to {after} kW")
assert after < before

# A cap of 20 has to match ten best swaps in 10 s, so this asks more than NOTES.md does.
for feeder_count, stage_count, task_count, caps in [
    (300, 6, 16, [0, 10, 20]),
    (1_500, 12, 16, [20]),
    (1_500, 4, 1, [20, *range(50, 1_000, 50)]),
]:
    study = repaired(seasonal_study(feeder_count, 200, stage_count))
    _, output = outputs_before_and_after(study, 2, task_count, caps)
    found, swapped = checked_comparison(study, caps, output)[20], best_swaps(study, 10)
    print(f"{feeder_count} feeders, 20 changes: {found} kW, and {swapped} kW by ten swaps")
    assert found <= swapped

# With half of the feeders pinned, the rest still have room to get close to the bound.
study, caps = with_pins(seasonal_study(1_500, 200, 12), 0.5), [0, 20, 1_000_000]
_, output = outputs_before_and_after(study, 2, 16, caps)
deviations, swapped = checked_comparison(study, caps, output), best_swaps(study, 10)
print(f"1500 feeders, half pinned: {deviations}, and {swapped} kW by ten swaps")
assert deviations[20] <= swapped and deviations[caps[-1]] <= 1.05 * lower_bound(study)

# The search has to find the few feeders that it may move.
study = with_pins(largest_study, 0.999)
before, after = deviations_before_and_after(study, 0.5, 16)
print(f"80000 feeders, all but 80 pinned: {before} to {after} kW")
assert after < before

if Path("/proc/self/task").exists():
    save_study(seasonal_study(200, 300, 6))
    assert count_busy_threads(core_count=3, task_count=16) == 3
    assert count_busy_threads(core_count=3, task_count=2) == 2

    # Each attempt on this study holds 14 MB, so unbounded tasks would pass the limit at once.
    check_memory(seasonal_study(20, 8_760, 200), 1)
