#!/usr/bin/env python3
"""Checks what takes too long for the gate. Run it in an empty folder, with the built program's path
in PROGRAM."""
import itertools
import sys
from pathlib import Path

sys.path.append(str(Path(__file__).resolve().parent.parent / "test"))
from program import outputs_before_and_after
from reports import checked_comparison
from rivals import scores_of_moving
from studies import seasonal_study, with_large_feeders, with_standard_rows
from usage import check_memory

DEFAULT_SECONDS = 10

# Each of twenty caps has its trades of identical feeders taken out after the time limit.
study = with_standard_rows(seasonal_study(10_000, 200, 12), 20)
caps = [*range(1_000, 4_800, 200), 1_000_000]
for seconds in (1, DEFAULT_SECONDS):
    _, output = outputs_before_and_after(study, seconds, 16, caps)
    deviation = checked_comparison(study, caps, output)[caps[-1]]
    print(f"10000 feeders with 20 rows of demand, twenty caps, {seconds} s: {deviation} kW")

# Each cap has to match the best plan that moves only the five large feeders. Most of these runs
# have less than the default time, so they ask more than NOTES.md does.
caps = [1, 2, 3, 4, 5, 20, 1_000_000]
for seed, (profile_count, seconds, task_count) in enumerate([
    *itertools.product([1, 200], [1], [1, 16, 10_000]),
    (8_760, DEFAULT_SECONDS, 16),
]):
    study, large = with_large_feeders(seasonal_study(300, profile_count, 4), seed)
    _, output = outputs_before_and_after(study, seconds, task_count, caps)
    deviations, rivals = checked_comparison(study, caps, output), scores_of_moving(study, large)
    print(f"Five large feeders, {profile_count} profiles, {task_count} tasks: {deviations}")
    for cap, deviation in deviations.items():
        rival = min(score for score in rivals if score[1] <= cap)[0]
        assert deviation <= rival, f"cap {cap} got {deviation} kW, where they give {rival} kW"

# Many tasks may take at most 1 GB more than 16 do, whichever way a study is large.
check_memory(seasonal_study(300, 8_760, 20), DEFAULT_SECONDS)
check_memory(seasonal_study(20, 1, 10_000), DEFAULT_SECONDS, caps=[2, 5, 20])
check_memory(seasonal_study(3, 525_600, 2), DEFAULT_SECONDS)
check_memory(seasonal_study(80_000, 1, 2), 3 * DEFAULT_SECONDS)
