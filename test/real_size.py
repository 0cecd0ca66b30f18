#!/usr/bin/env python3
"""Runs the built program on studies of a real size, and works out its answers again."""
import math
import os
import random
import subprocess
import time
from dataclasses import dataclass


@dataclass
class Study:
    targets: dict  # Kilowatts, by stage.
    current: dict  # A stage or "", by feeder.
    protected: set
    demand: dict  # Kilowatts in each profile, by feeder.


def seasonal_study(feeder_count, profile_count, stage_count):
    rng = random.Random(1)
    stages = [f"s{n}" for n in range(stage_count)]
    shapes = [
        [1 + 0.3 * math.sin(6.28 * p / profile_count + phase) for p in range(profile_count)]
        for phase in (0, 0.5, 1, 1.5)
    ]
    study = Study({}, {}, set(), {})
    for n in range(feeder_count):
        name, size = f"f{n}", rng.lognormvariate(7.5, 0.6)
        study.demand[name] = [round(size * x * rng.uniform(0.9, 1.1)) for x in rng.choice(shapes)]
        study.current[name] = rng.choice(stages)
        if n % 10 == 0:
            study.protected.add(name)
        if n % 20 in (0, 1):  # So some protected feeders are shed now, and some others aren't.
            study.current[name] = ""

    totals = total_demand(study, study.demand.keys() - study.protected)
    study.targets = {stage: (max(totals) + min(totals)) // 2 // stage_count for stage in stages}
    return study


def total_demand(study, feeders):
    nothing = [0] * len(study.demand["f0"])
    return [sum(column) for column in zip(nothing, *(study.demand[name] for name in feeders))]


def lower_bound(study):
    """The stages have to share out the difference between all demand and all targets."""
    totals = total_demand(study, study.demand.keys() - study.protected)
    return max(abs(total - sum(study.targets.values())) for total in totals) / len(study.targets)


def save(path, header, rows):
    with open(path, "w") as file:
        for row in [header, *rows]:
            print(*row, sep=",", file=file)


def search(study, seconds, task_count):
    profiles = [f"p{n}" for n in range(len(study.demand["f0"]))]
    save("stages.csv", ["stage", "target_kw"], study.targets.items())
    save("feeders.csv", ["feeder", "stage", "protected"], (
        [name, stage, "yes" if name in study.protected else "no"]
        for name, stage in study.current.items()
    ))
    save("demand.csv", ["feeder", *profiles], ([name, *row] for name, row in study.demand.items()))

    start = time.monotonic()
    output = subprocess.check_output([
        os.environ["PROGRAM"], "--stages", "stages.csv", "--feeders", "feeders.csv",
        "--demand", "demand.csv", "--time-limit", f"{seconds}s", "--tasks", str(task_count),
    ], text=True)
    elapsed = time.monotonic() - start
    assert seconds <= elapsed < seconds + 3, f"a search of {seconds} s took {elapsed} s"
    return output


def checked_deviation(study, output):
    """Checks every line of the output against the study, and returns the worst deviation."""
    summary, changes, assignment = (
        [line.split() for line in part.splitlines()] for part in output.split("\n\n")
    )
    assert [name for name, _ in assignment[1:]] == list(study.current)
    new = dict(assignment[1:])
    for name, stage in new.items():
        assert stage in (["(protected)"] if name in study.protected else study.targets), name

    expected_changes = [
        [name, stage or "(none)", new[name]]
        for name, stage in study.current.items()
        if (stage or "(protected)") != new[name]
    ]
    assert changes[1:] == expected_changes

    outcomes = (
        (abs(shed - target), profile, stage, shed)
        for stage, target in study.targets.items()
        for profile, shed in enumerate(total_demand(study, [f for f in new if new[f] == stage]))
    )
    deviation, profile, stage, shed = max(outcomes, key=lambda outcome: outcome[0])
    assert [" ".join(line) for line in summary] == [
        f"Worst deviation: {deviation} kW",
        f"Worst profile: p{profile}",
        f"Worst stage: {stage} (sheds {shed} kW, target {study.targets[stage]} kW)",
        f"Changes: {len(expected_changes)}",
    ]
    return deviation


for feeder_count, profile_count, stage_count, task_count in [
    (200, 300, 6, 1),
    (200, 300, 6, 10_000),
    (2_000, 900, 12, 16),
]:
    study = seasonal_study(feeder_count, profile_count, stage_count)
    before = checked_deviation(study, search(study, 0, task_count))
    after = checked_deviation(study, search(study, 3, task_count))
    bound = lower_bound(study)
    print(f"{feeder_count} feeders, {task_count} tasks: {before} to {after} kW, bound {bound:.0f}")
    assert after <= 1.05 * bound < before
