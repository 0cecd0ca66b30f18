#!/usr/bin/env python3
"""Runs the built program on studies of a real size, and works out its answers again."""
import math
import os
import random
import subprocess
import time
from dataclasses import dataclass
from pathlib import Path

# NOTES.md lets a search run over its time limit by "a fraction of a second".
MAX_OVERRUN_SECONDS = 0.5


@dataclass
class Study:
    targets: dict  # Kilowatts, by stage.
    current: dict  # A stage or "", by feeder.
    protected: set
    demand: dict  # Kilowatts in each profile, by feeder.


def seasonal_study(feeder_count, profile_count, stage_count):
    rng = random.Random(1)
    stages = [f"s{n}" for n in range(stage_count)]
    shapes = [
        [1 + 0.3 * math.sin(6.28 * p / profile_count + phase) for p in range(profile_count)]
        for phase in (0, 0.5, 1, 1.5)
    ]
    study = Study({}, {}, set(), {})
    for n in range(feeder_count):
        name, size = f"f{n}", rng.lognormvariate(7.5, 0.6)
        study.demand[name] = [round(size * x * rng.uniform(0.9, 1.1)) for x in rng.choice(shapes)]
        study.current[name] = rng.choice(stages)
        if n % 10 == 0:
            study.protected.add(name)
        if n % 20 in (0, 1):  # So some protected feeders are shed now, and some others aren't.
            study.current[name] = ""

    totals = total_demand(study, study.demand.keys() - study.protected)
    study.targets = {stage: (max(totals) + min(totals)) // 2 // stage_count for stage in stages}
    return study


def total_demand(study, feeders):
    nothing = [0] * len(study.demand["f0"])
    return [sum(column) for column in zip(nothing, *(study.demand[name] for name in feeders))]


def lower_bound(study):
    """The stages have to share out the difference between all demand and all targets."""
    totals = total_demand(study, study.demand.keys() - study.protected)
    return max(abs(total - sum(study.targets.values())) for total in totals) / len(study.targets)


def save(path, header, rows):
    with open(path, "w") as file:
        for row in [header, *rows]:
            print(*row, sep=",", file=file)


def save_study(study):
    profiles = [f"p{n}" for n in range(len(study.demand["f0"]))]
    save("stages.csv", ["stage", "target_kw"], study.targets.items())
    save("feeders.csv", ["feeder", "stage", "protected"], (
        [name, stage, "yes" if name in study.protected else "no"]
        for name, stage in study.current.items()
    ))
    save("demand.csv", ["feeder", *profiles], ([name, *row] for name, row in study.demand.items()))


def command(seconds, task_count):
    """Returns the command that searches the study that was saved last."""
    return [
        os.environ["PROGRAM"], "--stages", "stages.csv", "--feeders", "feeders.csv",
        "--demand", "demand.csv", "--time-limit", f"{seconds}s", "--tasks", str(task_count),
    ]


def run(seconds, task_count):
    start = time.monotonic()
    output = subprocess.check_output(command(seconds, task_count), text=True)
    return output, time.monotonic() - start


def count_busy_threads(core_count, task_count):
    """Returns how many threads compute for over a tenth as long as the busiest, on Linux."""
    environment = {**os.environ, "STET_CORES": str(core_count)}
    with subprocess.Popen(command(2, task_count), env=environment, stdout=subprocess.PIPE) as child:
        time.sleep(1)
        stats = Path(f"/proc/{child.pid}/task").glob("*/stat")
        user_times = [int(stat.read_text().rpartition(")")[2].split()[11]) for stat in stats]
        child.communicate()
    assert child.returncode == 0
    return sum(ticks > max(user_times) / 10 for ticks in user_times)


def deviations_before_and_after(study, seconds, task_count):
    save_study(study)
    before, overhead = run(0, task_count)  # Reading and printing aren't part of the time limit.
    assert overhead < 3, f"it took {overhead} s with no search"
    after, elapsed = run(seconds, task_count)
    assert seconds <= elapsed < overhead + seconds + MAX_OVERRUN_SECONDS, (
        f"a search of {seconds} s took {elapsed} s, where one of 0 s took {overhead} s"
    )
    return checked_deviation(study, before), checked_deviation(study, after)


def checked_deviation(study, output):
    """Checks every line of the output against the study, and returns the worst deviation."""
    summary, changes, assignment = (
        [line.split() for line in part.splitlines()] for part in output.split("\n\n")
    )
    assert [name for name, _ in assignment[1:]] == list(study.current)
    new = dict(assignment[1:])
    for name, stage in new.items():
        assert stage in (["(protected)"] if name in study.protected else study.targets), name

    expected_changes = [
        [name, stage or "(none)", new[name]]
        for name, stage in study.current.items()
        if (stage or "(protected)") != new[name]
    ]
    assert changes[1:] == expected_changes

    outcomes = (
        (abs(shed - target), profile, stage, shed)
        for stage, target in study.targets.items()
        for profile, shed in enumerate(total_demand(study, [f for f in new if new[f] == stage]))
    )
    deviation, profile, stage, shed = max(outcomes, key=lambda outcome: outcome[0])
    assert [" ".join(line) for line in summary] == [
        f"Worst deviation: {deviation} kW",
        f"Worst profile: p{profile}",
        f"Worst stage: {stage} (sheds {shed} kW, target {study.targets[stage]} kW)",
        f"Changes: {len(expected_changes)}",
    ]

    needless = needless_moves(study, new, deviation)
    assert not needless, f"{len(needless)} of {len(expected_changes)} changes gain nothing"
    return deviation


def needless_moves(study, new, deviation):
    """Returns each moved feeder that could go back alone, with no higher deviation."""
    loads = {s: total_demand(study, [f for f in new if new[f] == s]) for s in study.targets}

    def fits(stage, sign, feeder):
        return all(
            abs(load + sign * kw - study.targets[stage]) <= deviation
            for load, kw in zip(loads[stage], study.demand[feeder])
        )

    return [
        feeder for feeder, home in study.current.items()
        if feeder not in study.protected and home not in ("", new[feeder])
        and fits(new[feeder], -1, feeder) and fits(home, +1, feeder)
    ]


for feeder_count, profile_count, stage_count, task_count in [
    (200, 300, 6, 1),
    (200, 300, 6, 10_000),
    (2_000, 900, 12, 16),
]:
    study = seasonal_study(feeder_count, profile_count, stage_count)
    before, after = deviations_before_and_after(study, 3, task_count)
    bound = lower_bound(study)
    print(f"{feeder_count} feeders, {task_count} tasks: {before} to {after} kW, bound {bound:.0f}")
    assert after <= 1.05 * bound < before

# With so many feeders, all in one stage, the first round of moves would take seconds. The search
# has to break it off, and still print what it has gained.
study = seasonal_study(80_000, 20, 12)
study.current = dict.fromkeys(study.current, "s0")
before, after = deviations_before_and_after(study, 0.5, 16)
print(f"80000 feeders in one stage: {before} to {after} kW")
assert after < before

# One stage is far from its target, so the search can move feeders among the others at no cost, and
# is still doing that when the time is up. Moving a feeder that has no demand can't gain anything.
study = seasonal_study(10_000, 200, 12)
study.targets["s0"] *= 3
spares = {f"f{n}" for n in range(2, 10_000, 20)}
study.demand.update(dict.fromkeys(spares, [0] * 200))
save_study(study)
output, _ = run(0.5, 16)
checked_deviation(study, output)
moved_spares = spares.intersection(output.split("\n\n")[1].split())
assert not moved_spares, f"{len(moved_spares)} of {len(spares)} feeders with no demand would move"

# Undoing those moves comes after the time limit, so it has to be quick.
before, after = deviations_before_and_after(study, 1, 16)
print(f"10000 feeders, one stage far off: {before} to {after} kW")
assert after < before

if Path("/proc/self/task").exists():
    save_study(seasonal_study(200, 300, 6))
    assert count_busy_threads(core_count=3, task_count=16) == 3
    assert count_busy_threads(core_count=3, task_count=2) == 2
