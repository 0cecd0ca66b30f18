"""Makes studies of a real size, runs the built program on them, and works out its answers again."""
import itertools
import math
import os
import random
import re
import subprocess
import time
from dataclasses import dataclass, replace
from pathlib import Path

# NOTES.md lets a search run over its time limit by "a fraction of a second".
MAX_OVERRUN_SECONDS = 0.5


@dataclass
class Study:
    targets: dict  # Kilowatts, by stage.
    current: dict  # A stage or "", by feeder.
    protected: set
    demand: dict  # Kilowatts in each profile, by feeder.
    pinned: frozenset = frozenset()


def seasonal_study(feeder_count, profile_count, stage_count):
    rng = random.Random(1)
    stages = [f"s{n}" for n in range(stage_count)]
    shapes = [
        [1 + 0.3 * math.sin(6.28 * p / profile_count + phase) for p in range(profile_count)]
        for phase in (0, 0.5, 1, 1.5)
    ]
    study = Study(dict.fromkeys(stages), {}, set(), {})
    for n in range(feeder_count):
        name, size = f"f{n}", rng.lognormvariate(7.5, 0.6)
        study.demand[name] = [round(size * x * rng.uniform(0.9, 1.1)) for x in rng.choice(shapes)]
        study.current[name] = rng.choice(stages)
        if n % 10 == 0:
            study.protected.add(name)
        if n % 20 in (0, 1):  # So some protected feeders are shed now, and some others aren't.
            study.current[name] = ""

    return with_even_targets(study)


def with_even_targets(study):
    totals = total_demand(study, study.demand.keys() - study.protected)
    target = (max(totals) + min(totals)) // 2 // len(study.targets)
    return replace(study, targets=dict.fromkeys(study.targets, target))


def total_demand(study, feeders):
    nothing = [0] * len(study.demand["f0"])
    return [sum(column) for column in zip(nothing, *(study.demand[name] for name in feeders))]


def lower_bound(study):
    """The stages have to share out the difference between all demand and all targets."""
    totals = total_demand(study, study.demand.keys() - study.protected)
    return max(abs(total - sum(study.targets.values())) for total in totals) / len(study.targets)


def save(path, header, rows):
    with open(path, "w") as file:
        for row in [header, *rows]:
            print(",".join(map(str, row)), file=file)


def yes_or_no(answer):
    return "yes" if answer else "no"


def save_study(study):
    profiles = [f"p{n}" for n in range(len(study.demand["f0"]))]
    save("stages.csv", ["stage", "target_kw"], study.targets.items())
    save("feeders.csv", ["feeder", "stage", "protected", "pinned"], (
        [name, stage, yes_or_no(name in study.protected), yes_or_no(name in study.pinned)]
        for name, stage in study.current.items()
    ))
    save("demand.csv", ["feeder", *profiles], ([name, *row] for name, row in study.demand.items()))


def command(seconds, task_count, caps=()):
    """Returns the command that searches the study that was saved last."""
    return [
        os.environ["PROGRAM"], "--stages", "stages.csv", "--feeders", "feeders.csv",
        "--demand", "demand.csv", "--time-limit", f"{seconds}s", "--tasks", str(task_count),
        *(["--max-changes", ",".join(map(str, caps))] if caps else []),
    ]


def run(seconds, task_count, caps=()):
    start = time.monotonic()
    output = subprocess.check_output(command(seconds, task_count, caps), text=True)
    return output, time.monotonic() - start


def count_busy_threads(core_count, task_count):
    """Returns how many threads compute for over a tenth as long as the busiest, on Linux."""
    environment = {**os.environ, "STET_CORES": str(core_count)}
    with subprocess.Popen(command(2, task_count), env=environment, stdout=subprocess.PIPE) as child:
        time.sleep(1)
        stats = Path(f"/proc/{child.pid}/task").glob("*/stat")
        user_times = [int(stat.read_text().rpartition(")")[2].split()[11]) for stat in stats]
        child.communicate()
    assert child.returncode == 0
    return sum(ticks > max(user_times) / 10 for ticks in user_times)


def peak_megabytes(seconds, task_count, caps=()):
    """Returns the most memory that a search holds, on Linux."""
    peak = 0
    with subprocess.Popen(command(seconds, task_count, caps), stdout=subprocess.DEVNULL) as child:
        while child.poll() is None:
            if found := re.search(r"VmHWM:\s*(\d+)", Path(f"/proc/{child.pid}/status").read_text()):
                peak = int(found[1]) * 1024 // 1_000_000
            time.sleep(0.02)
    assert child.returncode == 0 and peak > 0
    return peak


def check_memory(study, seconds, caps=()):
    save_study(study)
    few, many = (peak_megabytes(seconds, task_count, caps) for task_count in (16, 10_000))
    shape = f"{len(study.current)} feeders, {len(study.targets)} stages"
    print(f"{shape}, {seconds} s: {few} MB with 16 tasks, and {many} MB with 10000")
    assert many <= few + 1_000


def outputs_before_and_after(study, seconds, task_count, caps=()):
    save_study(study)
    before, overhead = run(0, 1, caps)  # Reading and printing are outside the time limit.
    assert overhead < 3, f"it took {overhead} s with no search"
    after, elapsed = run(seconds, task_count, caps)
    assert seconds <= elapsed < overhead + seconds + MAX_OVERRUN_SECONDS, (
        f"a search of {seconds} s took {elapsed} s, where one of 0 s took {overhead} s"
    )
    return before, after


def deviations_before_and_after(study, seconds, task_count):
    outputs = outputs_before_and_after(study, seconds, task_count)
    return [checked_deviation(study, output) for output in outputs]


def split_report(output):
    """Returns each part of the report as a list of lines, and each line as a list of words."""
    return [[line.split() for line in part.splitlines()] for part in output.split("\n\n")]


def checked_deviation(study, output):
    """Checks every line of the output against the study, and returns the worst deviation."""
    return checked_plan(study, *split_report(output))


def checked_comparison(study, caps, output):
    """Checks every line of a report on rising caps, and returns each cap's worst deviation."""
    (standing, floor), overview, *plans, stages = split_report(output)
    repairs = sum((name in study.protected) == bool(stage) for name, stage in study.current.items())
    assert " ".join(standing[2:]) == (
        f"breaks the rules (repairs: {repairs})" if repairs else f"{best_swaps(study, 0)} kW"
    )
    assert floor == ["Floor:", str(math.ceil(lower_bound(study))), "kW"]
    assert " ".join(stages[0]) == "FEEDER " + " ".join(f"MAX {cap}" for cap in caps)
    assert len(overview) - 1 == len(plans) / 2 == len(caps)

    scores = {}
    for at, cap in enumerate(caps):
        (heading, *summary), changes = plans[2 * at:2 * at + 2]
        deviation = checked_plan(study, summary, changes, [[r[0], r[at + 1]] for r in stages])
        scores[cap] = (deviation, len(changes) - 1)
        assert heading == ["Max", "changes:", str(cap)]
        assert overview[at + 1] == [str(cap), str(len(changes) - 1), str(deviation), "kW"]

    for cap, score in scores.items():
        assert score[1] <= cap and score[0] >= int(floor[1])
        assert score == min(other for other in scores.values() if other[1] <= cap)
    return {cap: deviation for cap, (deviation, _) in scores.items()}


def checked_plan(study, summary, changes, assignment):
    assert [name for name, _ in assignment[1:]] == list(study.current)
    new = dict(assignment[1:])
    for name, stage in new.items():
        assert stage in (["(protected)"] if name in study.protected else study.targets), name
    for name in study.pinned:
        assert new[name] == (study.current[name] or "(protected)"), name

    expected_changes = [
        [name, stage or "(none)", new[name]]
        for name, stage in study.current.items()
        if (stage or "(protected)") != new[name]
    ]
    assert changes[1:] == expected_changes

    outcomes = (
        (abs(shed - target), profile, stage, shed)
        for stage, target in study.targets.items()
        for profile, shed in enumerate(total_demand(study, [f for f in new if new[f] == stage]))
    )
    deviation, profile, stage, shed = max(outcomes, key=lambda outcome: outcome[0])
    assert [" ".join(line) for line in summary] == [
        f"Worst deviation: {deviation} kW",
        f"Worst profile: p{profile}",
        f"Worst stage: {stage} (sheds {shed} kW, target {study.targets[stage]} kW)",
        f"Changes: {len(expected_changes)}",
    ]

    needless = needless_moves(study, new, deviation)
    assert not needless, f"{len(needless)} of {len(expected_changes)} changes gain nothing"

    moved = [f for f in new if f not in study.protected and new[f] != study.current[f]]
    lost = {(study.current[f], tuple(study.demand[f])) for f in moved}
    traded = [f for f in moved if (new[f], tuple(study.demand[f])) in lost]
    assert not traded, f"{len(traded)} of {len(moved)} moves replace an identical feeder"
    return deviation


def needless_moves(study, new, deviation):
    """Returns each moved feeder that could go back alone, with no higher deviation."""
    loads = {s: total_demand(study, [f for f in new if new[f] == s]) for s in study.targets}

    def fits(stage, sign, feeder):
        return all(
            abs(load + sign * kw - study.targets[stage]) <= deviation
            for load, kw in zip(loads[stage], study.demand[feeder])
        )

    return [
        feeder for feeder, home in study.current.items()
        if feeder not in study.protected and home not in ("", new[feeder])
        and fits(new[feeder], -1, feeder) and fits(home, +1, feeder)
    ]


def repaired(study):
    """Returns the study with a current plan that keeps the rules."""
    current = {f: "" if f in study.protected else s or "s0" for f, s in study.current.items()}
    return replace(study, current=current)


def with_pins(study, share):
    """Returns the repaired study, with this share of its feeders pinned."""
    pinned = random.Random(2).sample(list(study.current), round(share * len(study.current)))
    return replace(repaired(study), pinned=frozenset(pinned))


def with_standard_rows(study, row_count):
    """Returns the study with each feeder's demand drawn from a few rows, and targets to suit."""
    rng, rows = random.Random(3), list(study.demand.values())[:row_count]
    study = replace(study, demand={name: rng.choice(rows) for name in study.demand})
    return with_even_targets(study)


def with_large_feeders(study, seed):
    """Returns the repaired study with five far larger feeders, and their names. Its targets suit a
    plan that has those in other stages."""
    rng, study = random.Random(seed), repaired(study)
    large = rng.sample([f for f in study.current if f not in study.protected], 5)
    demand, suited = dict(study.demand), dict(study.current)
    for name in large:
        size = rng.randrange(2_000_000, 9_000_000)
        demand[name] = [size + kw for kw in demand[name]]
        suited[name] = rng.choice(list(study.targets))

    study = replace(study, demand=demand)
    loads = {s: total_demand(study, [f for f in suited if suited[f] == s]) for s in study.targets}
    return replace(study, targets={stage: load[0] for stage, load in loads.items()}), large


def scores_of_moving(study, feeders):
    """Returns the worst deviation and the changes of every plan that moves only these feeders."""
    deviations = {}
    for stage, target in study.targets.items():
        others = [f for f, home in study.current.items() if home == stage and f not in feeders]
        rest = total_demand(study, others)
        for members in itertools.product([False, True], repeat=len(feeders)):
            added = total_demand(study, itertools.compress(feeders, members))
            deviations[stage, members] = max(abs(a + b - target) for a, b in zip(rest, added))

    return [
        (
            max(deviations[stage, tuple(s == stage for s in stages)] for stage in study.targets),
            sum(stage != study.current[name] for name, stage in zip(feeders, stages)),
        )
        for stages in itertools.product(study.targets, repeat=len(feeders))
    ]


def best_swaps(study, count):
    """Returns the worst deviation after making the best unpinned swap `count` times over."""
    members = {s: [f for f, home in study.current.items() if home == s] for s in study.targets}

    def gaps_of(stage):
        return [kw - study.targets[stage] for kw in total_demand(study, members[stage])]

    def deviation_after(stage, coming, going):
        changed = zip(gaps[stage], study.demand[coming], study.demand[going])
        return max(abs(gap + added - removed) for gap, added, removed in changed)

    while True:
        gaps = {stage: gaps_of(stage) for stage in members}
        deviations = {stage: max(map(abs, gaps[stage])) for stage in members}
        worst = max(members, key=deviations.get)
        lowest, best = deviations[worst], None
        if count == 0:
            return lowest

        # A swap can only help if it helps the worst stage in its worst profile.
        peak = list(map(abs, gaps[worst])).index(lowest)
        for other in (stage for stage in members if stage != worst):
            rest = max([0] + [deviations[s] for s in members if s not in (worst, other)])
            for a, b in itertools.product(members[worst], members[other]):
                if a in study.pinned or b in study.pinned:
                    continue
                at_peak = gaps[worst][peak] + study.demand[b][peak] - study.demand[a][peak]
                if max(rest, abs(at_peak)) < lowest:
                    result = max(rest, deviation_after(worst, b, a), deviation_after(other, a, b))
                    if result < lowest:
                        lowest, best = result, (a, b, other)
        if not best:
            return lowest

        a, b, other = best
        members[worst][members[worst].index(a)] = b
        members[other][members[other].index(b)] = a
        count -= 1
