"""Checks each line of the program's report against the study."""
import math

from arithmetic import current_deviation, lower_bound, stage_loads, total_demand


def split_report(output):
    """Returns each part of the report as a list of lines, and each line as a list of words."""
    return [[line.split() for line in part.splitlines()] for part in output.split("\n\n")]


def checked_deviation(study, output):
    """Checks every line of the output against the study, and returns the worst deviation."""
    return checked_plan(study, *split_report(output))


def checked_comparison(study, caps, output):
    """Checks every line of a report on rising caps, and returns each cap's worst deviation."""
    (standing, floor), overview, *plans, stages = split_report(output)
    repairs = sum((name in study.protected) == bool(stage) for name, stage in study.current.items())
    assert " ".join(standing[2:]) == (
        f"breaks the rules (repairs: {repairs})" if repairs else f"{current_deviation(study)} kW"
    )
    assert floor == ["Floor:", str(math.ceil(lower_bound(study))), "kW"]
    assert " ".join(stages[0]) == "FEEDER " + " ".join(f"MAX {cap}" for cap in caps)
    assert len(overview) - 1 == len(plans) / 2 == len(caps)

    scores = {}
    for at, cap in enumerate(caps):
        (heading, *summary), changes = plans[2 * at:2 * at + 2]
        deviation = checked_plan(study, summary, changes, [[r[0], r[at + 1]] for r in stages])
        scores[cap] = (deviation, len(changes) - 1)
        assert heading == ["Max", "changes:", str(cap)]
        assert overview[at + 1] == [str(cap), str(len(changes) - 1), str(deviation), "kW"]

    for cap, score in scores.items():
        assert score[1] <= cap and score[0] >= int(floor[1])
        assert score == min(other for other in scores.values() if other[1] <= cap)
    return {cap: deviation for cap, (deviation, _) in scores.items()}


def checked_plan(study, summary, changes, assignment):
    assert [name for name, _ in assignment[1:]] == list(study.current)
    new = dict(assignment[1:])
    for name, stage in new.items():
        assert stage in (["(protected)"] if name in study.protected else study.targets), name
    for name in study.pinned:
        assert new[name] == (study.current[name] or "(protected)"), name

    expected_changes = [
        [name, stage or "(none)", new[name]]
        for name, stage in study.current.items()
        if (stage or "(protected)") != new[name]
    ]
    assert changes[1:] == expected_changes

    outcomes = (
        (abs(shed - target), profile, stage, shed)
        for stage, target in study.targets.items()
        for profile, shed in enumerate(total_demand(study, [f for f in new if new[f] == stage]))
    )
    deviation, profile, stage, shed = max(outcomes, key=lambda outcome: outcome[0])
    assert [" ".join(line) for line in summary] == [
        f"Worst deviation: {deviation} kW",
        f"Worst profile: p{profile}",
        f"Worst stage: {stage} (sheds {shed} kW, target {study.targets[stage]} kW)",
        f"Changes: {len(expected_changes)}",
    ]

    needless = needless_moves(study, new, deviation)
    assert not needless, f"{len(needless)} of {len(expected_changes)} changes gain nothing"

    moved = [f for f in new if f not in study.protected and new[f] != study.current[f]]
    lost = {(study.current[f], tuple(study.demand[f])) for f in moved}
    traded = [f for f in moved if (new[f], tuple(study.demand[f])) in lost]
    assert not traded, f"{len(traded)} of {len(moved)} moves replace an identical feeder"
    return deviation


def needless_moves(study, new, deviation):
    """Returns each moved feeder that could go back alone, with no higher deviation."""
    loads = stage_loads(study, new)

    def fits(stage, sign, feeder):
        return all(
            abs(load + sign * kw - study.targets[stage]) <= deviation
            for load, kw in zip(loads[stage], study.demand[feeder])
        )

    return [
        feeder for feeder, home in study.current.items()
        if feeder not in study.protected and home not in ("", new[feeder])
        and fits(new[feeder], -1, feeder) and fits(home, +1, feeder)
    ]
