"""Works out the simple plans that the program's have to be at least as good as."""
import itertools

from arithmetic import total_demand


def scores_of_moving(study, feeders):
    """Returns the worst deviation and the changes of every plan that moves only these feeders."""
    deviations = {}
    for stage, target in study.targets.items():
        others = [f for f, home in study.current.items() if home == stage and f not in feeders]
        rest = total_demand(study, others)
        for members in itertools.product([False, True], repeat=len(feeders)):
            added = total_demand(study, itertools.compress(feeders, members))
            deviations[stage, members] = max(abs(a + b - target) for a, b in zip(rest, added))

    return [
        (
            max(deviations[stage, tuple(s == stage for s in stages)] for stage in study.targets),
            sum(stage != study.current[name] for name, stage in zip(feeders, stages)),
        )
        for stages in itertools.product(study.targets, repeat=len(feeders))
    ]


def best_swaps(study, count):
    """Returns the worst deviation after making the best unpinned swap `count` times over."""
    members = {s: [f for f, home in study.current.items() if home == s] for s in study.targets}

    def gaps_of(stage):
        return [kw - study.targets[stage] for kw in total_demand(study, members[stage])]

    def deviation_after(stage, coming, going):
        changed = zip(gaps[stage], study.demand[coming], study.demand[going])
        return max(abs(gap + added - removed) for gap, added, removed in changed)

    while True:
        gaps = {stage: gaps_of(stage) for stage in members}
        deviations = {stage: max(map(abs, gaps[stage])) for stage in members}
        worst = max(members, key=deviations.get)
        lowest, best = deviations[worst], None
        if count == 0:
            return lowest

        # A swap can only help if it helps the worst stage in its worst profile.
        peak = list(map(abs, gaps[worst])).index(lowest)
        for other in (stage for stage in members if stage != worst):
            rest = max([0] + [deviations[s] for s in members if s not in (worst, other)])
            for a, b in itertools.product(members[worst], members[other]):
                if a in study.pinned or b in study.pinned:
                    continue
                at_peak = gaps[worst][peak] + study.demand[b][peak] - study.demand[a][peak]
                if max(rest, abs(at_peak)) < lowest:
                    result = max(rest, deviation_after(worst, b, a), deviation_after(other, a, b))
                    if result < lowest:
                        lowest, best = result, (a, b, other)
        if not best:
            return lowest

        a, b, other = best
        members[worst][members[worst].index(a)] = b
        members[other][members[other].index(b)] = a
        count -= 1
