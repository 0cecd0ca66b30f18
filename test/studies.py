"""Makes studies of a real size. The same arguments always give the same study."""
import math
import random
from dataclasses import dataclass, replace

from arithmetic import stage_loads, total_demand


@dataclass(frozen=True)
class Study:
    targets: dict  # Kilowatts, by stage.
    current: dict  # A stage or "", by feeder.
    protected: set
    demand: dict  # Kilowatts in each profile, by feeder.
    pinned: frozenset = frozenset()


def seasonal_study(feeder_count, profile_count, stage_count):
    rng = random.Random(1)
    stages = [f"s{n}" for n in range(stage_count)]
    shapes = [
        [1 + 0.3 * math.sin(6.28 * p / profile_count + phase) for p in range(profile_count)]
        for phase in (0, 0.5, 1, 1.5)
    ]
    study = Study(dict.fromkeys(stages), {}, set(), {})
    for n in range(feeder_count):
        name, size = f"f{n}", rng.lognormvariate(7.5, 0.6)
        study.demand[name] = [round(size * x * rng.uniform(0.9, 1.1)) for x in rng.choice(shapes)]
        study.current[name] = rng.choice(stages)
        if n % 10 == 0:
            study.protected.add(name)
        if n % 20 in (0, 1):  # So some protected feeders are shed now, and some others aren't.
            study.current[name] = ""

    return with_even_targets(study)


def with_even_targets(study):
    totals = total_demand(study, study.demand.keys() - study.protected)
    target = (max(totals) + min(totals)) // 2 // len(study.targets)
    return replace(study, targets=dict.fromkeys(study.targets, target))


def repaired(study):
    """Returns the study with a current plan that keeps the rules."""
    current = {f: "" if f in study.protected else s or "s0" for f, s in study.current.items()}
    return replace(study, current=current)


def with_pins(study, share):
    """Returns the repaired study, with this share of its feeders pinned."""
    pinned = random.Random(2).sample(list(study.current), round(share * len(study.current)))
    return replace(repaired(study), pinned=frozenset(pinned))


def with_standard_rows(study, row_count):
    """Returns the study with each feeder's demand drawn from a few rows, and targets to suit."""
    rng, rows = random.Random(3), list(study.demand.values())[:row_count]
    study = replace(study, demand={name: rng.choice(rows) for name in study.demand})
    return with_even_targets(study)


def with_large_feeders(study, seed):
    """Returns the repaired study with five far larger feeders, and their names. Its targets suit a
    plan that has those in other stages."""
    rng, study = random.Random(seed), repaired(study)
    large = rng.sample([f for f in study.current if f not in study.protected], 5)
    demand, suited = dict(study.demand), dict(study.current)
    for name in large:
        size = rng.randrange(2_000_000, 9_000_000)
        demand[name] = [size + kw for kw in demand[name]]
        suited[name] = rng.choice(list(study.targets))

    study = replace(study, demand=demand)
    loads = stage_loads(study, suited)
    return replace(study, targets={stage: load[0] for stage, load in loads.items()}), large
