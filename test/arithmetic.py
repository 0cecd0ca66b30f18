"""Works out a study's loads and deviations, without the program."""


def total_demand(study, feeders):
    nothing = [0] * len(study.demand["f0"])
    return [sum(column) for column in zip(nothing, *(study.demand[name] for name in feeders))]


def stage_loads(study, assignment):
    """Returns each stage's load in each profile, given each feeder's stage."""
    return {
        stage: total_demand(study, [f for f in assignment if assignment[f] == stage])
        for stage in study.targets
    }


def current_deviation(study):
    loads = stage_loads(study, study.current)
    return max(abs(kw - study.targets[stage]) for stage in loads for kw in loads[stage])


def lower_bound(study):
    """The stages have to share out the difference between all demand and all targets."""
    totals = total_demand(study, study.demand.keys() - study.protected)
    return max(abs(total - sum(study.targets.values())) for total in totals) / len(study.targets)
