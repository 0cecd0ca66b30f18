// The deviation that no plan can get below.
import ./loads { add_demand, is_within, shed_load }
import ./study { Assignment, Study }

// Every unprotected feeder is in some stage. So in each profile, the stages have to share out the
// difference between those feeders' total demand and the total of the targets.
pub fn deviation_floor(study: Study) -> Int {
  // It's the least whole number of kilowatts that, for every stage, adds up to each difference.
  claim every profile in 0..study.profiles.size {
    excess(study, profile).abs() <= result * study.stages.size
  }

  claim any profile in 0..study.profiles.size {
    excess(study, profile).abs() > (result - 1) * study.stages.size
  }

  // The harm: a planner is never told that a deviation is out of reach when a plan reaches it.
  claim every assignment: Assignment {
    if study.allows(assignment) { not is_within(study, assignment, result - 1) }
  }

  var totals = List.filled(study.profiles.size, 0)
  for at, feeder in study.feeders {
    invariant every profile in 0..totals.size {
      totals[profile] == sheddable_demand(study, profile, at)
    }

    if not feeder.is_protected { add_demand(edit totals, feeder.demand) }
  }

  total_target = study.stages.sum(stage => Int(stage.target))
  differences = totals.map(total => (total - total_target).abs())
  largest = differences.max() else panic("a study has a profile")
  floor = largest.ceil_div(study.stages.size)

  spec widest = differences.find(largest) else 0
  prove every profile in 0..study.profiles.size {
    differences[profile] == excess(study, profile).abs()
  }

  prove every assignment: Assignment {
    if study.allows(assignment) { not is_within(study, assignment, floor - 1) }
  } by {
    excess_is_shared(study, assignment, widest, floor - 1)
  }

  floor
}

spec fn excess(study: Study, profile: Int) -> Int {
  sheddable_demand(study, profile, study.feeders.size)
    - study.stages.sum(stage => Int(stage.target))
}

// The demand of the unprotected feeders among the first `count`.
spec fn sheddable_demand(study: Study, profile: Int, count: Int) -> Int {
  range_list(0, count).sum(at => sheddable_part(study, profile, at))
}

// This and `share` are 0 out of range, since a proof can only add up what has a value everywhere.
spec fn sheddable_part(study: Study, profile: Int, at: Int) -> Int {
  feeder = study.feeders.get(at) else return 0
  if feeder.is_protected { 0 } else { Int(feeder.demand.get(profile) else 0) }
}

// What one feeder adds to one stage's load.
spec fn share(study: Study, assignment: [Size?], profile: Int, stage: Int, at: Int) -> Int {
  if 0 <= at < assignment.size and assignment[at] == stage {
    sheddable_part(study, profile, at)
  } else {
    0
  }
}

spec fn shares(study: Study, assignment: [Size?], profile: Int, stage: Int) -> Int {
  range_list(0, assignment.size).sum(at => share(study, assignment, profile, stage, at))
}

// If every stage is within a limit, then the excess is at most that much for each stage.
proof fn excess_is_shared(study: Study, assignment: Assignment, profile: Int, limit: Int) {
  require 0 <= profile < study.profiles.size
  claim if study.allows(assignment) and is_within(study, assignment, limit) {
    excess(study, profile).abs() <= limit * study.stages.size
  }

  if study.allows(assignment) and is_within(study, assignment, limit) {
    shares_add_up(study, assignment, profile)
    gaps_add_up(study, assignment, profile, limit, study.stages.size)
  }
}

// Between them, the stages shed every unprotected feeder once.
proof fn shares_add_up(study: Study, assignment: Assignment, profile: Int) {
  require study.allows(assignment)
  claim range_list(0, study.stages.size).sum(stage => shares(study, assignment, profile, stage))
    == sheddable_demand(study, profile, study.feeders.size)

  prove every at in 0..study.feeders.size {
    range_list(0, study.stages.size).sum(stage => share(study, assignment, profile, stage, at))
      == sheddable_part(study, profile, at)
  } by {
    shed_once(study, assignment, profile, at, study.stages.size)
  }

  sum_by_rows_or_columns(
    range_list(0, study.stages.size),
    range_list(0, study.feeders.size),
    (stage, at) => share(study, assignment, profile, stage, at),
    stage => shares(study, assignment, profile, stage),
    at => sheddable_part(study, profile, at),
  )
}

proof fn shed_once(study: Study, assignment: Assignment, profile: Int, at: Int, count: Int) {
  require study.allows(assignment), 0 <= at < assignment.size, count >= 0
  claim range_list(0, count).sum(stage => share(study, assignment, profile, stage, at))
    == if (assignment[at] else 0) < count { sheddable_part(study, profile, at) } else { 0 }
}

// The first `count` stages together are within `count` times the limit of their targets.
proof fn gaps_add_up(study: Study, assignment: Assignment, profile: Int, limit: Int, count: Int) {
  require 0 <= profile < study.profiles.size, 0 <= count <= study.stages.size
  require study.allows(assignment), is_within(study, assignment, limit)
  claim (
    range_list(0, count).sum(stage => shares(study, assignment, profile, stage))
      - study.stages[..count].sum(stage => Int(stage.target))
  ).abs() <= limit * count

  if count > 0 {
    gaps_add_up(study, assignment, profile, limit, count - 1)
    prove shares(study, assignment, profile, count - 1)
      == shed_load(study, assignment, count - 1, profile)
  }
}
