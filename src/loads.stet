// The load that each stage sheds in each profile, and how it changes as feeders come and go.
import ./study { Kilowatts, Study }

// Returns the load that a stage sheds in each profile.
pub fn shed_loads(study: Study, assignment: [Size?], stage: Size) -> List<Int> {
  require assignment.size == study.feeders.size
  claim result.size == study.profiles.size
  claim every profile in 0..result.size {
    result[profile] == shed_load(study, assignment, stage, profile)
  }

  var loads = List.filled(study.profiles.size, 0)
  for at, feeder in study.feeders {
    invariant every profile in 0..loads.size {
      loads[profile] == shed_by_first(study, assignment, stage, profile, at)
    }

    if assignment[at] == stage { add_demand(edit loads, feeder.demand) }
  }

  loads
}

pub fn add_demand(edit loads: [Int], demand: [Kilowatts]) {
  require loads.size == demand.size
  claim every profile in 0..loads.size { loads[profile] == (old loads)[profile] + demand[profile] }

  for profile in 0..loads.size { loads[profile] += demand[profile] }
}

pub fn remove_demand(edit loads: [Int], demand: [Kilowatts]) {
  require loads.size == demand.size
  claim every profile in 0..loads.size { loads[profile] == (old loads)[profile] - demand[profile] }

  for profile in 0..loads.size { loads[profile] -= demand[profile] }
}

// The load that a stage sheds in a profile, counting only the first `count` feeders.
spec fn shed_by_first(
  study: Study,
  assignment: [Size?],
  stage: Int,
  profile: Int,
  count: Int,
) -> Int {
  range_list(0, count).sum(at => {
    if assignment[at] == stage { Int(study.feeders[at].demand[profile]) } else { 0 }
  })
}

pub spec fn shed_load(study: Study, assignment: [Size?], stage: Int, profile: Int) -> Int {
  shed_by_first(study, assignment, stage, profile, assignment.size)
}

pub spec fn deviation_at(study: Study, assignment: [Size?], stage: Int, profile: Int) -> Int {
  (shed_load(study, assignment, stage, profile) - study.stages[stage].target).abs()
}

// No stage is further than `limit` from its target in any profile.
pub spec fn is_within(study: Study, assignment: [Size?], limit: Int) -> Bool {
  every stage in 0..study.stages.size {
    every profile in 0..study.profiles.size {
      deviation_at(study, assignment, stage, profile) <= limit
    }
  }
}

// Moving a feeder takes its demand from one stage and gives it to another, and changes no other
// load.
pub proof fn shed_load_after_move(study: Study, assignment: [Size?], at: Int, to: Size) {
  require assignment.size == study.feeders.size, 0 <= at < assignment.size
  claim every stage in 0..study.stages.size {
    every profile in 0..study.profiles.size {
      shed_load(study, assignment.with_item_at(at, to), stage, profile)
        == shed_load(study, assignment, stage, profile)
          - (if assignment[at] == stage { Int(study.feeders[at].demand[profile]) } else { 0 })
          + (if to == stage { Int(study.feeders[at].demand[profile]) } else { 0 })
    }
  }
}
