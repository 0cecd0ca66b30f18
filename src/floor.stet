// The deviation that no plan can get below.
import ./plan { add_demand, is_within }
import ./study { Assignment, Study }

// Every unprotected feeder is in some stage. So in each profile, the stages have to share out the
// difference between those feeders' total demand and the total of the targets.
pub fn deviation_floor(study: Study) -> Int {
  // It's the least whole number of kilowatts that, for every stage, adds up to each difference.
  claim every profile in 0..study.profiles.size {
    excess(study, profile).abs() <= result * study.stages.size
  }

  claim any profile in 0..study.profiles.size {
    excess(study, profile).abs() > (result - 1) * study.stages.size
  }

  // The harm: a planner is never told that a deviation is out of reach when a plan reaches it.
  claim every assignment: Assignment {
    if study.allows(assignment) { not is_within(study, assignment, result - 1) }
  }

  var totals = List.filled(study.profiles.size, 0)
  for feeder in study.feeders {
    if not feeder.is_protected { add_demand(edit totals, feeder.demand) }
  }

  total_target = study.stages.sum(stage => Int(stage.target))
  differences = totals.map(total => (total - total_target).abs())
  largest = differences.max() else panic("a study has a profile")
  largest.ceil_div(study.stages.size)
}

spec fn excess(study: Study, profile: Int) -> Int {
  sheddable_demand(study, profile, study.feeders.size)
    - study.stages.sum(stage => Int(stage.target))
}

// The demand of the unprotected feeders among the first `count`.
spec fn sheddable_demand(study: Study, profile: Int, count: Int) -> Int {
  range_list(0, count).sum(at => {
    if study.feeders[at].is_protected { 0 } else { Int(study.feeders[at].demand[profile]) }
  })
}
