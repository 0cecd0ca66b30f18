// SPEC.md's rules, written in a slow and obvious way that calls none of the program's code.
import ./study { Assignment, Kilowatts, Study }

// Returns each stage's worst deviation.
pub fn stage_deviations(study: Study, assignment: [Size?]) -> List<Int> {
  var deviations = List.filled(study.stages.size, 0)
  for profile in 0..study.profiles.size {
    var excess = study.stages.map(stage => -Int(stage.target))
    for at, feeder in study.feeders {
      if assignment[at] is some(stage) { excess[stage] += feeder.demand[profile] }
    }

    for stage, amount in excess { deviations[stage] = max(deviations[stage], amount.abs()) }
  }

  deviations
}

// Returns the worst deviation and the number of changes. Of two scores, the lower one is better.
pub fn score(study: Study, assignment: [Size?]) -> (Int, Int) {
  deviation = stage_deviations(study, assignment).max() else panic("a study has a stage")
  var changes = 0
  for at, feeder in study.feeders {
    if assignment[at] != feeder.current_stage { changes += 1 }
  }

  (deviation, changes)
}

// Returns whether any stage both loses an unprotected feeder and gains one with the same demand.
pub fn has_trade(study: Study, assignment: [Size?]) -> Bool {
  for stage in 0..study.stages.size {
    var lost = List<List<Kilowatts>>(), gained = List<List<Kilowatts>>()
    for at, feeder in study.feeders {
      if feeder.is_protected or assignment[at] == feeder.current_stage { continue }
      if feeder.current_stage == stage { lost.push(feeder.demand) }
      if assignment[at] == stage { gained.push(feeder.demand) }
    }

    if lost.any(demand => gained.has(demand)) { return true }
  }

  false
}

// Returns the first of the best assignments that have at most `cap` changes.
pub fn best_within(study: Study, assignments: [Assignment], cap: Int) -> Assignment {
  fitting = assignments.filter(each => score(study, each).1 <= cap)
  fitting.min_by(each => score(study, each)) else panic("an assignment fits the cap")
}

pub fn every_assignment(study: Study) -> List<Assignment> {
  var assignments: List<Assignment> = [[]]
  for feeder in study.feeders {
    choices: List<Size?> = if feeder.is_pinned {
      [feeder.current_stage]
    } else if feeder.is_protected {
      [none]
    } else {
      List.filled_by(study.stages.size, stage => some(Size(stage)))
    }

    assignments = assignments.flat_map(start => choices.map(choice => start + [choice]))
  }

  assignments
}
