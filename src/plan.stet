// Assignments with their exact scores. Only this module can make a Plan, so whatever the search
// does, it can't share or print one that isn't allowed or that has the wrong score.
import ./loads { deviation_at, shed_load, shed_loads }
import ./study { Assignment, Study }

pub data Score { deviation: Int, changes: Int }

// Returns whether a plan with this score should replace one with the other.
pub fn Score.beats(self, other: Score) -> Bool {
  claim result == ((@deviation, @changes) < (other.deviation, other.changes))

  @deviation < other.deviation or (@deviation == other.deviation and @changes < other.changes)
}

// The load that one stage sheds in one profile, and how far that is from the stage's target.
pub data Outcome { stage: Size, profile: Size, shed: Int, deviation: Int }

pub type Plan {
  pub readonly study: Frozen<Study>,
  pub readonly assignment: Assignment,
  pub readonly worst: Outcome,
  pub readonly changed_feeders: List<Int>,
}
  claim @study.allows(@assignment)
  // The harm, stated without `allows`: no protected feeder is shed, and no other is left out.
  claim @assignment.size == @study.feeders.size
    and every at, feeder in @study.feeders { feeder.is_protected == (@assignment[at] is none) }
  // Nor is a pinned feeder moved, or listed as a change.
  claim every at, feeder in @study.feeders {
    if feeder.is_pinned {
      @assignment[at] == feeder.current_stage and not @changed_feeders.has(at)
    }
  }
  claim every stage in @assignment { (stage else 0) < @study.stages.size }
  claim is_worst(@study.value, @assignment, @worst)
  claim @changed_feeders == range_list(0, @assignment.size)
    .filter(at => @assignment[at] != @study.feeders[at].current_stage)

pub fn Plan.new(study: Frozen<Study>, take assignment: Assignment) -> Plan {
  require study.allows(assignment)
  proved require study.allows(assignment)  // So no caller can fail that check.
  claim result.study == study and result.assignment == old assignment

  worst = worst_outcome(study.value, assignment)
  var changed_feeders = List<Int>()
  for at in 0..assignment.size {
    if assignment[at] != study.feeders[at].current_stage { changed_feeders.push(at) }
  }

  Plan { study, assignment, worst, changed_feeders }
}

// Returns the plan that a search begins from, which is the current one with its repairs.
pub fn Plan.starting(study: Frozen<Study>) -> Plan { Plan(study, study.starting_assignment()) }

pub fn Plan.score(self) -> Score {
  claim result.deviation == @worst.deviation and result.changes == @changed_feeders.size

  Score { deviation: @worst.deviation, changes: @changed_feeders.size }
}

// The outcome's numbers are true, and no stage is further from its target in any profile.
spec fn is_worst(study: Study, assignment: [Size?], worst: Outcome) -> Bool {
  worst.stage < study.stages.size
    and worst.profile < study.profiles.size
    and worst.shed == shed_load(study, assignment, worst.stage, worst.profile)
    and worst.deviation == deviation_at(study, assignment, worst.stage, worst.profile)
    and every stage in 0..study.stages.size {
      every profile in 0..study.profiles.size {
        deviation_at(study, assignment, stage, profile) <= worst.deviation
      }
    }
}

// Of several outcomes that are equally bad, returns the first stage's first.
fn worst_outcome(study: Study, assignment: [Size?]) -> Outcome {
  require assignment.size == study.feeders.size
  claim is_worst(study, assignment, result)

  var worst = worst_of_stage(study, assignment, 0)
  for stage in 1..study.stages.size {
    outcome = worst_of_stage(study, assignment, stage)
    if outcome.deviation > worst.deviation { worst = outcome }
  }

  worst
}

fn worst_of_stage(study: Study, assignment: [Size?], stage: Size) -> Outcome {
  require assignment.size == study.feeders.size, stage < study.stages.size
  claim result.stage == stage and result.profile < study.profiles.size
  claim result.shed == shed_load(study, assignment, stage, result.profile)
  claim result.deviation == deviation_at(study, assignment, stage, result.profile)
  claim every profile in 0..study.profiles.size {
    deviation_at(study, assignment, stage, profile) <= result.deviation
  }

  loads = shed_loads(study, assignment, stage)
  deviations = loads.map(load => (load - study.stages[stage].target).abs())
  profile = deviations.find_max_by(deviation => deviation) else panic("a study has a profile")
  Outcome { stage, profile, shed: loads[profile], deviation: deviations[profile] }
}
