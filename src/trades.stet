// Takes trades out of a plan. In a trade, a stage loses a feeder and gains its twin, which is one
// with the same demand in every profile. The search can't tell twins apart, so it makes many.
import ./loads { shed_load, shed_load_after_move }
import ./plan { Plan }
import ./study { Assignment, Study }

// Returns an assignment with the plan's loads and no trades.
pub fn without_trades(plan: Plan) -> Assignment {
  claim can_stand_in(plan.study.value, plan.assignment, result)
  claim has_no_trades(plan.study.value, result)

  study = plan.study
  moved = plan.changed_feeders.filter(at => study.feeders[at].is_movable())
  groups = moved.group_by(at => study.feeders[at].demand[..]).values()

  // Each moved feeder is in a group with all of its moved twins, and with no other feeder.
  prove every twins in groups { are_twins(study.value, twins) }
  prove every at in moved {
    any twins in groups { twins.has(at) }
  }

  prove every twins in groups {
    every at in twins {
      every other in moved {
        if study.feeders[at].demand == study.feeders[other].demand { twins.has(other) }
      }
    }
  }

  var assignment = plan.assignment
  for done, twins in groups {
    invariant can_stand_in(study.value, plan.assignment, assignment)
    invariant every group in groups[..done] {
      has_no_trades_among(study.value, assignment, group, group)
    }

    undo_trades(study.value, twins, edit assignment)
  }

  // Both feeders of a trade would have moved, so they'd be in one group.
  prove every lost in 0..assignment.size {
    every gained in 0..assignment.size {
      if is_trade(study.value, assignment, lost, gained) { moved.has(lost) and moved.has(gained) }
    }
  }

  prove has_no_trades_among(study.value, assignment, moved, moved)
  assignment
}

// A stage loses the first feeder, which isn't protected, and gains the second, which has the same
// demand in every profile.
spec fn is_trade(study: Study, assignment: [Size?], lost: Int, gained: Int) -> Bool {
  not study.feeders[lost].is_protected
    and study.feeders[lost].current_stage is some(stage)
    and assignment[lost] != stage
    and study.feeders[gained].current_stage != stage
    and assignment[gained] == stage
    and study.feeders[lost].demand == study.feeders[gained].demand
}

pub spec fn has_no_trades(study: Study, assignment: [Size?]) -> Bool {
  every lost in 0..assignment.size {
    every gained in 0..assignment.size { not is_trade(study, assignment, lost, gained) }
  }
}

// The second assignment is allowed, gives every stage the same loads as the first, and changes no
// feeder that the first leaves alone.
pub spec fn can_stand_in(study: Study, before: [Size?], after: [Size?]) -> Bool {
  study.allows(after)
    and adds_no_change(study, before, after)
    and every stage in 0..study.stages.size {
      every profile in 0..study.profiles.size {
        shed_load(study, after, stage, profile) == shed_load(study, before, stage, profile)
      }
    }
}

pub spec fn adds_no_change(study: Study, before: [Size?], after: [Size?]) -> Bool {
  every at, feeder in study.feeders {
    if before[at] == feeder.current_stage { after[at] == feeder.current_stage }
  }
}

// A feeder that joins a stage swaps with a twin that has left it, which puts the twin back. It may
// then have joined another such stage, so it follows a chain to its end, or a ring until it's back.
fn undo_trades(study: Study, twins: [Int], edit assignment: [Size?]) {
  proved require study.allows(assignment), are_twins(study, twins)
  claim only_swaps_twins(study, twins, old assignment, assignment)
  claim has_no_trades_among(study, assignment, twins, twins)

  var leavers = twins.group_by(at => study.feeders[at].current_stage)
  for done, joiner in twins {
    invariant only_swaps_twins(study, twins, old assignment, assignment)
    invariant lists_leavers(study, assignment, twins, leavers)
    invariant has_no_trades_among(study, assignment, twins, twins[..done])

    while assignment[joiner] != study.feeders[joiner].current_stage {
      invariant only_swaps_twins(study, twins, old assignment, assignment)
      invariant lists_leavers(study, assignment, twins, leavers)
      invariant has_no_trades_among(study, assignment, twins, twins[..done])

      edit candidates = leavers.get(assignment[joiner]) else break
      leaver = candidates.pop() else break

      // This does nothing if the leaver is back.
      swap_twins(study, edit assignment, joiner, leaver)
    }
  }
}

fn swap_twins(study: Study, edit assignment: [Size?], joiner: Int, leaver: Int) {
  proved require study.allows(assignment), are_twins(study, [joiner, leaver])
  proved require assignment[joiner] != study.feeders[joiner].current_stage
  proved require assignment[joiner] == study.feeders[leaver].current_stage
  claim can_stand_in(study, old assignment, assignment)
  claim assignment == (old assignment)
    .with_item_at(joiner, (old assignment)[leaver])
    .with_item_at(leaver, (old assignment)[joiner])

  spec there = assignment[leaver] else 0
  spec here = assignment[joiner] else 0
  proof shed_load_after_move(study, assignment, joiner, there)
  proof shed_load_after_move(study, assignment.with_item_at(joiner, there), leaver, here)
  assignment.swap(joiner, leaver)
}

spec fn are_twins(study: Study, twins: [Int]) -> Bool {
  every at in twins {
    0 <= at < study.feeders.size and study.feeders[at].is_movable()
  } and every at in twins { study.feeders[at].demand == study.feeders[twins[0]].demand }
}

spec fn only_swaps_twins(study: Study, twins: [Int], before: [Size?], after: [Size?]) -> Bool {
  can_stand_in(study, before, after)
    and every at in 0..after.size { twins.has(at) or after[at] == before[at] }
}

spec fn has_no_trades_among(
  study: Study,
  assignment: [Size?],
  twins: [Int],
  joiners: [Int],
) -> Bool {
  every lost in twins {
    every gained in joiners { not is_trade(study, assignment, lost, gained) }
  }
}

// Each of the twins that's out of its current stage is listed under that stage.
spec fn lists_leavers(
  study: Study,
  assignment: [Size?],
  twins: [Int],
  leavers: Map<Size?, List<Int>>,
) -> Bool {
  every home, listed in leavers {
    every at in listed { twins.has(at) and study.feeders[at].current_stage == home }
  }
    and every at in twins {
      home = study.feeders[at].current_stage
      assignment[at] == home or (leavers.get(home) is some(listed) and listed.has(at))
    }
}
