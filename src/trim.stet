// Takes the moves that gain nothing out of a plan. The search makes many of those in stages that
// aren't the worst, and may not have undone them by the time that it stops.
import parallel
import random
import ./loads { add_demand, is_within, remove_demand, shed_load, shed_load_after_move, shed_loads }
import ./plan { Plan }
import ./shortlist { Shortlist, is_matched }
import ./study { Assignment, Kilowatts, Study }
import ./trades { adds_no_change, has_no_trades, without_trades }

// Trims each plan. That can make it fit a smaller cap, or beat the plan of a larger one, so the
// caps choose again among the trimmed plans.
pub fn trim_all(found: Shortlist) -> Shortlist {
  claim result.caps == found.caps and result.plans[0].study == found.plans[0].study
  claim every plan in result.plans {
    any untrimmed in found.plans { plan == trim(untrimmed) }
  }

  claim every at, plan in result.plans { not found.plans[at].score().beats(plan.score()) }

  // This comes after the time limit, so a plan that several caps share is only trimmed once.
  var distinct_plans = copy found.plans
  distinct_plans.dedup()
  trimmed = parallel.map(distinct_plans, plan => trim(plan))
  prove every plan in found.plans { distinct_plans.has(plan) }
  prove every plan in trimmed {
    any untrimmed in found.plans { plan == trim(untrimmed) }
  }

  prove every untrimmed in found.plans {
    any plan in trimmed {
      plan.worst.deviation <= untrimmed.worst.deviation
        and plan.changed_feeders.size <= untrimmed.changed_feeders.size
    }
  }

  var shortlist = Shortlist(found.caps, trimmed[0])
  for plan in trimmed {
    invariant shortlist.caps == found.caps and shortlist.plans[0].study == found.plans[0].study
    invariant every chosen in shortlist.plans { trimmed.has(chosen) }

    shortlist.add(plan)
  }

  prove every plan in trimmed { is_matched(plan.score(), found.caps, shortlist.plans) }
  prove every plan in found.plans { is_matched(plan.score(), found.caps, shortlist.plans) }
  shortlist
}

// Takes out the trades, and then puts feeders back in their current stages, until none can go back
// without a higher deviation. Putting a feeder back never makes a new trade.
pub fn trim(plan: Plan) -> Plan {
  claim result.study == plan.study and needs_every_move(result)
  claim has_no_trades(plan.study.value, result.assignment)
  claim result.worst.deviation <= plan.worst.deviation
  claim result.changed_feeders.size <= plan.changed_feeders.size
  claim only_undoes(plan.study.value, without_trades(plan), result.assignment)

  // One feeder's return often makes room for one that goes the other way. If they were tried in the
  // file's order, which may be by stage, each pass might undo just a few.
  var order = copy plan.changed_feeders, rng = random.new(0)
  rng.shuffle(edit order)

  untraded = without_trades(plan)
  var draft = Draft(plan.study, untraded, plan.worst.deviation)
  while draft.undo_some(order) {
    invariant draft.study == plan.study and draft.limit == plan.worst.deviation
    invariant only_undoes(plan.study.value, untraded, draft.assignment)
  }

  trimmed = Plan(plan.study, draft.assignment)
  proof undoing_adds_no_change(
    plan.study.value, plan.assignment, trimmed.assignment, plan.assignment.size,
  )
  trimmed
}

// The plan would have a higher deviation without any one of its moves from a stage to another.
pub spec fn needs_every_move(plan: Plan) -> Bool {
  every at in 0..plan.assignment.size {
    not can_undo(plan.study.value, plan.assignment, at, plan.worst.deviation)
  }
}

// The feeder has moved from one stage to another, and could go back alone within the limit.
spec fn can_undo(study: Study, assignment: [Size?], at: Int, limit: Int) -> Bool {
  not study.feeders[at].is_protected
    and study.feeders[at].current_stage is some(home)
    and assignment[at] != home
    and is_within(study, assignment.with_item_at(at, home), limit)
}

spec fn only_undoes(study: Study, before: [Size?], after: [Size?]) -> Bool {
  every at, feeder in study.feeders { after[at] == before[at] or after[at] == feeder.current_stage }
}

proof fn undoing_adds_no_change(study: Study, before: [Size?], after: [Size?], count: Int) {
  require before.size == study.feeders.size, after.size == before.size, 0 <= count <= before.size
  require adds_no_change(study, before, after)
  claim range_list(0, count).filter(at => after[at] != study.feeders[at].current_stage).size
    <= range_list(0, count).filter(at => before[at] != study.feeders[at].current_stage).size
}

// An assignment that stays within a deviation, with each stage's load in each profile.
type Draft { study: Frozen<Study>, assignment: Assignment, loads: List<List<Int>>, limit: Int }
  claim @study.allows(@assignment) and is_within(@study.value, @assignment, @limit)
  claim @loads.size == @study.stages.size
  claim every stage, loads in @loads {
    loads.size == @study.profiles.size and every profile, load in loads {
      load == shed_load(@study.value, @assignment, stage, profile)
    }
  }

fn Draft.new(study: Frozen<Study>, assignment: Assignment, limit: Int) -> Draft {
  proved require study.allows(assignment) and is_within(study.value, assignment, limit)
  claim result.study == study and result.assignment == assignment and result.limit == limit

  loads = List.filled_by(study.stages.size, stage => shed_loads(study.value, assignment, stage))
  Draft { study, assignment, loads, limit }
}

// Tries once to put each of the feeders back, and returns whether any went.
fn Draft.undo_some(edit self, feeders: [Int]) -> Bool {
  proved require every at in feeders { 0 <= at < @assignment.size }
  claim @study == old @study and @limit == old @limit
  claim only_undoes(@study.value, old @assignment, @assignment)
  claim result or every at in feeders { not can_undo(@study.value, @assignment, at, @limit) }

  var has_undone = false
  for at in feeders {
    if @try_undo(at) { has_undone = true }
  }

  has_undone
}

// Puts the feeder back in its current stage if it has left that and there's room, and returns
// whether it did.
fn Draft.try_undo(edit self, at: Int) -> Bool {
  proved require 0 <= at < @assignment.size
  claim @study == old @study and @limit == old @limit
  claim result == can_undo(@study.value, old @assignment, at, @limit)
  claim @assignment
    == if result {
      (old @assignment).with_item_at(at, @study.feeders[at].current_stage)
    } else {
      old @assignment
    }

  feeder = @study.feeders[at]
  from = @assignment[at] else return false
  home = feeder.current_stage else return false
  if from == home { return false }

  proof shed_load_after_move(@study.value, @assignment, at, home)
  if not can_lose(@loads[from], feeder.demand, @study.stages[from].target, @limit) { return false }
  if not can_gain(@loads[home], feeder.demand, @study.stages[home].target, @limit) { return false }

  remove_demand(edit @loads[from], feeder.demand)
  add_demand(edit @loads[home], feeder.demand)
  @assignment[at] = home
  true
}

// Returns whether a stage with these loads would be within the limit if it lost this demand.
fn can_lose(loads: [Int], demand: [Kilowatts], target: Kilowatts, limit: Int) -> Bool {
  require loads.size == demand.size

  every at in 0..loads.size { (loads[at] - demand[at] - target).abs() <= limit }
}

// Returns whether a stage with these loads would be within the limit if it gained this demand.
fn can_gain(loads: [Int], demand: [Kilowatts], target: Kilowatts, limit: Int) -> Bool {
  require loads.size == demand.size

  every at in 0..loads.size { (loads[at] + demand[at] - target).abs() <= limit }
}
