// The whole search. It starts the tasks, which share their best plans until the time is up, and
// then trims those plans. strategy.stet has what the tasks do, and turns.stet has how they're run.
import random
import ./attempt { attempt_bytes }
import ./best { Best, Holder, offer }
import ./plan { Plan }
import ./shortlist { Caps, Shortlist, is_matched }
import ./strategy { Strategy }
import ./study { Study }
import ./trades { has_no_trades }
import ./trim { needs_every_move, trim_all }
import ./turns { Settings, run_tasks }

// Any number of tasks may take only 1 GB more than 16 do. Half of that is for their attempts, which
// leaves room for the tasks themselves and for memory that's been freed but not yet reused.
const usual_attempt_count = 16
const extra_attempt_bytes = 500_000_000

// Returns the best plan that's found with any number of changes.
pub fn find_plan(study: Frozen<Study>, settings: Settings) -> Plan {
  claim last find_plans(study, caps, settings) returned found
    and caps == [study.feeders.size]
    and result == found.plans[0]

  find_plans(study, [study.unlimited_cap()], settings).plans[0]
}

// Returns the best plan that's found for each cap.
pub fn find_plans(study: Frozen<Study>, caps: Caps, settings: Settings) -> Shortlist {
  proved require study.repair_count() <= caps[0]
  claim never uses Best.replace except [offer]
  claim result.caps == caps and every plan in result.plans { plan.study == study }

  // The harm: a planner whose plan keeps the rules is only asked to change it for a real gain.
  claim if study.allows(study.current_assignment()) {
    every plan in result.plans {
      plan.assignment == study.current_assignment()
        or plan.worst.deviation < Plan(study, study.current_assignment()).worst.deviation
    }
  }

  // The harm: one useful move doesn't bring useless ones along with it.
  claim every plan in result.plans { needs_every_move(plan) }

  // Nor is a planner asked to replace a feeder with one that's just like it.
  claim every plan in result.plans { has_no_trades(study.value, plan.assignment) }

  // No offer beats the result for a cap that it fits. There's one holder for all offers, which is
  // read after the last, and the result is its plans with the useless moves undone.
  claim if study.has_choices_within(caps[caps.size - 1]) {
    any Holder.finish(holder) returned found {
      result == trim_all(found)
        and every score in holder.offered { is_matched(score, caps, result.plans) }
    }
  }

  claim Holder.new.calls.size <= 1
  claim before offer { Holder.finish never called }

  // The tasks are those that the settings ask for, and each explores with a stream of their seed.
  claim if study.has_choices_within(caps[caps.size - 1]) { run_tasks(settings) called }
  claim before turns.take_turns(_, rng, _) {
    any random.stream(seed, number) returned stream {
      seed == settings.seed and 0 <= number < settings.task_count and identical(rng, stream)
    }
  }

  start = Plan.starting(study)
  if not study.has_choices_within(caps[caps.size - 1]) { return Shortlist(caps, start) }

  strategy = Strategy(start, caps, settings)
  with Best = Holder(caps, start) {
    run_tasks(
      settings,
      max_attempts(study.value),
      (turn, edit rng) => strategy.play(turn, edit rng),
    )
    trimmed = trim_all(Best.finish(caps, start))

    // These steps keep the proofs of the claims about each plan short.
    prove every plan in trimmed.plans { plan.study == study }
    prove every plan in trimmed.plans { not start.score().beats(plan.score()) }
    prove every plan in trimmed.plans { is_current_or_a_gain(start, plan) } by {
      unbeaten_is_current_or_a_gain(start, plan)
    }

    trimmed
  }
}

spec fn is_current_or_a_gain(start: Plan, plan: Plan) -> Bool {
  if start.changed_feeders.size == 0 {
    plan.assignment == start.assignment or plan.worst.deviation < start.worst.deviation
  }
}

proof fn unbeaten_is_current_or_a_gain(start: Plan, plan: Plan) {
  require plan.study == start.study, not start.score().beats(plan.score())
  claim is_current_or_a_gain(start, plan)
}

// Returns how many attempts there's memory for at once.
fn max_attempts(study: Study) -> Int {
  usual_attempt_count + extra_attempt_bytes / attempt_bytes(study)
}
