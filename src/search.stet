// Runs many tasks on all cores, which share their best plans until the time is up.
import random
import tasks
import ./attempt { Attempt, attempt_bytes }
import ./best { Best, Holder, offer }
import ./largest { best_placements }
import ./plan { Plan, has_no_trades }
import ./shortlist { Caps, Shortlist, is_matched }
import ./study { Study }
import ./trim { trim_all }
import ./turns { Settings, TaskCount, Turn, run_tasks }
import ./walk { Walk }

// Most attempts build on the shared best. The rest begin again from the current plan, so that the
// tasks don't all get stuck in one place.
const restart_chance = 0.25

const min_rounds = 8

// Any number of tasks may take only 1 GB more than 16 do. Half of that is for their attempts, which
// leaves room for the tasks themselves and for memory that's been freed but not yet reused.
const usual_attempt_count = 16
const extra_attempt_bytes = 500_000_000

// Returns the best plan that's found with any number of changes.
pub fn find_plan(study: Frozen<Study>, settings: Settings) -> Plan {
  claim last find_plans(study, caps, settings) returned found
    and caps == [study.feeders.size]
    and result == found.plans[0]

  find_plans(study, [study.feeders.size], settings).plans[0]
}

// Returns the best plan that's found for each cap.
pub fn find_plans(study: Frozen<Study>, caps: Caps, settings: Settings) -> Shortlist {
  proved require study.repair_count() <= caps[0]
  claim never uses Best.replace except [offer]
  claim result.caps == caps and every plan in result.plans { plan.study == study }

  // The harm: a planner whose plan keeps the rules is only asked to change it for a real gain.
  claim if study.allows(study.current_assignment()) {
    every plan in result.plans {
      plan.assignment == study.current_assignment()
        or plan.worst.deviation < Plan(study, study.current_assignment()).worst.deviation
    }
  }

  // The harm: one useful move doesn't bring useless ones along with it.
  claim every plan in result.plans { plan.needs_every_move() }

  // Nor is a planner asked to replace a feeder with one that's just like it.
  claim every plan in result.plans { has_no_trades(study.value, plan.assignment) }

  // No offer beats the result for a cap that it fits. There's one holder for all offers, which is
  // read after the last, and the result is its plans with the useless moves undone.
  claim if study.has_choices_within(caps[caps.size - 1]) {
    any Holder.finish(holder) returned found {
      result == trim_all(found)
        and every score in holder.offered { is_matched(score, caps, result.plans) }
    }
  }

  claim Holder.new.calls.size <= 1
  claim before offer { Holder.finish never called }

  // The tasks are those that the settings ask for, and each explores with a stream of their seed.
  claim if study.has_choices_within(caps[caps.size - 1]) { run_tasks(settings) called }
  claim before turns.take_turns(_, rng, _) {
    any random.stream(seed, number) returned stream {
      seed == settings.seed and 0 <= number < settings.task_count and identical(rng, stream)
    }
  }

  start = Plan(study, study.starting_assignment())
  if not study.has_choices_within(caps[caps.size - 1]) { return Shortlist(caps, start) }

  // This looks at every feeder, so it's too slow for each of a crowd of tasks to do.
  var open_caps = List.filled_by(caps.size, at => Size(at))
  open_caps.retain(at => study.has_choices_within(caps[at]))

  with Best = Holder(caps, start) {
    run_tasks(settings, max_attempts(study.value), (turn, edit rng) => {
      if turn.task_number == 0 and turn.earlier_turns == 0 {
        for plan in best_placements(start, tasks.is_canceled) { _ = offer(plan) }
        if caps[0] < study.feeders.size {
          offer_best_swaps(start, caps[caps.size - 1], settings.time_limit / 4)
        }
      }

      explore(start, caps, open_caps, settings.task_count, turn, edit rng)
    })

    trimmed = trim_all(Best.finish(caps, start))

    // These steps keep the proofs of the claims about each plan short.
    prove every plan in trimmed.plans { plan.study == study }
    prove every plan in trimmed.plans { not start.score().beats(plan.score()) }
    prove every plan in trimmed.plans { is_current_or_a_gain(start, plan) } by {
      unbeaten_is_current_or_a_gain(start, plan)
    }

    trimmed
  }
}

spec fn is_current_or_a_gain(start: Plan, plan: Plan) -> Bool {
  if start.changed_feeders.size == 0 {
    plan.assignment == start.assignment or plan.worst.deviation < start.worst.deviation
  }
}

proof fn unbeaten_is_current_or_a_gain(start: Plan, plan: Plan) {
  require plan.study == start.study, not start.score().beats(plan.score())
  claim is_current_or_a_gain(start, plan)
}

// Returns how many attempts there's memory for at once.
fn max_attempts(study: Study) -> Int {
  usual_attempt_count + extra_attempt_bytes / attempt_bytes(study)
}

// Makes the best swap again and again, and offers each plan on the way. Annealing usually does
// better, but a small cap can't count on that when many caps share few cores. Trying every swap of
// a large study would take too long, so this has a time limit of its own.
fn offer_best_swaps(start: Plan, max_changes: Size, time_limit: Duration) {
  _ = tasks.within(time_limit, () => {
    var walk = Walk(start)
    while walk.changes() <= max_changes {
      move = walk.best_swap(tasks.is_canceled) else break
      walk.apply(move)
      _ = offer(Plan(walk.study, copy walk.assignment))
    }
  })
}

// Makes a task's attempt for this turn. They get longer, so that a short search finishes some and a
// long one cools slowly. `open_caps` has the position of each cap that leaves a choice.
fn explore(
  start: Plan,
  caps: Caps,
  open_caps: [Size],
  task_count: TaskCount,
  turn: Turn,
  edit rng: random.Rng,
) {
  var max_rounds = 2 * min_rounds
  for _ in 0..turn.earlier_turns / open_caps.size { max_rounds += max_rounds / 4 }

  // The caps are dealt out to the tasks in turn, so that each gets its share of even a few
  // attempts.
  at = open_caps[(turn.task_number + turn.earlier_turns * task_count) % open_caps.size]
  make_attempt(start, at, caps[at], max_rounds, edit rng)
}

// Makes one attempt for the cap at this position, and offers what it finds.
fn make_attempt(start: Plan, at: Size, cap: Size, max_rounds: Int, edit rng: random.Rng) {
  claim before Attempt.new(from, _, _, _) { last choose_origin returned origin and from == origin }

  from = choose_origin(start, at, edit rng)
  var attempt = Attempt(from, cap, rng.between(min_rounds, max_rounds), edit rng)
  while not attempt.is_over() {
    attempt.run_round(edit rng, tasks.is_canceled)

    // This test only saves scoring a hopeless candidate. `offer` makes the one that counts.
    if Best.wants(attempt.best_score) { _ = offer(attempt.best_plan()) }

    // Yielding comes last, or a crowd of tasks could spend the whole time limit setting up.
    if not tasks.yield_now() { return }
  }
}

// Returns the plan to begin from, in an attempt for the cap at this position.
fn choose_origin(start: Plan, at: Size, edit rng: random.Rng) -> Plan {
  if rng.chance(restart_chance) { copy start } else { Best.plan(at) }
}
