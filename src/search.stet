// Runs many tasks on all cores, which share their best plan until the time is up.
import cores
import random
import tasks
import ./attempt { Attempt }
import ./best { Best, Holder, offer }
import ./plan { Plan }
import ./shortlist { Caps, is_matched }
import ./study { Study }
import ./trim { trim }

// Far more tasks than this would take longer than a short time limit just to start and stop.
pub type TaskCount = Int where 1 <= it <= 10_000

pub data Settings { time_limit: Duration, task_count: TaskCount, seed: Int }

// Most attempts build on the shared best. The rest begin again from the current plan, so that the
// tasks don't all get stuck in one place.
const restart_chance = 0.25

const min_rounds = 8

pub fn find_plan(study: Frozen<Study>, settings: Settings) -> Plan {
  claim never uses Best.replace except [offer]
  claim result.study == study

  // The harm: a planner whose plan keeps the rules is only asked to change it for a real gain.
  claim if study.allows(study.current_assignment()) {
    result.assignment == study.current_assignment()
      or result.worst.deviation < Plan(study, study.current_assignment()).worst.deviation
  }

  // The harm: one useful move doesn't bring useless ones along with it.
  claim result.needs_every_move()

  // No offer beats the result. There's one holder for all offers, which is read after the last, and
  // the result is its plan with the useless moves undone.
  claim if study.has_choices() {
    any Holder.finish(holder) returned found {
      result == trim(found.plans[0])
        and every score in holder.offered { is_matched(score, found.caps, [result]) }
    }
  }

  claim Holder.new.calls.size <= 1
  claim before offer { Holder.finish never called }

  // The tasks are those that the settings ask for, and each explores with a stream of their seed.
  claim if study.has_choices() { run_tasks(settings) called }
  claim before explore(_, rng) {
    any random.stream(seed, number) returned stream {
      seed == settings.seed and 0 <= number < settings.task_count and identical(rng, stream)
    }
  }

  start = Plan(study, study.starting_assignment())
  if not study.has_choices() { return start }

  caps: Caps = [study.feeders.size]
  with Best = Holder(caps, start) {
    run_tasks(settings, (edit rng) => explore(start, edit rng))
    trim(Best.finish(caps, start).plans[0])
  }
}

// Runs `work` in every task at once, each with its own generator, and cancels them all at the time
// limit. The tasks are dealt out to the cores in turn.
fn run_tasks(settings: Settings, work: concurrent fn(edit random.Rng)) {
  core_count = min(cores.count(), settings.task_count)

  // Being cut short is the only way that the tasks end.
  _ = tasks.within(settings.time_limit, () => cores.each(core_count, core => {
    tasks.each_index((settings.task_count - core).ceil_div(core_count), at => {
      var rng = random.stream(settings.seed, core + at * core_count)
      work(edit rng)
    })
  }))
}

// Makes attempts until the time is up. They get longer, so that a short search finishes some and a
// long one cools slowly.
fn explore(start: Plan, edit rng: random.Rng) {
  claim before Attempt.new(from, _, _) { last choose_origin returned origin and from == origin }

  var max_rounds = 2 * min_rounds
  while not tasks.is_canceled() {
    from = choose_origin(start, edit rng)
    var attempt = Attempt(from, rng.between(min_rounds, max_rounds), edit rng)
    while not attempt.is_over() {
      attempt.run_round(edit rng, tasks.is_canceled)

      // This test only saves scoring a hopeless candidate. `offer` makes the one that counts.
      if Best.wants(attempt.best_score) { _ = offer(attempt.best_plan()) }

      // Yielding comes last, or a crowd of tasks could spend the whole time limit setting up.
      if not tasks.yield_now() { return }
    }

    max_rounds += max_rounds / 4
  }
}

// Returns the plan for a task's next attempt to begin from.
fn choose_origin(start: Plan, edit rng: random.Rng) -> Plan {
  if rng.chance(restart_chance) { copy start } else { Best.plan(0) }
}
