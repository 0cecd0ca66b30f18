// Deals tasks out to the cores, and gives each of them turns until the time is up.
import cores
import random
import semaphore { Semaphore }
import tasks

// Far more tasks than this would take longer than a short time limit just to start and stop.
pub type TaskCount = Int where 1 <= it <= 10_000

pub data Settings { time_limit: Duration, task_count: TaskCount, seed: Int }

// One turn of one task. Tasks are numbered from 0, and each counts its own turns.
pub data Turn { task_number: Int, earlier_turns: Int }

// Returns whether this is the first task's first turn, which every run has just one of.
pub fn Turn.is_opening(self) -> Bool { @task_number == 0 and @earlier_turns == 0 }

// Each core has its own permits. If the cores shared one queue, a run of permits could go to the
// tasks of one core and leave the others idle.
shared port Permits = Semaphore

// Starts every task, each with its own generator, and cancels them all at the time limit. A task
// calls `work` once for each of its turns, and at most `max_at_once` of them have a turn at a time.
// The tasks are dealt out to the cores in turn, and so are the permits.
pub fn run_tasks(settings: Settings, max_at_once: Int, work: concurrent fn(Turn, edit random.Rng)) {
  core_count = min(cores.count(), min(settings.task_count, max_at_once))

  // Being cut short is the only way that the tasks end.
  _ = tasks.within(settings.time_limit, () => cores.each(core_count, core => {
    with Permits = Semaphore.new((max_at_once - core).ceil_div(core_count)) {
      tasks.each_index((settings.task_count - core).ceil_div(core_count), at => {
        task_number = core + at * core_count
        var rng = random.stream(settings.seed, task_number)
        take_turns(task_number, edit rng, work)
      })
    }
  }))
}

// Waits for a permit and calls `work`, again and again until the time is up.
fn take_turns(task_number: Int, edit rng: random.Rng, work: fn(Turn, edit random.Rng)) {
  var turn = Turn { task_number, earlier_turns: 0 }
  while not tasks.is_canceled() {
    semaphore.with_permit(Permits, () => work(turn, edit rng)) catch tasks.CancelReason(_) {
      return
    }

    turn.earlier_turns += 1
  }
}
