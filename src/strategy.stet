// What a task does with a turn. Whatever it finds, it offers to the shared best.
import random
import tasks
import ./attempt { Attempt }
import ./best { Best, offer }
import ./largest { best_placements }
import ./plan { Plan }
import ./shortlist { Caps }
import ./turns { Settings, Turn }
import ./walk { Walk }

// Most attempts build on the shared best. The rest begin again from the current plan, so that the
// tasks don't all get stuck in one place.
const restart_chance = 0.25

// The fewest rounds that an attempt has, and the most that one of a task's first attempts has.
const min_rounds = 8
const first_max_rounds = 16

// What all the tasks of one search work from.
pub type Strategy {
  start: Plan,
  caps: Caps,
  open_caps: List<Size>,  // The position of each cap that leaves a choice.
  settings: Settings,
}

pub fn Strategy.new(start: Plan, caps: Caps, settings: Settings) -> Strategy {
  // This looks at every feeder, so it's too slow for each of a crowd of tasks to do.
  var open_caps = List.filled_by(caps.size, at => Size(at))
  open_caps.retain(at => start.study.has_choices_within(caps[at]))
  Strategy { start, caps, open_caps, settings }
}

pub fn Strategy.play(self, turn: Turn, edit rng: random.Rng) {
  if turn.is_opening() { @play_opening() }
  @make_attempt(turn, edit rng)
}

// Offers the plans that annealing may miss. Nothing here is random, so once is enough.
fn Strategy.play_opening(self) {
  for plan in best_placements(@start, tasks.is_canceled) { _ = offer(plan) }

  // The best swaps are for the sake of small caps. If even the smallest cap rules out no plan, as
  // without --max-changes, the time is better spent on annealing.
  if @caps[0] < @start.study.unlimited_cap() {
    offer_best_swaps(@start, @caps[@caps.size - 1], @settings.time_limit / 4)
  }
}

// Makes the best swap again and again, and offers each plan on the way. Annealing usually does
// better, but a small cap can't count on that when many caps share few cores. Trying every swap of
// a large study would take too long, so this has a time limit of its own.
fn offer_best_swaps(start: Plan, max_changes: Size, time_limit: Duration) {
  _ = tasks.within(time_limit, () => {
    var walk = Walk(start)
    while walk.changes() <= max_changes {
      move = walk.best_swap(tasks.is_canceled) else break
      walk.apply(move)
      _ = offer(Plan(walk.study, copy walk.assignment))
    }
  })
}

// Makes one attempt for one of the caps, and offers what it finds.
pub fn Strategy.make_attempt(self, turn: Turn, edit rng: random.Rng) {
  claim before Attempt.new(from, _, _, _) { last choose_origin returned origin and from == origin }

  at = @choose_cap(turn)
  from = choose_origin(@start, at, edit rng)
  rounds = rng.between(min_rounds, max_rounds(turn.earlier_turns / @open_caps.size))
  var attempt = Attempt(from, @caps[at], rounds, edit rng)
  while not attempt.is_over() {
    attempt.run_round(edit rng, tasks.is_canceled)

    // This test only saves scoring a hopeless candidate. `offer` makes the one that counts.
    if Best.wants(attempt.best_score) { _ = offer(attempt.best_plan()) }

    // Yielding comes last, or a crowd of tasks could spend the whole time limit setting up.
    if not tasks.yield_now() { return }
  }
}

// Returns the position of the cap that this turn is for. The open caps are dealt out to the tasks
// in turn, so that each gets its share of even a few attempts.
fn Strategy.choose_cap(self, turn: Turn) -> Size {
  @open_caps[(turn.task_number + turn.earlier_turns * @settings.task_count) % @open_caps.size]
}

// Returns the plan to begin from, in an attempt for the cap at this position.
fn choose_origin(start: Plan, at: Size, edit rng: random.Rng) -> Plan {
  if rng.chance(restart_chance) { copy start } else { Best.plan(at) }
}

// Returns the most rounds that a task's attempt may have after this many laps, where a lap is as
// many turns as there are open caps. It grows by a quarter with each lap, so that a short search
// finishes some attempts and a long one cools slowly.
fn max_rounds(laps: Int) -> Int {
  var rounds = first_max_rounds
  for _ in 0..laps { rounds += rounds / 4 }
  rounds
}
