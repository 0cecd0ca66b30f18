// One attempt to improve on a plan within a cap on changes, by simulated annealing. It takes moves
// that cost little, and grows stricter about the cost as it cools.
import random
import ./plan { Plan, Score }
import ./study { Assignment, Study }
import ./walk { Move, Walk }

// At this temperature, in kilowatts, hardly any move that makes things worse is taken.
const last_temperature = 0.2

// The most that one more change can count for, as a multiple of the temperature.
const max_change_weight = 10.0

// A round's length, so that it takes about as long as scoring a plan from scratch.
const moves_per_feeder = 8

// A round of a large study can take seconds, so it looks at the time after each batch of moves.
const moves_per_batch = 256

// An attempt either tries to get every stage below the best deviation that it has seen, or is
// content to match that, which leaves it more room to undo changes.
type Aim = lower_deviation | fewer_changes

pub type Attempt {
  best_assignment: Assignment,
  pub readonly best_score: Score,
  pub readonly walk: Walk,
  max_changes: Size,
  aim: Aim,
  change_weight: F64,
  temperature: F64,
  cooling: F64,  // The temperature is multiplied by this after each round.
  rounds_left: Int,
}
  claim @walk.study.has_choices() and @walk.study.allows(@best_assignment)
  claim every method { @walk.study == old @walk.study }

// Returns a generous estimate of the memory that an attempt holds, with the plan that it began
// from. That's several lists of feeders, and each stage's load in each profile.
pub fn attempt_bytes(study: Study) -> Int {
  128 * study.feeders.size + 16 * (study.stages.size + 1) * (study.profiles.size + 8)
}

// No one setting suits every study, so each attempt draws its own.
pub fn Attempt.new(start: Plan, max_changes: Size, rounds: Int, edit rng: random.Rng) -> Attempt {
  require rounds > 0, start.study.has_choices()
  claim result.walk.study == start.study and result.walk.assignment == start.assignment

  profile = rng.below(start.study.profiles.size)
  temperature = max(mean_demand(start.study.value, profile), 1.0).pow(rng.float())
  Attempt {
    best_assignment: start.assignment,
    best_score: start.score(),
    walk: Walk(start),
    max_changes,
    aim: if rng.chance(0.5) { :lower_deviation } else { :fewer_changes },
    change_weight: max_change_weight * rng.float(),
    temperature,
    cooling: (last_temperature / temperature).pow(1.0 / F64(rounds)),
    rounds_left: rounds,
  }
}

fn mean_demand(study: Study, profile: Size) -> F64 {
  var total = 0, count = 0
  for feeder in study.feeders {
    if not feeder.is_movable() { continue }
    total += Int(feeder.demand[profile]).abs()
    count += 1
  }

  F64(total) / F64(count)
}

// Scores the best assignment from scratch, which takes about as long as a round.
pub fn Attempt.best_plan(self) -> Plan {
  claim result.study == @walk.study

  Plan(@walk.study, copy @best_assignment)
}

pub fn Attempt.is_over(self) -> Bool { @rounds_left == 0 }

// Tries moves at one temperature, and stops early if the time is up.
pub fn Attempt.run_round(edit self, edit rng: random.Rng, is_time_up: fn() -> Bool) {
  require not @is_over()

  for count in 1..=moves_per_feeder * @best_assignment.size {
    @try_move(edit rng)
    if count % moves_per_batch == 0 and is_time_up() { break }
  }

  @temperature *= @cooling
  @rounds_left -= 1
}

fn Attempt.try_move(edit self, edit rng: random.Rng) {
  move = @walk.random_move(edit rng)
  if @walk.changes() + @walk.added_changes(move) > @max_changes { return }
  if not @walk.can_afford(move, @goal(), @draw_allowance(move, edit rng)) { return }

  @walk.apply(move)
  score = @walk.score()
  if score.beats(@best_score) {
    @best_score = score
    @best_assignment = @walk.assignment
  }
}

// Returns how many kilowatts the move may cost. This is the Metropolis rule with its draw made
// first, which lets the walk reject most moves before it knows their exact cost.
fn Attempt.draw_allowance(self, move: Move, edit rng: random.Rng) -> Int {
  luck = -(1.0 - rng.float()).ln()
  allowance = @temperature * (luck - @change_weight * F64(@walk.added_changes(move)))
  allowance.floor().to_int() else panic("an allowance is a small multiple of a demand")
}

fn Attempt.goal(self) -> Int {
  match @aim {
    :lower_deviation => @best_score.deviation - 1
    :fewer_changes => @best_score.deviation
  }
}
