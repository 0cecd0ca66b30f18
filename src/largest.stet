// Tries every way to place the few largest feeders. Annealing can't exchange one of those for two,
// since each step on the way costs more than it would ever accept.
import ./plan { Plan }
import ./study { Assignment, Feeder, Study }
import ./walk { Move, Walk }

// These allow for five feeders in four stages. With more stages, fewer feeders are tried.
const max_feeders = 5
const max_placements = 1024

// Returns the best plans that differ from `start` only in the largest feeders, one for each number
// of changes. If the time is up first, they're the best of those that were tried.
pub fn best_placements(start: Plan, is_time_up: fn() -> Bool) -> List<Plan> {
  claim every plan in result { plan.study == start.study }

  feeders = largest_feeders(start.study.value)
  stage_count = start.study.stages.size
  var walk = Walk(start), best_by_changes = Map<Int, (Int, Assignment)>()
  for placement in 0..stage_count.pow(feeders.size) {
    if is_time_up() { break }

    // Each digit of the placement's number is one feeder's stage, so few feeders move each time.
    var digits = placement
    for feeder in feeders {
      from = walk.stage_of(feeder)
      to = digits % stage_count
      if to != from { walk.apply(Move { feeder, from, to, partner: none }) }
      digits /= stage_count
    }

    score = walk.score()
    if best_by_changes.get(score.changes) is some((lowest, _)) and lowest <= score.deviation {
      continue
    }

    best_by_changes[score.changes] = (score.deviation, walk.assignment)
  }

  best_by_changes.map((_, (_, assignment)) => Plan(start.study, copy assignment))
}

// Returns the largest of the feeders that may move, as many as there's time to try.
fn largest_feeders(study: Study) -> List<Size> {
  claim every at in result { at < study.feeders.size and study.feeders[at].is_movable() }

  var count = 0
  while count < max_feeders and study.stages.size.pow(count + 1) <= max_placements { count += 1 }

  peaks = study.feeders.map(feeder => peak_demand(feeder))
  var feeders = List.filled_by(study.feeders.size, at => Size(at))
  feeders.retain(at => study.feeders[at].is_movable())
  feeders.sort_by_int(at => -peaks[at])
  feeders.truncate(count)
  feeders
}

// Returns the most that the feeder draws or exports in any profile.
fn peak_demand(feeder: Feeder) -> Int {
  var peak = 0
  for kw in feeder.demand { peak = max(peak, Int(kw).abs()) }
  peak
}
