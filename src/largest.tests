import random
import ./model
import ./samples { small_study, town }
import ./study { Kilowatts, Stage }

// Feeder 0 is protected and 1 is pinned. The others grow in turn, and every other one exports.
fn largest_with_stages(stage_count: Size) -> List<Size> {
  feeders = List.filled_by(9, at => Feeder {
    name: "{at}",
    is_protected: at == 0,
    is_pinned: at == 1,
    current_stage: 0,
    demand: [1, Kilowatts(if at < 2 { 99 } else if at % 2 == 0 { at } else { -at })],
  })

  stages = List.filled(stage_count, Stage { name: "stage", target: 0 })
  largest_feeders(Study { ..town(), stages, feeders })
}

test largest_with_stages {
  2      => [8, 7, 6, 5, 4]
  4      => [8, 7, 6, 5, 4]
  5      => [8, 7, 6, 5]
  12     => [8, 7]
  1024   => [8]
  20_000 => []
}

test "with up to five feeders that may move, each number of changes gets its best plan" (
  seed: u64,
) {
  var rng = random.new(seed)
  study = small_study(edit rng)
  if study.feeders.count(feeder => feeder.is_movable()) > 5 { return }

  var best = model.every_assignment(study).map(each => model.score(study, each))
  best.sort_by(((deviation, changes)) => (changes, deviation))
  best.dedup_by(score => score.1)
  found = best_placements(Plan.starting(Frozen.of(study)), () => false)
  expect found.map(plan => model.score(study, plan.assignment)).sorted_by(score => score.1) == best
}

expect best_placements(Plan.starting(Frozen.of(town())), () => true).is_empty()
