import ./model
import ./samples { small_study, town }

fn total_overshoot(study: Study, assignment: [Size?], goal: Int) -> Int {
  model.stage_deviations(study, assignment).sum(deviation => max(deviation - goal, 0))
}

test "a swap exchanges two feeders' stages, and a second one undoes it" {
  var walk = Walk(Plan.starting(Frozen.of(town())))
  walk.apply(Move { feeder: 1, from: 0, to: 1, partner: 3 })
  expect walk.assignment == [none, 1, 0, 0, 1]
  expect walk.score() == Score { deviation: 5, changes: 2 }

  walk.apply(Move { feeder: 1, from: 1, to: 0, partner: 3 })
  expect walk.score() == Score { deviation: 30, changes: 0 }
}

test "a walk predicts and tracks what the model works out from scratch" (seed: u64) {
  var rng = random.new(seed)
  study = small_study(edit rng)
  if not study.has_choices() { return }

  var walk = Walk(Plan.starting(Frozen.of(study)))
  for _ in 0..40 {
    before = copy walk
    move = walk.random_move(edit rng)
    walk.apply(move)
    expect study.allows(walk.assignment) and walk.assignment != before.assignment
    expect (walk.score().deviation, walk.score().changes) == model.score(study, walk.assignment)
    expect before.added_changes(move) == walk.score().changes - before.score().changes

    goal = rng.between(-1, 15)
    cost = total_overshoot(study, walk.assignment, goal)
      - total_overshoot(study, before.assignment, goal)
    expect before.can_afford(move, goal, cost) and not before.can_afford(move, goal, cost - 1)
  }
}

test "the best swap is as good as any that the model tries, and is none if none helps" (seed: u64) {
  var rng = random.new(seed)
  study = small_study(edit rng)
  var walk = Walk(Plan.starting(Frozen.of(study)))
  before = walk.score().deviation

  var lowest = before
  for first, first_stage in walk.assignment {
    for second, second_stage in walk.assignment {
      if first_stage is none or second_stage is none { continue }
      if study.feeders[first].is_pinned or study.feeders[second].is_pinned { continue }
      var swapped = copy walk.assignment
      swapped.swap(first, second)
      lowest = min(lowest, model.score(study, swapped).0)
    }
  }

  expect walk.best_swap(() => true) is none
  move = walk.best_swap(() => false)
  expect (move is none) == (lowest == before)
  if move is some(best) { walk.apply(best) }
  expect model.score(study, walk.assignment).0 == lowest
}
