import ./model
import ./samples {
  one_profile_study, random_assignment, small_study, study_with_twins, town_with_spares,
}

test "a useless move is undone, and the useful ones stay" {
  study = Frozen.of(town_with_spares(1))
  expect trim(Plan(study, [none, 1, 0, 0, 1, 1])).assignment == [none, 1, 0, 0, 1, 0]
}

test "a plan that fits a smaller cap once it's trimmed counts for that cap" {
  study = Frozen.of(town_with_spares(1))
  current = Plan(study, [none, 0, 0, 1, 1, 0])
  var found = Shortlist([1, 2, 3], current)
  found.add(Plan(study, [none, 1, 0, 0, 1, 1]))

  swapped = Plan(study, [none, 1, 0, 0, 1, 0])
  expect trim_all(found).plans == [current, swapped, swapped]
}

test "a plan that beats a larger cap's once it's trimmed counts for that cap" {
  study = Frozen.of(one_profile_study([10, 10], [(0, 10), (1, 4), (1, 6)]))

  // The mirror image of the current plan is perfect too, and needs all three of its moves.
  var found = Shortlist([1, 3], Plan(study, [0, 0, 1]))
  found.add(Plan(study, [1, 0, 0]))
  expect trim_all(found).plans.all(plan => plan.assignment == [0, 1, 1])
}

// A third stage is one feeder short, so the other two have room for one feeder more or less.
test "a long chain of moves is undone quickly, where each makes room for the next" {
  count: Kilowatts = 150_000  // Undoing so many in the file's order would run past the time limit.
  demand: Kilowatts = each(1, 2)  // With 1 the moves are trades, and with 2 they're undone singly.
  feeders = List.filled(count / demand, (some(Size(0)), demand))
    + List.filled(count, (some(Size(1)), Kilowatts(1)))
  study = Frozen.of(one_profile_study([count, count, demand], feeders))
  exchanged = study.feeders.map(feeder => some(Size(Int(feeder.current_stage == 0))))
  expect trim(Plan(study, exchanged)).changed_feeders.is_empty()
}

test "any plan of a small study is trimmed to one that's no worse, and needs its moves" (
  seed: u64,
) {
  var rng = random.new(seed)
  study = Frozen.of(small_study(edit rng))
  assignments = model.every_assignment(study.value)
  before = assignments[rng.below(assignments.size)]
  after = trim(Plan(study, before)).assignment
  score = model.score(study.value, after)
  expect score <= model.score(study.value, before)

  for at, feeder in study.feeders {
    // A feeder goes back, or else takes its own place in the plan or a moved twin's.
    expect after[at] == feeder.current_stage or any other, twin in study.feeders {
      twin.demand == feeder.demand
        and before[other] == after[at]
        and before[other] != twin.current_stage
        and before[at] != feeder.current_stage
    }

    if feeder.is_protected or feeder.current_stage is none or after[at] == feeder.current_stage {
      continue
    }

    var undone = copy after
    undone[at] = feeder.current_stage
    expect model.score(study.value, undone) > score
  }
}

// Each stage's target is met exactly by one of the feeders, so none of them can go back alone.
fn trimmed_twins(current_stages: [Size?], found: Assignment) -> Assignment {
  study = one_profile_study([10, 10, 10], current_stages.map(stage => (stage, Kilowatts(10))))
  trim(Plan(Frozen.of(study), found)).assignment
}

test trimmed_twins {
  [0, 1, 2], [1, 0, 2]    => [0, 1, 2]  // A pair.
  [0, 1, 2], [1, 2, 0]    => [0, 1, 2]  // A ring.
  [0, 0, 1], [0, 1, 2]    => [0, 2, 1]  // A chain, which one move can replace.
  [none, 0, 1], [0, 1, 2] => [2, 0, 1]  // A chain that begins with a new feeder.
}

test "no plan is left with a trade of identical feeders, or gets worse" (seed: u64) {
  var rng = random.new(seed)
  study = Frozen.of(study_with_twins(edit rng))
  before = random_assignment(study.value, edit rng)
  after = trim(Plan(study, before)).assignment
  expect not model.has_trade(study.value, after)
  expect model.score(study.value, after) <= model.score(study.value, before)
}

test "no cap's plan is left with a trade of identical feeders, or gets worse" (seed: u64) {
  var rng = random.new(seed)
  study = Frozen.of(study_with_twins(edit rng))
  caps = List.filled_by(4, _ => Size(rng.between(study.repair_count(), study.feeders.size)))
  var found = Shortlist(caps.sorted(), Plan.starting(study))
  for _ in 0..8 {
    found.add(Plan(study, random_assignment(study.value, edit rng)))
  }

  for at, plan in trim_all(found).plans {
    expect not model.has_trade(study.value, plan.assignment)
    expect model.score(study.value, plan.assignment)
      <= model.score(study.value, found.plans[at].assignment)
  }
}
