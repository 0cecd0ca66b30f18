import random
import ./model
import ./samples { small_study, town, town_needing_repairs, town_with_pins }

test "a protected feeder is in no stage, and every other is in one" {
  expect town().allows([none, 0, 0, 1, 1])
  expect town().allows([none, 1, 1, 1, 1])
  expect not town().allows([0, 0, 0, 1, 1])
  expect not town().allows([none, none, 0, 1, 1])
  expect not town().allows([none, 2, 0, 1, 1])
  expect not town().allows([none, 0, 0, 1])
}

test "a pinned feeder has to stay where it is, and the others may move" {
  study = town_with_pins(["hospital", "mill"])
  expect study.allows([none, 0, 1, 0, 0])
  expect not study.allows([none, 1, 0, 1, 1])
}

test "the search starts from the current plan" {
  expect town().starting_assignment() == [none, 0, 0, 1, 1]
}

test "a newly protected feeder leaves its stage, and a new feeder gets one" {
  expect town_needing_repairs().starting_assignment() == [none, none, 0, 1, 1]
}

test "the repairs are the fewest changes, and a cap has choices if two assignments fit it" (
  seed: u64,
) {
  var rng = random.new(seed)
  study = small_study(edit rng)
  changes = model.every_assignment(study).map(each => model.score(study, each).1)
  expect study.repair_count() == changes.min()
  for cap in study.repair_count()..=study.feeders.size + 1 {
    expect study.has_choices_within(cap) == (changes.count(count => count <= cap) > 1)
  }
}
