import random
import ./model
import ./samples { small_study, town, town_with_pins }
import ./study { Stage }

// The town's unprotected feeders need 295 kW in summer and 307 kW in winter.
fn town_floor(targets: [i32]) -> Int {
  deviation_floor(Study { ..town(), stages: targets.map(target => Stage { name: "", target }) })
}

test "the floor shares the largest difference among the stages, and rounds up" {
  expect town_floor([100, 200]) == 4
  expect town_floor([100, 201]) == 3
  expect town_floor([100, 200, 10]) == 5
  expect town_floor([2_147_483_647, 2_147_483_647]) == 2_147_483_500
}

test "pins make no difference to the floor" {
  expect deviation_floor(town_with_pins(["mill", "school", "farm", "estate"])) == 4
}

test "no assignment of a small study gets below the floor" (seed: u64) {
  var rng = random.new(seed)
  study = small_study(edit rng)
  floor = deviation_floor(study)
  expect model.every_assignment(study).all(each => model.score(study, each).0 >= floor)
}
