import random
import ./model
import ./samples { small_study, town, town_needing_repairs }
import ./study { Feeder, Kilowatts, Stage }

test "a score is the largest difference, whether it's over or under the target" {
  study = Frozen.of(town())
  expect Plan(study, [none, 0, 0, 1, 1]).worst
    == Outcome { stage: 0, profile: 1, shed: 130, deviation: 30 }
  expect Plan(study, [none, 1, 0, 1, 0]).worst
    == Outcome { stage: 1, profile: 0, shed: 122, deviation: 78 }
}

test "of equally bad outcomes, the first stage's first is named" {
  stages = List.filled_by(2, at => Stage { name: "stage {at}", target: 7 })
  study = Frozen.of(Study { ..town(), stages, feeders: [] })
  expect Plan(study, []).worst == Outcome { stage: 0, profile: 0, shed: 0, deviation: 7 }
}

test "the largest demands add up exactly" {
  demand: List<Kilowatts> = [2_147_483_647, -2_147_483_648]
  feeders =
    List.filled_by(3, at => Feeder { name: "{at}", is_protected: false, current_stage: 0, demand })
  expect Plan(Frozen.of(Study { ..town(), feeders }), [0, 0, 0]).worst
    == Outcome { stage: 0, profile: 1, shed: -6_442_450_944, deviation: 6_442_451_044 }
}

test "a feeder that leaves the plan or joins it is a change" {
  expect Plan(Frozen.of(town_needing_repairs()), [none, none, 0, 1, 0]).changed_feeders == [1, 3, 4]
}

test "only a lower deviation, or an equal one with fewer changes, wins" {
  best = Score { deviation: 10, changes: 3 }
  expect Score { deviation: 9, changes: 100 }.beats(best)
  expect Score { deviation: 10, changes: 2 }.beats(best)
  expect not best.beats(best)
  expect not Score { deviation: 10, changes: 4 }.beats(best)
  expect not Score { deviation: 11, changes: 0 }.beats(best)
}

test "every assignment of a small study gets the model's score" (seed: u64) {
  var rng = random.new(seed)
  study = Frozen.of(small_study(edit rng))
  for assignment in model.every_assignment(study.value) {
    score = Plan(study, assignment).score()
    expect (score.deviation, score.changes) == model.score(study.value, assignment)
  }
}
