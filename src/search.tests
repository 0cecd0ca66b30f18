import sim
import ./model
import ./samples { small_study, study_with_large_feeders, town, town_with_pins }

// The simulated clock hardly moves while tasks compute, so even this is thousands of rounds.
const brief = Settings { time_limit: 1ms, task_count: 3, seed: 1 }

test "a small study gets the best of all its assignments" (seed: u64) {
  set_time_limit(120s)
  sim.set_max_delay(0ms)
  var rng = random.new(seed)
  study = small_study(edit rng)
  plan = find_plan(Frozen.of(study), brief)

  assignments = model.every_assignment(study)
  expect assignments.has(plan.assignment)
  expect model.score(study, plan.assignment)
    == assignments.map(each => model.score(study, each)).min()
}

// Returns some of the caps that make a difference to this study.
fn random_caps(study: Study, edit rng: random.Rng) -> Caps {
  var caps = List.filled_by(study.feeders.size + 1, extra => Size(study.repair_count() + extra))
  rng.shuffle(edit caps)
  caps.first_items(rng.between(1, 4)).sorted()
}

test "each cap of a small study gets the best of the assignments that fit it" (seed: u64) {
  set_time_limit(120s)
  sim.set_max_delay(0ms)
  var rng = random.new(seed)
  study = small_study(edit rng)
  caps = random_caps(study, edit rng)
  found = find_plans(Frozen.of(study), caps, brief)

  assignments = model.every_assignment(study)
  for at, plan in found.plans {
    expect assignments.has(plan.assignment)
    expect model.score(study, plan.assignment)
      == model.score(study, model.best_within(study, assignments, caps[at]))
  }
}

test "each cap's plan is as good as the best that fits it and moves only the large feeders" (
  seed: u64,
) {
  set_time_limit(120s)
  sim.set_max_delay(0ms)
  var rng = random.new(seed)
  study = study_with_large_feeders(edit rng)
  caps = if rng.chance(0.3) { [study.unlimited_cap()] } else { random_caps(study, edit rng) }
  settings = Settings { ..brief, task_count: rng.between(1, 4) }
  found = find_plans(Frozen.of(study), caps, settings)

  var feeders = study.feeders
  for edit feeder in feeders {
    feeder.is_pinned = feeder.is_pinned or feeder.name == "small"
  }

  rivals = model.every_assignment(Study { ..study, feeders })
  for at, plan in found.plans {
    expect model.score(study, plan.assignment)
      <= model.score(study, model.best_within(study, rivals, caps[at]))
  }
}

test "with no time to search, every cap gets the plan that no cap does" (seed: u64) {
  sim.set_max_delay(0ms)
  var rng = random.new(seed)
  study = Frozen.of(small_study(edit rng))
  settings = Settings { ..brief, time_limit: 0s }
  uncapped = find_plan(study, settings)
  found = find_plans(study, random_caps(study.value, edit rng), settings)
  expect found.plans.all(plan => plan == uncapped)
}

test "with no time to search, only the feeders that break the rules change" (seed: u64) {
  sim.set_max_delay(0ms)
  var rng = random.new(seed)
  study = small_study(edit rng)
  plan = find_plan(Frozen.of(study), Settings { ..brief, time_limit: 0s })

  for at, feeder in study.feeders {
    is_misplaced = feeder.is_protected == (feeder.current_stage is not none)
    expect (plan.assignment[at] != feeder.current_stage) == is_misplaced
  }
}

test "a current plan that can only be matched is kept" {
  sim.set_max_delay(0ms)
  var feeders = town().feeders
  for edit feeder in feeders { feeder.demand = [0, 0] }
  expect find_plan(Frozen.of(Study { ..town(), feeders }), brief).assignment == [none, 0, 0, 1, 1]
}

test "the search ends at its time limit, with any number of tasks" {
  sim.set_max_delay(0ms)
  start = Clock.monotonic()
  plan =
    find_plan(Frozen.of(town()), Settings { ..brief, time_limit: 2ms, task_count: each(1, 5, 40) })
  expect Clock.monotonic() - start == 2ms
  expect plan.assignment == [none, 1, 0, 0, 1]
}

test "there's no wait if only one assignment is allowed" {
  var feeders = town().feeders
  for edit feeder in feeders { feeder.is_protected = true }
  start = Clock.monotonic()
  plan = find_plan(Frozen.of(Study { ..town(), feeders }), Settings { ..brief, time_limit: 1h })
  expect Clock.monotonic() - start < 1s
  expect plan.changed_feeders == [1, 2, 3, 4]
}

test "there's no wait if every feeder that can be shed is pinned" {
  study = Frozen.of(town_with_pins(["mill", "school", "farm", "estate"]))
  start = Clock.monotonic()
  plan = find_plan(study, Settings { ..brief, time_limit: 1h })
  expect Clock.monotonic() - start < 1s
  expect plan.changed_feeders.is_empty()
}

test "the caps share one time limit, and there's no wait if the largest allows only one plan" {
  sim.set_max_delay(0ms)
  start = Clock.monotonic()
  _ = find_plans(Frozen.of(town()), [0], Settings { ..brief, time_limit: 1h })
  expect Clock.monotonic() - start < 1ms

  restart = Clock.monotonic()
  _ = find_plans(Frozen.of(town()), [0, 1, 2, 3], Settings { ..brief, time_limit: 2ms })
  expect Clock.monotonic() - restart == 2ms
}

test "a cap that the repairs use up still chooses a new feeder's stage" {
  sim.set_max_delay(0ms)
  var feeders = town().feeders
  feeders[4].current_stage = none
  study = Frozen.of(Study { ..town(), feeders })
  expect study.starting_assignment() == [none, 0, 0, 1, 0]
  expect find_plans(study, [1], brief).plans[0].assignment == [none, 0, 0, 1, 1]
}
