import sim
import ./best { Holder }
import ./samples { one_profile_study, town }
import ./study { Feeder, Kilowatts, Stage, Study }
import ./turns { run_tasks }

// The simulated clock hardly moves while tasks compute, so even this is thousands of rounds.
const brief = Settings { time_limit: 1ms, task_count: 3, seed: 1 }

test max_rounds {
  0  => 16
  1  => 20
  2  => 25
  10 => 140
}

test "each plan on the way of the best swaps is offered to the caps that it fits" {
  sim.set_max_delay(0ms)
  study =
    one_profile_study([12, 12], [(0, 5), (0, 5), (0, 5), (0, 5), (1, 1), (1, 1), (1, 1), (1, 1)])
  start = Plan.starting(Frozen.of(study))
  with Best = Holder([1, 2, 4], start) {
    offer_best_swaps(start, 4, 1s)
    expect List.filled_by(3, at => Best.plan(at).worst.deviation) == [8, 4, 0]
  }
}

// This and the last test leave out the opening, so that the attempts have to find the plan.
test "tasks that wait their turn find the best plan, and stop at the time limit" {
  sim.set_max_delay(0ms)
  study = Frozen.of(town())
  start = Plan.starting(study)
  settings = Settings { ..brief, time_limit: 2ms, task_count: 40 }
  strategy = Strategy(start, [5], settings)
  begun = Clock.monotonic()
  with Best = Holder([5], start) {
    run_tasks(settings, 2, (turn, edit rng) => strategy.make_attempt(turn, edit rng))
    expect Best.plan(0).assignment == [none, 1, 0, 0, 1]
  }

  expect Clock.monotonic() - begun == 2ms
}

test "about three attempts in four begin from the latest shared best, and the rest afresh" {
  study = Frozen.of(town())
  start = Plan(study, [none, 0, 0, 0, 0])
  var rng = random.new(1)
  with Best = Holder([study.unlimited_cap()], start) {
    for best in [Plan(study, [none, 0, 0, 1, 1]), Plan(study, [none, 1, 0, 0, 1])] {
      expect offer(best)
      origins = List.filled_by(1000, _ => choose_origin(start, 0, edit rng))
      expect origins.all(origin => origin == best or origin == start)
      expect 700 <= origins.count(origin => origin == best) <= 800
    }
  }
}

// The two feeders of each pair add up to 1,000 kW in every profile. So a plan is perfect if it puts
// ten whole pairs in each stage, but a brief search from the current plan doesn't find one.
fn paired_study() -> Study {
  var rng = random.new(1), feeders = List<Feeder>()
  profiles = List.filled_by(6, at => "profile {at}")
  for pair in 0..30 {
    demand = profiles.map(_ => Kilowatts(if pair == 0 { 3 } else { rng.below(1000) }))
    feeder = Feeder { name: "{pair}a", is_protected: false, current_stage: 0, demand }
    feeders.push(feeder)
    feeders.push(Feeder { ..feeder, name: "{pair}b", demand: demand.map(kw => 1000 - kw) })
  }

  stages = List.filled_by(3, at => Stage { name: "stage {at}", target: 10_000 })
  Study { profiles, stages, feeders }
}

test "the tasks finish a plan that was shared when it was one move from perfect" {
  sim.set_max_delay(0ms)
  study = Frozen.of(paired_study())
  start = Plan.starting(study)
  var assignment = List.filled_by(60, at => some(Size(at / 20)))
  assignment[0] = 1  // This feeder is so small that no unrelated plan beats the shared one.
  caps: Caps = [study.unlimited_cap()]
  settings = Settings { ..brief, seed: each(1, 2, 3) }
  strategy = Strategy(start, caps, settings)
  with Best = Holder(caps, start) {
    expect offer(Plan(study, assignment))
    run_tasks(
      settings,
      settings.task_count,
      (turn, edit rng) => strategy.make_attempt(turn, edit rng),
    )
    expect Best.plan(0).score().deviation == 0
  }
}
