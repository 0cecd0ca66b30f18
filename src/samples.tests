// Studies for the tests to share.
import random
import ./study { Assignment, Feeder, Kilowatts, Stage, Study }

// The files that describe `town`.
pub const stages_csv: Str = embed "../example/stages.csv"
pub const feeders_csv: Str = embed "../example/feeders.csv"
pub const demand_csv: Str = embed "../example/demand.csv"

// Adds a column to a feeders file, with these cells for the feeders that are named, and `others`
// for the rest.
pub fn with_column(feeders: Str, heading: Str, cells: [(Str, Str)], others: Str = "") -> Text {
  require cells.all(((name, _)) => feeders.contains("\n{name},"))

  lines = feeders.lines()
  var file = "{lines[0]},{heading}\n"
  for row in lines[1..] {
    named = cells.first_where(((name, _)) => row.starts_with("{name},"))
    file.add("{row},{if named is some((_, cell)) { cell } else { others }}\n")
  }

  file
}

// The current plan is 30 kW over for "first" in winter. Swapping "mill" and "farm" is the best fix.
pub fn town() -> Study {
  Study {
    profiles: ["summer", "winter"],
    stages: [Stage { name: "first", target: 100 }, Stage { name: "second", target: 200 }],
    feeders: [
      Feeder { name: "hospital", is_protected: true, current_stage: none, demand: [500, 600] },
      Feeder { name: "mill", is_protected: false, current_stage: 0, demand: [70, 80] },
      Feeder { name: "school", is_protected: false, current_stage: 0, demand: [45, 50] },
      Feeder { name: "farm", is_protected: false, current_stage: 1, demand: [52, 55] },
      Feeder { name: "estate", is_protected: false, current_stage: 1, demand: [128, 122] },
    ],
  }
}

pub fn town_with_pins(names: [Str]) -> Study {
  var feeders = town().feeders
  for edit feeder in feeders { feeder.is_pinned = names.has(feeder.name) }
  Study { ..town(), feeders }
}

// The town once "mill" has become protected, and with "farm" in no stage.
pub fn town_needing_repairs() -> Study {
  var feeders = town().feeders
  feeders[1].is_protected = true
  feeders[3].current_stage = none
  Study { ..town(), feeders }
}

// The town with more feeders in the stage "first". They have no demand, so moving one gains
// nothing.
pub fn town_with_spares(count: Size) -> Study {
  spares = List.filled_by(count, at => Feeder {
    name: "spare {at}",
    is_protected: false,
    current_stage: 0,
    demand: [0, 0],
  })

  Study { ..town(), feeders: town().feeders + spares }
}

// Returns a study with a stage for each target, and a feeder for each current stage and demand.
pub fn one_profile_study(targets: [Kilowatts], feeders: [(Size?, Kilowatts)]) -> Study {
  Study {
    profiles: ["noon"],
    stages: List.filled_by(targets.size, at => Stage { name: "stage {at}", target: targets[at] }),
    feeders: List.filled_by(feeders.size, at => {
      (current_stage, demand) = feeders[at]
      Feeder { name: "feeder {at}", is_protected: false, current_stage, demand: [demand] }
    }),
  }
}

// Returns a study that's small enough to try every assignment of. Ties are common in it, and its
// current plan may shed a protected feeder or leave another one out. About half have no pins.
pub fn small_study(edit rng: random.Rng) -> Study {
  profiles = List.filled_by(1 + rng.below(3), at => "profile {at}")
  stages = List.filled_by(1 + rng.below(3), at => Stage {
    name: "stage {at}",
    target: Kilowatts(rng.below(20)),
  })

  var feeders = List.filled_by(rng.below(7), at => Feeder {
    name: "feeder {at}",
    is_protected: rng.chance(0.2),
    current_stage: if rng.chance(0.2) { none } else { Size(rng.below(stages.size)) },
    demand: List.filled_by(profiles.size, _ => Kilowatts(rng.between(-3, 12))),
  })

  pin_chance = if rng.chance(0.4) { 0.0 } else { rng.float() }
  for edit feeder in feeders {
    feeder.is_pinned = rng.chance(pin_chance) and not feeder.needs_repair()
  }

  Study { profiles, stages, feeders }
}

// Returns a study whose feeders share a few rows of demand, some of which differ in just one
// profile. Its current plan may need repairs, and some feeders are pinned.
pub fn study_with_twins(edit rng: random.Rng) -> Study {
  rows: List<List<Kilowatts>> = [[7, 9], [7, 8], [6, 9], [-2, 3], [0, 0]]
  row_count = rng.between(1, rows.size)
  stages = List.filled_by(rng.between(2, 6), at => Stage {
    name: "stage {at}",
    target: Kilowatts(rng.below(60)),
  })

  var feeders = List.filled_by(rng.below(40), at => Feeder {
    name: "feeder {at}",
    is_protected: rng.chance(0.1),
    current_stage: if rng.chance(0.1) { none } else { Size(rng.below(stages.size)) },
    demand: rows[rng.below(row_count)],
  })

  for edit feeder in feeders {
    feeder.is_pinned = rng.chance(0.1) and not feeder.needs_repair()
  }

  Study { profiles: ["summer", "winter"], stages, feeders }
}

// Returns an allowed assignment, with each feeder that may move in any of the stages.
pub fn random_assignment(study: Study, edit rng: random.Rng) -> Assignment {
  var assignment = study.starting_assignment()
  for at, feeder in study.feeders {
    if feeder.is_movable() { assignment[at] = Size(rng.below(study.stages.size)) }
  }

  assignment
}

// Returns a study of up to four stages, with up to five feeders called "large" anywhere among ones
// that are far smaller. A large one may export, be idle in one profile, or be pinned or protected.
// The current plan keeps the rules, and the targets suit some other plan.
pub fn study_with_large_feeders(edit rng: random.Rng) -> Study {
  stage_count = rng.between(2, 4)
  large_count = max(rng.below(6), rng.below(6))
  var feeders = List.filled_by(large_count + rng.below(12), at => {
    is_large = at < large_count
    size = if is_large { rng.between(5_000, 20_000) } else { rng.below(20) }
    kw = if rng.chance(0.15) { -size } else { size }
    var demand = [Kilowatts(kw), Kilowatts(if rng.chance(0.1) { 0 } else { kw + rng.below(9) })]
    rng.shuffle(edit demand)
    is_protected = rng.chance(0.05)
    Feeder {
      name: if is_large { "large" } else { "small" },
      is_protected,
      is_pinned: rng.chance(0.05),
      current_stage: if is_protected { none } else { Size(rng.below(stage_count)) },
      demand: copy demand[..],
    }
  })

  rng.shuffle(edit feeders)
  var loads = List.filled(stage_count, 0)
  for feeder in feeders {
    stage = feeder.current_stage else continue
    loads[if feeder.name == "large" { rng.below(stage_count) } else { stage }] += feeder.demand[0]
  }

  stages = loads.map(load => Stage { name: "stage", target: Kilowatts(max(load, 0)) })
  Study { profiles: ["summer", "winter"], stages, feeders }
}
