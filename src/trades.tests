import random
import ./model
import ./samples { random_assignment, study_with_twins }
import ./study { Kilowatts }

fn rows_in(study: Study, assignment: [Size?], stage: Int) -> List<List<Kilowatts>> {
  var rows = List<List<Kilowatts>>()
  for at, feeder in study.feeders {
    if assignment[at] == stage { rows.push(feeder.demand) }
  }

  rows.sorted()
}

test "each stage keeps its rows of demand, and a plan with no trades is left alone" (seed: u64) {
  var rng = random.new(seed)
  study = Frozen.of(study_with_twins(edit rng))
  before = random_assignment(study.value, edit rng)
  after = without_trades(Plan(study, before))

  expect (after != before) == model.has_trade(study.value, before)
  expect not model.has_trade(study.value, after)
  for stage in 0..study.stages.size {
    expect rows_in(study.value, after, stage) == rows_in(study.value, before, stage)
  }
}
