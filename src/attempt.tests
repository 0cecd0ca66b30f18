import ./model
import ./samples { small_study, town }
import ./study { Feeder }

test "an attempt's best never gets worse, keeps to its cap, and has the score that it says" (
  seed: u64,
) {
  var rng = random.new(seed)
  study = Frozen.of(small_study(edit rng))
  if not study.has_choices() { return }

  start = Plan.starting(study)
  cap = Size(rng.between(study.repair_count(), study.feeders.size))
  var attempt = Attempt(start, cap, 5, edit rng)
  var previous = model.score(study.value, start.assignment)
  for _ in 0..5 {
    attempt.run_round(edit rng, () => false)
    score = model.score(study.value, attempt.best_assignment)
    expect score <= previous and score.1 <= cap
    expect score == (attempt.best_score.deviation, attempt.best_score.changes)
    previous = score
  }

  expect attempt.is_over()
}

test "once the time is up, a round stops after one batch, and keeps what that gained" {
  feeder = Feeder { name: "farm", is_protected: false, current_stage: 0, demand: [9, 9] }
  study = Frozen.of(Study { ..town(), feeders: List.filled(10 * moves_per_batch, feeder) })
  start = Plan.starting(study)
  var rng = random.new(1)
  var attempt = Attempt(start, study.feeders.size, 5, edit rng)
  attempt.run_round(edit rng, () => true)

  expect attempt.best_score.beats(start.score())
  expect attempt.best_score.changes <= moves_per_batch
}
