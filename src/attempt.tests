import ./model
import ./samples { small_study }

test "an attempt's best never gets worse, and has the score that it says" (seed: u64) {
  var rng = random.new(seed)
  study = Frozen.of(small_study(edit rng))
  if not study.has_choices() { return }

  start = Plan(study, study.starting_assignment())
  var attempt = Attempt(start, 5, edit rng), previous = model.score(study.value, start.assignment)
  for _ in 0..5 {
    attempt.run_round(edit rng)
    score = model.score(study.value, attempt.best_assignment)
    expect score <= previous
    expect score == (attempt.best_score.deviation, attempt.best_score.changes)
    previous = score
  }

  expect attempt.is_over()
}
