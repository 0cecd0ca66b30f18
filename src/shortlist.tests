import random
import ./model
import ./samples { small_study, town }
import ./study { Assignment }

test "a plan counts for every cap that it fits, and for no other" {
  study = Frozen.of(town())
  current = Plan(study, [none, 0, 0, 1, 1])
  swapped = Plan(study, [none, 1, 0, 0, 1])
  var shortlist = Shortlist([0, 1, 2, 50], current)
  shortlist.add(swapped)
  expect shortlist.plans == [current, current, swapped, swapped]
}

test "each cap keeps the first of the best plans that fit it" (seed: u64) {
  var rng = random.new(seed)
  study = Frozen.of(small_study(edit rng))
  start = Plan.starting(study)
  caps = List.filled_by(4, extra => Size(start.changed_feeders.size + extra))
  assignments = model.every_assignment(study.value)

  var shortlist = Shortlist(caps, start), added: List<Assignment> = [start.assignment]
  for _ in 0..20 {
    candidate = Plan(study, assignments[rng.below(assignments.size)])
    before = copy shortlist
    shortlist.add(candidate)
    added.push(candidate.assignment)

    expect before.wants(candidate.score()) == (shortlist != before)
    for at, cap in caps {
      expect shortlist.plans[at].assignment == model.best_within(study.value, added, cap)
    }
  }
}
