// The best plan for each cap on changes, of those that have been found.
import ./plan { Plan, Score }

// The most changes that each plan may have, in rising order.
pub type Caps = List<Size> where it.size > 0 and it.is_sorted()

pub type Shortlist { pub readonly caps: Caps, pub readonly plans: List<Plan> }
  claim @plans.size == @caps.size
  claim every plan in @plans { plan.study == @plans[0].study }
  claim every at, plan in @plans { plan.changed_feeders.size <= @caps[at] }
  claim every plan in @plans { is_matched(plan.score(), @caps, @plans) }
  // The harm: allowing more changes never gives a worse plan.
  claim every larger in 0..@plans.size {
    every smaller in 0..larger { not @plans[smaller].score().beats(@plans[larger].score()) }
  }

// Each cap that this score fits has a plan that's at least as good.
pub spec fn is_matched(score: Score, caps: [Size], plans: [Plan]) -> Bool {
  plans.size == caps.size and every at, plan in plans {
    if score.changes <= caps[at] { not score.beats(plan.score()) }
  }
}

// Every cap begins with the same plan.
pub fn Shortlist.new(caps: Caps, first: Plan) -> Shortlist {
  require first.changed_feeders.size <= caps[0]
  claim result.caps == caps and every plan in result.plans { plan == first }

  Shortlist { caps, plans: List.filled(caps.size, first) }
}

// Returns whether a plan with this score would be the new best for any cap.
pub fn Shortlist.wants(self, score: Score) -> Bool {
  claim result == not is_matched(score, @caps, @plans)

  any at, plan in @plans { should_replace(score, plan.score(), @caps[at]) }
}

// Makes the candidate the plan of each cap that it fits and whose plan it beats.
pub fn Shortlist.add(edit self, candidate: Plan) {
  require candidate.study == @plans[0].study
  claim @caps == old @caps
  claim every at, before in old @plans {
    score = candidate.score()
    is_better = score.changes <= @caps[at] and score.beats(before.score())
    @plans[at] == if is_better { candidate } else { before }
  }

  for at, cap in @caps {
    if should_replace(candidate.score(), @plans[at].score(), cap) { @plans[at] = candidate }
  }
}

fn should_replace(candidate: Score, best: Score, cap: Size) -> Bool {
  candidate.changes <= cap and candidate.beats(best)
}
