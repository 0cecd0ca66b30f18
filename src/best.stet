// The best plan for each cap on changes, which the tasks on all cores share.
import ./plan { Plan, Score }
import ./shortlist { Caps, Shortlist, is_matched }

pub locked port Best = Holder { wants, plan, replace, decline, finish }

// A proof knows nothing of a shared value but its type's claims, and can't see that an `atomic`
// block keeps other cores out. So the methods `require` what their callers have made sure of.
pub type Holder {
  pub readonly start: Plan,
  pub readonly held: Shortlist,
  pub readonly offered: ProofOnly<List<Score>>,  // Of every offer, whether it won or not.
}
  claim every plan in @held.plans { plan.study == @start.study }
  claim every plan in @held.plans { plan == @start or plan.score().beats(@start.score()) }
  claim every score in @offered { is_matched(score, @held.caps, @held.plans) }
  // No cap's best ever gets worse, and no offer is forgotten.
  claim every method {
    @start == old @start
      and @held.caps == old @held.caps
      and (old @offered).is_prefix_of(@offered)
      and every at, before in old @held.plans {
        @held.plans[at] == before or @held.plans[at].score().beats(before.score())
      }
  }

pub fn Holder.new(caps: Caps, start: Plan) -> Holder {
  claim result.start == start and result.held == Shortlist(caps, start)

  Holder { start, held: Shortlist(caps, start), offered: proof_only([]) }
}

fn Holder.wants(self, score: Score) -> Bool {
  claim result == not is_matched(score, @held.caps, @held.plans)

  @held.wants(score)
}

// Returns the best plan for the cap at this position.
fn Holder.plan(self, at: Size) -> Plan {
  claim result == @held.plans[at]

  @held.plans[at]
}

fn Holder.replace(edit self, candidate: Plan) {
  require candidate.study == @start.study, @held.wants(candidate.score())
  claim @offered == old @offered + [candidate.score()]
  claim every at, before in old @held.plans {
    score = candidate.score()
    is_better = score.changes <= @held.caps[at] and score.beats(before.score())
    @held.plans[at] == if is_better { candidate } else { before }
  }

  // The harm: a plan that's shared never sheds further from its targets than the one before.
  claim every at, before in old @held.plans {
    @held.plans[at].worst.deviation <= before.worst.deviation
  }

  @offered = proof_only(@offered + [candidate.score()])
  @held.add(candidate)
}

// Records an offer that lost.
fn Holder.decline(edit self, score: Score) {
  require not @held.wants(score)
  claim @held == old @held and @offered == old @offered + [score]

  @offered = proof_only(@offered + [score])
}

// Returns the result of the search that began with these caps and this plan.
fn Holder.finish(self, caps: Caps, start: Plan) -> Shortlist {
  require caps == @held.caps, start == @start
  claim result.caps == caps and every plan in result.plans { plan.study == start.study }
  claim every plan in result.plans { plan == start or plan.score().beats(start.score()) }
  claim every score in @offered { is_matched(score, caps, result.plans) }

  @held
}

// Makes the candidate the shared best of each cap that it fits and whose best it beats. Returns
// whether there was any such cap.
pub fn offer(candidate: Plan) -> Bool {
  claim before Best.replace(plan) {
    plan == candidate and last Best.wants(candidate.score()) returned true
  }

  claim last Best.wants(candidate.score()) returned is_wanted and result == is_wanted
  claim Best.replace.calls.size == if result { 1 } else { 0 }
  claim result or Best.decline(candidate.score()) called

  // Without `atomic`, another core could share a better plan between the two calls.
  atomic Best {
    is_wanted = Best.wants(candidate.score())
    if is_wanted { Best.replace(candidate) } else { Best.decline(candidate.score()) }
    is_wanted
  }
}
