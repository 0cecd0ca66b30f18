// The one best plan, which the tasks on all cores share.
import ./plan { Plan, Score }

pub locked port Best = Holder { score, plan, replace, decline, finish }

// A proof knows nothing of a shared value but its type's claims, and can't see that an `atomic`
// block keeps other cores out. So the methods `require` what their callers have made sure of.
pub type Holder {
  pub readonly start: Plan,
  pub readonly held: Plan,
  pub readonly offered: ProofOnly<List<Score>>,  // Of every offer, whether it won or not.
}
  claim @held.study == @start.study
  claim @held == @start or @held.score().beats(@start.score())
  claim every score in @offered { not score.beats(@held.score()) }
  // The shared best never gets worse, and no offer is forgotten.
  claim every method {
    @start == old @start
      and (@held == old @held or @held.score().beats((old @held).score()))
      and (old @offered).is_prefix_of(@offered)
  }

pub fn Holder.new(start: Plan) -> Holder {
  claim result.start == start and result.held == start

  Holder { start, held: start, offered: proof_only([]) }
}

fn Holder.score(self) -> Score {
  claim result == @held.score()

  @held.score()
}

fn Holder.plan(self) -> Plan {
  claim result == @held

  @held
}

fn Holder.replace(edit self, take candidate: Plan) {
  require candidate.study == @held.study, candidate.score().beats(@held.score())
  claim @held == old candidate and @offered == old @offered + [candidate.score()]

  @offered = proof_only(@offered + [candidate.score()])
  @held = candidate
}

// Records an offer that lost.
fn Holder.decline(edit self, score: Score) {
  require not score.beats(@held.score())
  claim @held == old @held and @offered == old @offered + [score]

  @offered = proof_only(@offered + [score])
}

// Returns the result of the search that began with this plan.
fn Holder.finish(self, start: Plan) -> Plan {
  require start == @start
  claim result.study == start.study
  claim result == start or result.score().beats(start.score())
  claim every score in @offered { not score.beats(result.score()) }

  @held
}

// Makes the candidate the shared best if it beats that, and returns whether it did.
pub fn offer(candidate: Plan) -> Bool {
  claim before Best.replace(plan) {
    plan == candidate and last Best.score returned best and candidate.score().beats(best)
  }

  claim last Best.score returned best and result == candidate.score().beats(best)
  claim Best.replace.calls.size == if result { 1 } else { 0 }
  claim result or Best.decline(candidate.score()) called

  // The harm: the plan that's shared never sheds further from its targets than the one before.
  claim before Best.replace(plan) {
    last Best.score returned best and plan.worst.deviation <= best.deviation
  }

  // Without `atomic`, another core could share a better plan between the two calls, and lose it.
  atomic Best {
    is_better = candidate.score().beats(Best.score())
    if is_better { Best.replace(candidate) } else { Best.decline(candidate.score()) }
    is_better
  }
}
