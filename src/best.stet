// The one best plan, which the tasks on all cores share.
import ./plan { Plan, Score }

pub locked port Best = Holder { score, plan, replace }

pub data Holder { held: Plan }

fn Holder.score(self) -> Score {
  claim result == @held.score()

  @held.score()
}

fn Holder.plan(self) -> Plan {
  claim result == @held

  @held
}

fn Holder.replace(edit self, take candidate: Plan) {
  claim @held == old candidate

  @held = candidate
}

// Makes the candidate the shared best if it beats that, and returns whether it did.
pub fn offer(candidate: Plan) -> Bool {
  claim before Best.replace(plan) {
    plan == candidate and last Best.score returned best and candidate.score().beats(best)
  }

  claim last Best.score returned best and result == candidate.score().beats(best)
  claim Best.replace.calls.size == if result { 1 } else { 0 }

  // The harm: the plan that's shared never sheds further from its targets than the one before.
  claim before Best.replace(plan) {
    last Best.score returned best and plan.worst.deviation <= best.deviation
  }

  // Without `atomic`, another core could share a better plan between the two calls, and lose it.
  atomic Best {
    is_better = candidate.score().beats(Best.score())
    if is_better { Best.replace(candidate) }
    is_better
  }
}
