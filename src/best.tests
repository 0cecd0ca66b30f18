import concurrency_check { Call, Timing }
import cores
import sim
import tasks
import ./model
import ./samples { town }
import ./study { Assignment, Feeder, Study }

// The town with a feeder that has no demand, so that plans tie, with and without equal changes.
fn town_with_ties() -> Frozen<Study> {
  spare = Feeder { name: "spare", is_protected: false, current_stage: 0, demand: [0, 0] }
  twin = Feeder { ..spare, name: "twin" }
  Frozen.of(Study { ..town(), feeders: town().feeders + [spare, twin] })
}

table Sample        | stages: [Size; 6] {
  worst             | [0, 0, 0, 0, 0, 0]
  current           | [0, 0, 1, 1, 0, 0]
  both_spares_moved | [1, 0, 0, 1, 1, 1]
  spare_moved       | [1, 0, 0, 1, 1, 0]
  twin_moved        | [1, 0, 0, 1, 0, 1]
  ideal             | [1, 0, 0, 1, 0, 0]
}

fn Sample.assignment(self) -> Assignment {
  var assignment: Assignment = [none]
  for stage in @stages { assignment.push(stage) }
  assignment
}

fn Sample.plan(self) -> Plan { Plan(town_with_ties(), @assignment()) }

test "only a lower deviation, or an equal one with fewer changes, replaces the best" {
  with Best = Holder(Sample.current.plan()) {
    expect not offer(Sample.worst.plan())
    expect not offer(Sample.current.plan())
    expect offer(Sample.both_spares_moved.plan())
    expect not offer(Sample.current.plan())
    expect offer(Sample.spare_moved.plan())
    expect not offer(Sample.twin_moved.plan())
    expect not offer(Sample.both_spares_moved.plan())
    expect Best.plan().assignment == Sample.spare_moved.assignment()
  }
}

type Request = offer(Sample) | look
type Answer = taken(Bool) | seen(Assignment)
type Requests = List<Request> where it.size <= 4

fn answer(request: Request) -> Answer {
  match request {
    :offer(sample) => :taken(offer(sample.plan()))
    :look => :seen(Best.plan().assignment)
  }
}

// Applies one call to a best plan that has just one caller, and says whether the answers agree.
fn fits(edit best: Assignment, call: Call<Request, Answer>) -> Bool {
  :offer(sample) = call.request else return call.result == :seen(best)
  study = town_with_ties()
  is_better = model.score(study.value, sample.assignment()) < model.score(study.value, best)
  if is_better { best = sample.assignment() }
  call.result == :taken(is_better)
}

test "offers from several cores leave the best that some order of them would" (
  first: Requests,
  second: Requests,
  third: Requests,
) {
  with Best = Holder(Sample.worst.plan()) {
    simulate(only: [], () => {
      var histories = cores.map([first, second, third], requests => {
        requests.map(request => concurrency_check.call(request, Timing {}, answer))
      })

      histories.push([concurrency_check.call(Request.look, Timing { gaps: [1s] }, answer)])

      calls = concurrency_check.merge(histories)
      expect calls.all(call => call.result is not none)
      expect concurrency_check.find_violation(Sample.worst.assignment(), calls, fits) is none
    })
  }
}

test "the best of the plans that are offered at once is never lost" {
  with Best = Holder(Sample.worst.plan()) {
    simulate(only: [], () => {
      _ = cores.map([Sample.current, :ideal, :spare_moved], sample => offer(sample.plan()))
    })

    expect Best.plan().assignment == Sample.ideal.assignment()
  }
}

fn is_refused(misuse: concurrent fn(edit Holder)) -> Bool {
  tasks.isolated(() => {
    var holder = Holder(Sample.current.plan())
    misuse(edit holder)
    false
  }) catch _ {
    true
  }
}

test "the holder checks at run time what the proofs rest on" {
  sim.allow_panics(4)
  expect not is_refused((edit holder) => holder.replace(Sample.ideal.plan()))

  of_another_study = Plan(Frozen.of(town()), [none, 1, 0, 0, 1])
  expect is_refused((edit holder) => holder.replace(of_another_study))
  expect is_refused((edit holder) => holder.replace(Sample.worst.plan()))
  expect is_refused((edit holder) => holder.decline(Sample.ideal.plan().score()))
  expect is_refused((edit holder) => { _ = holder.finish(Sample.worst.plan()) })
}
