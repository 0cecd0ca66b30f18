import concurrency_check { Call, Timing }
import cores
import sim
import tasks
import ./model
import ./samples { town, town_with_spares }
import ./study { Assignment, Study }

// With two spares, plans can tie on deviation, with and without equal changes.
fn town_with_ties() -> Frozen<Study> { Frozen.of(town_with_spares(2)) }

table Sample        | stages: [Size; 6] {
  worst             | [0, 0, 0, 0, 0, 0]
  current           | [0, 0, 1, 1, 0, 0]
  both_spares_moved | [1, 0, 0, 1, 1, 1]
  spare_moved       | [1, 0, 0, 1, 1, 0]
  twin_moved        | [1, 0, 0, 1, 0, 1]
  ideal             | [1, 0, 0, 1, 0, 0]
}

fn Sample.assignment(self) -> Assignment {
  var assignment: Assignment = [none]
  for stage in @stages { assignment.push(stage) }
  assignment
}

fn Sample.plan(self) -> Plan { Plan(town_with_ties(), @assignment()) }

test "only a lower deviation, or an equal one with fewer changes, replaces the best" {
  with Best = Holder([6], Sample.current.plan()) {
    expect not offer(Sample.worst.plan())
    expect not offer(Sample.current.plan())
    expect offer(Sample.both_spares_moved.plan())
    expect not offer(Sample.current.plan())
    expect offer(Sample.spare_moved.plan())
    expect not offer(Sample.twin_moved.plan())
    expect not offer(Sample.both_spares_moved.plan())
    expect Best.plan(0).assignment == Sample.spare_moved.assignment()
  }
}

test "an offer is taken if it's the best of any cap that it fits" {
  with Best = Holder([1, 3, 4], Sample.current.plan()) {
    expect offer(Sample.both_spares_moved.plan())
    expect Best.plan(1) == Sample.current.plan() and Best.plan(2) == Sample.both_spares_moved.plan()
    expect offer(Sample.spare_moved.plan())
    expect Best.plan(1) == Sample.spare_moved.plan() and Best.plan(2) == Sample.spare_moved.plan()
    expect Best.plan(0) == Sample.current.plan()
  }

  with Best = Holder([1], Sample.current.plan()) { expect not offer(Sample.ideal.plan()) }
}

// Some of the samples fit only one or two of these.
const caps: Caps = [2, 3, 4]
type CapPosition = Size where it < 3

type Request = offer(Sample) | look(CapPosition)
type Answer = taken(Bool) | seen(Assignment)
type Requests = List<Request> where it.size <= 4

fn answer(request: Request) -> Answer {
  match request {
    :offer(sample) => :taken(offer(sample.plan()))
    :look(at) => :seen(Best.plan(at).assignment)
  }
}

// Applies one call to best plans that have just one caller, and says whether the answers agree.
fn fits(edit bests: List<Assignment>, call: Call<Request, Answer>) -> Bool {
  match call.request {
    :look(at) => call.result == :seen(bests[at])
    :offer(sample) => {
      study = town_with_ties()
      before = copy bests
      for at, cap in caps {
        bests[at] = model.best_within(study.value, [before[at], sample.assignment()], cap)
      }

      call.result == :taken(bests != before)
    }
  }
}

test "offers from several cores leave the bests that some order of them would" (
  first: Requests,
  second: Requests,
  third: Requests,
) {
  with Best = Holder(caps, Sample.worst.plan()) {
    simulate(only: [], () => {
      var histories = cores.map([first, second, third], requests => {
        requests.map(request => concurrency_check.call(request, Timing {}, answer))
      })

      histories.push(List.filled_by(caps.size, at => {
        concurrency_check.call(Request.look(at), Timing { gaps: [1s] }, answer)
      }))

      calls = concurrency_check.merge(histories)
      expect calls.all(call => call.result is not none)
      first_bests = caps.map(_ => Sample.worst.assignment())
      expect concurrency_check.find_violation(first_bests, calls, fits) is none
    })
  }
}

test "the best of the plans that are offered at once is never lost" {
  with Best = Holder(caps, Sample.worst.plan()) {
    simulate(only: [], () => {
      _ = cores.map([Sample.current, :ideal, :spare_moved], sample => offer(sample.plan()))
    })

    for at in 0..caps.size { expect Best.plan(at).assignment == Sample.ideal.assignment() }
  }
}

fn is_refused(misuse: concurrent fn(edit Holder)) -> Bool {
  tasks.isolated(() => {
    var holder = Holder(caps, Sample.current.plan())
    misuse(edit holder)
    false
  }) catch _ {
    true
  }
}

test "the holder checks at run time what the proofs rest on" {
  sim.allow_panics(5)
  expect not is_refused((edit holder) => holder.replace(Sample.ideal.plan()))

  of_another_study = Plan(Frozen.of(town()), [none, 1, 0, 0, 1])
  expect is_refused((edit holder) => holder.replace(of_another_study))
  expect is_refused((edit holder) => holder.replace(Sample.worst.plan()))
  expect is_refused((edit holder) => holder.decline(Sample.ideal.plan().score()))
  expect is_refused((edit holder) => { _ = holder.finish(caps, Sample.worst.plan()) })
  expect is_refused((edit holder) => { _ = holder.finish([9], Sample.current.plan()) })
}
