import sim

// What each task draws first from its generator, and when it starts.
data Start { first_draw: u64, time: MonotonicTime }
data StartLog { starts: List<Start> = [] }
locked port Starts = StartLog { add, list }

fn StartLog.add(edit self, start: Start) { @starts.push(start) }
fn StartLog.list(self) -> List<Start> { @starts }

test "as many tasks as were asked for run at once, each with its own stream of the seed" {
  sim.set_max_delay(0ms)
  cores.at_most(each(1, 2, 3, 4))
  settings = Settings { time_limit: 1h, task_count: each(1, 2, 3, 7, 16), seed: each(1, 2, -5) }
  begun = Clock.monotonic()
  starts = with Starts = StartLog {} {
    run_tasks(settings, 16, (_, edit rng) => {
      Starts.add(Start { first_draw: rng.next(), time: Clock.monotonic() })
      _ = tasks.sleep(2h)
    })

    Starts.list()
  }

  draws = starts.map(start => start.first_draw)
  expect Set.of(draws).size == settings.task_count
  expect draws.sorted()
    == List
      .filled_by(settings.task_count, number => {
        var stream = random.stream(settings.seed, number)
        stream.next()
      })
      .sorted()

  expect starts.all(start => start.time - begun < 1s)
  expect Clock.monotonic() - begun == 1h
}

// Each turn that a task has begun, and how many are going on.
data TurnLog { begun: Set<Turn> = Set(), at_once: Int = 0, most_at_once: Int = 0 }
locked port TurnsTaken = TurnLog { begin, end, read }

fn TurnLog.begin(edit self, turn: Turn) {
  @begun.add(turn)
  @at_once += 1
  @most_at_once = max(@most_at_once, @at_once)
}

fn TurnLog.end(edit self) { @at_once -= 1 }
fn TurnLog.read(self) -> TurnLog { self }

test "on any number of cores, as many tasks work at once as may, and each gets its turns" {
  sim.set_max_delay(0ms)
  cores.at_most(each(1, 3, 4))
  max_at_once = each(2, 5, 16)
  settings = Settings { time_limit: 1m, task_count: each(1, 16, 40), seed: 1 }
  log = with TurnsTaken = TurnLog {} {
    run_tasks(settings, max_at_once, (turn, _) => {
      TurnsTaken.begin(turn)
      _ = tasks.sleep(1s)
      TurnsTaken.end()
    })

    TurnsTaken.read()
  }

  expect log.most_at_once == min(max_at_once, settings.task_count)
  expect every task_number in 0..settings.task_count {
    log.begun.has(Turn { task_number, earlier_turns: 0 })
      and log.begun.has(Turn { task_number, earlier_turns: 1 })
  }
}
