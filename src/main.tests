// These tests run the real main on a simulated machine.
import sim
import server/scenarios { CommandResult, run_command, start_command, write_file }
import ./samples { demand_csv, feeders_csv, stages_csv }

// The simulated clock hardly moves while tasks compute, so even this is thousands of rounds.
const search_town = "--stages stages.csv --feeders feeders.csv --demand demand.csv --time-limit 1ms"

fn with_town(scene: fn()) {
  sim.set_max_delay(0ms)
  files = [("stages.csv", stages_csv), ("feeders.csv", feeders_csv), ("demand.csv", demand_csv)]
  scenarios.run(main, autostart: false, files: files.map(x => (x.0, x.1.bytes)), scene)
}

fn refusal(message: Str) -> CommandResult {
  CommandResult { exit_code: 2, stderr: "block-search: {message}\n" }
}

test "it prints the town's plan" with scenarios {
  with_town(() => {
    expect run_command(search_town) == CommandResult {
      stdout: """
        Worst deviation:  5 kW
        Worst profile:    winter
        Worst stage:      first (sheds 105 kW, target 100 kW)
        Changes:          2

        FEEDER  FROM    TO
        mill    first   second
        farm    second  first

        FEEDER    STAGE
        hospital  (protected)
        mill      second
        school    first
        farm      first
        estate    second

        """,
    }
  })
}

test "with no time to search, it scores the current plan" with scenarios {
  with_town(() => {
    expect run_command(search_town.replace("1ms", "0s")).stdout.starts_with("""
      Worst deviation:  30 kW
      Worst profile:    winter
      Worst stage:      first (sheds 130 kW, target 100 kW)
      Changes:          0
      """)
  })
}

test "it refuses no tasks, and more than it could start in time" with scenarios {
  with_town(() => {
    for count in [0, 10_001, 10_000_000] {
      expect run_command("{search_town} --tasks {count}")
        == refusal("--tasks must be 1 to 10000 (see --help)")
    }
  })
}

test "a mistake is reported with its file and line" with scenarios {
  with_town(() => {
    write_file("demand.csv", "feeder,noon\nmill,1\n")
    expect run_command(search_town) == refusal(`demand.csv: feeder "hospital" has no row`)

    write_file("feeders.csv", "feeder,stage,protected\n,first,no\n")
    expect run_command(search_town) == refusal("feeders.csv:2: a feeder has no name")

    write_file("stages.csv", "")
    expect run_command(search_town) == refusal("stages.csv: it has no stages")

    expect run_command("--stages x --feeders y --demand z") == refusal("x: no such file or folder")
  })
}

test "it says so if nobody gets the plan" with scenarios {
  with_town(() => {
    process = start_command(search_town)
    process.close_output()
    expect process.wait_for_exit(1m) == 3
  })
}
