// These tests run the real main on a simulated machine.
import server/scenarios { CommandResult, run_command, start_command, write_file }
import ./samples { demand_csv, feeders_csv, stages_csv }

const town_files = "--stages stages.csv --feeders feeders.csv --demand demand.csv"

fn with_town(scene: fn()) {
  files = [("stages.csv", stages_csv), ("feeders.csv", feeders_csv), ("demand.csv", demand_csv)]
  scenarios.run(main, autostart: false, files: files.map(x => (x.0, x.1.bytes)), scene)
}

fn refusal(message: Str) -> CommandResult {
  CommandResult { exit_code: 2, stderr: "block-search: {message}\n" }
}

test "it prints the town's plan" with scenarios {
  with_town(() => {
    expect run_command(town_files) == CommandResult {
      stdout: """
        Worst deviation:  30 kW
        Worst profile:    winter
        Worst stage:      first (sheds 130 kW, target 100 kW)
        Changes:          0

        No feeder changes stage.

        FEEDER    STAGE
        hospital  (protected)
        mill      first
        school    first
        farm      second
        estate    second

        """,
    }
  })
}

test "a mistake is reported with its file and line" with scenarios {
  with_town(() => {
    write_file("demand.csv", "feeder,noon\nmill,1\n")
    expect run_command(town_files) == refusal(`demand.csv: feeder "hospital" has no row`)

    write_file("feeders.csv", "feeder,stage,protected\n,first,no\n")
    expect run_command(town_files) == refusal("feeders.csv:2: a feeder has no name")

    write_file("stages.csv", "")
    expect run_command(town_files) == refusal("stages.csv: it has no stages")

    expect run_command("--stages x --feeders y --demand z") == refusal("x: no such file or folder")
  })
}

test "it says so if nobody gets the plan" with scenarios {
  with_town(() => {
    process = start_command(town_files)
    process.close_output()
    expect process.wait_for_exit(1m) == 3
  })
}
