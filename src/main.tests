// Runs the real main on a simulated machine. Most of the tests that use this are in command/, which
// has a file for each subject.
import sim
import server/scenarios { CommandResult, run_command, start_command }
import ./samples { demand_csv, feeders_csv, stages_csv }

// The planner's three files. One that a test doesn't give is the town's.
pub data Files { stages: Text = stages_csv, feeders: Text = feeders_csv, demand: Text = demand_csv }

pub fn with_files(files: Files, scene: fn()) {
  sim.set_max_delay(0ms)
  disk = [
    ("stages.csv", files.stages.bytes),
    ("feeders.csv", files.feeders.bytes),
    ("demand.csv", files.demand.bytes),
  ]
  scenarios.run(main, autostart: false, files: disk, scene)
}

pub fn with_town(scene: fn()) { with_files(Files {}, scene) }

const file_options = "--stages stages.csv --feeders feeders.csv --demand demand.csv"

// The simulated clock hardly moves while tasks compute, so even 1 ms is thousands of rounds.
pub fn run_search(options: Str = "", time_limit: Str = "1ms") -> CommandResult {
  run_command("{file_options} --time-limit {time_limit} {options}")
}

pub fn refusal(message: Str) -> CommandResult {
  CommandResult { exit_code: 2, stderr: "block-search: {message}\n" }
}

test "it refuses no tasks, and more than it could start in time" with scenarios {
  with_town(() => {
    for count in [0, 10_001, 10_000_000] {
      expect run_search("--tasks {count}") == refusal("--tasks must be 1 to 10000 (see --help)")
    }
  })
}

test "it says so if nobody gets the plan" with scenarios {
  with_town(() => {
    process = start_command("{file_options} --time-limit 1ms")
    process.close_output()
    expect process.wait_for_exit(1m) == 3
  })
}
