// Runs the real main on a simulated machine. The tests that use this are in command/, by subject.
import sim
import server/scenarios { CommandResult, run_command, start_command, write_file }
import ./samples { demand_csv, feeders_csv, stages_csv }

// The planner's three files. One that a test doesn't give is the town's.
pub data Files { stages: Text = stages_csv, feeders: Text = feeders_csv, demand: Text = demand_csv }

pub fn with_files(files: Files, scene: fn()) {
  sim.set_max_delay(0ms)
  disk = [
    ("stages.csv", files.stages.bytes),
    ("feeders.csv", files.feeders.bytes),
    ("demand.csv", files.demand.bytes),
  ]
  scenarios.run(main, autostart: false, files: disk, scene)
}

pub fn with_town(scene: fn()) { with_files(Files {}, scene) }

pub const file_options = "--stages stages.csv --feeders feeders.csv --demand demand.csv"

const search_town = "--stages stages.csv --feeders feeders.csv --demand demand.csv --time-limit 1ms"

// The simulated clock hardly moves while tasks compute, so even 1 ms is thousands of rounds.
pub fn run_search(options: Str = "", time_limit: Str = "1ms") -> CommandResult {
  run_command("{file_options} --time-limit {time_limit} {options}")
}

pub fn refusal(message: Str) -> CommandResult {
  CommandResult { exit_code: 2, stderr: "block-search: {message}\n" }
}

test "it prints the town's plan" with scenarios {
  with_town(() => {
    expect run_command(search_town) == CommandResult {
      stdout: """
        Worst deviation:  5 kW
        Worst profile:    winter
        Worst stage:      first (sheds 105 kW, target 100 kW)
        Changes:          2

        FEEDER  FROM    TO
        mill    first   second
        farm    second  first

        FEEDER    STAGE
        hospital  (protected)
        mill      second
        school    first
        farm      first
        estate    second

        """,
    }
  })
}

test "with no time to search, it scores the current plan" with scenarios {
  with_town(() => {
    expect run_command(search_town.replace("1ms", "0s")).stdout.starts_with("""
      Worst deviation:  30 kW
      Worst profile:    winter
      Worst stage:      first (sheds 130 kW, target 100 kW)
      Changes:          0
      """)
  })
}

test "it refuses no tasks, and more than it could start in time" with scenarios {
  with_town(() => {
    for count in [0, 10_001, 10_000_000] {
      expect run_command("{search_town} --tasks {count}")
        == refusal("--tasks must be 1 to 10000 (see --help)")
    }
  })
}

test "a mistake is reported with its file and line" with scenarios {
  with_town(() => {
    write_file("demand.csv", "feeder,noon\nmill,1\n")
    expect run_command(search_town) == refusal(`demand.csv: feeder "hospital" has no row`)

    write_file("feeders.csv", "feeder,stage,protected\n,first,no\n")
    expect run_command(search_town) == refusal("feeders.csv:2: a feeder has no name")

    write_file("stages.csv", "")
    expect run_command(search_town) == refusal("stages.csv: it has no stages")

    expect run_command("--stages x --feeders y --demand z") == refusal("x: no such file or folder")
  })
}

test "it says so if nobody gets the plan" with scenarios {
  with_town(() => {
    process = start_command(search_town)
    process.close_output()
    expect process.wait_for_exit(1m) == 3
  })
}

test "a row of totals isn't taken for a stage" with scenarios {
  with_town(() => {
    write_file("stages.csv", "stage,target_kw\nfirst,20\nsecond,10\nTotal,30\n")
    write_file(
      "feeders.csv",
      "feeder,stage,protected\nmill,first,no\nschool,first,no\nfarm,second,no\n",
    )
    write_file("demand.csv", "feeder,winter\nmill,10\nschool,10\nfarm,10\n")
    expect run_command(search_town) == refusal(
      `stages.csv:4: a stage can't be called "Total", since that looks like a row of totals`
    )
  })
}

test "a stage can't have the report's name for the protected feeders" with scenarios {
  with_town(() => {
    write_file("stages.csv", stages_csv.replace("second", "(Protected)"))
    write_file("feeders.csv", feeders_csv.replace("second", "(Protected)"))
    expect run_command(search_town) == refusal(
      `stages.csv:3: a stage can't be called "(Protected)", since the report shows that for a feeder in no stage`
    )
  })
}

test "other names are still stages, and other headings are still ignored" with scenarios {
  with_town(() => {
    write_file("stages.csv", "stage,target_kw\nTotal east,100\nSum,200\n")
    write_file(
      "feeders.csv",
      """
        feeder,stage,protected, pinned ,pinned_by,pin
        hospital,,yes,,,
        mill,Total east,no,,,yes
        school,Total east,no,yes,contract,
        farm,Sum,no,,,
        estate,Sum,no,,,
        """,
    )

    expect run_command(search_town) == CommandResult {
      stdout: """
        Worst deviation:  5 kW
        Worst profile:    winter
        Worst stage:      Total east (sheds 105 kW, target 100 kW)
        Changes:          2

        FEEDER  FROM        TO
        mill    Total east  Sum
        farm    Sum         Total east

        FEEDER    STAGE
        hospital  (protected)
        mill      Sum
        school    Total east
        farm      Total east
        estate    Sum

        """,
    }
  })
}

test "no stage both loses a feeder and gains an identical one, unless it's protected"
    with scenarios {
  with_town(() => {
    write_file("stages.csv", "stage,target_kw\nfirst,100\nsecond,150\nthird,270\n")
    write_file(
      "feeders.csv",
      """
        feeder,stage,protected
        clinic,third,yes
        north,first,no
        mill,first,no
        south,second,no
        farm,second,no
        quarry,third,no
        newtown,,no
        """,
    )

    write_file(
      "demand.csv",
      """
        feeder,summer,winter
        clinic,40,50
        north,40,50
        mill,97,103
        south,40,50
        farm,108,102
        quarry,186,174
        newtown,40,50
        """,
    )

    expect run_command(search_town) == CommandResult {
      stdout: """
        Worst deviation:  4 kW
        Worst profile:    summer
        Worst stage:      third (sheds 266 kW, target 270 kW)
        Changes:          3

        FEEDER   FROM    TO
        clinic   third   (protected)
        north    first   third
        newtown  (none)  third

        FEEDER   STAGE
        clinic   (protected)
        north    third
        mill     first
        south    second
        farm     second
        quarry   third
        newtown  third

        """,
    }
  })
}

// One large feeder has to be exchanged for two, among twenty small ones that could only gain a
// little.
fn write_works_and_mills() {
  var feeders = "feeder,stage,protected\nworks,a,no\nmill1,b,no\nmill2,b,no\n"
  var demand = "feeder,winter\nworks,20000\nmill1,9000\nmill2,9000\n"
  for (name, stage) in small_feeders() {
    feeders.add("{name},{stage},no\n")
    demand.add("{name},10\n")
  }

  write_file("stages.csv", "stage,target_kw\na,18100\nb,20100\n")
  write_file("feeders.csv", feeders)
  write_file("demand.csv", demand)
}

fn small_feeders() -> List<(Text, Str)> {
  ["a", "b"].flat_map(stage => List.filled_by(10, at => ("{stage}{at + 1}", stage)))
}

const works_for_mills = """
  Worst deviation:  0 kW
  Worst profile:    winter
  Worst stage:      a (sheds 18100 kW, target 18100 kW)
  Changes:          3

  FEEDER  FROM  TO
  works   a     b
  mill1   b     a
  mill2   b     a

  """

test "one large feeder is exchanged for two" with scenarios {
  with_town(() => {
    write_works_and_mills()
    small_rows = small_feeders().map(((name, stage)) => "{name.pad_end(8)}{stage}\n").join("")
    expect run_command(search_town) == CommandResult {
      stdout: "{works_for_mills}\nFEEDER  STAGE\nworks   b\nmill1   a\nmill2   a\n{small_rows}",
    }
  })
}

test "one large feeder is exchanged for two, under a cap that just allows it" with scenarios {
  with_town(() => {
    write_works_and_mills()
    small_rows =
      small_feeders().map(((name, stage)) => "{name.pad_end(8)}{stage}      {stage}\n").join("")
    expect run_command("{search_town} --max-changes 0,3") == CommandResult {
      stdout: """
        Current plan:  2000 kW
        Floor:         0 kW

        MAX  CHANGES  DEVIATION
        0    0        2000 kW
        3    3        0 kW

        Max changes:      0
        Worst deviation:  2000 kW
        Worst profile:    winter
        Worst stage:      a (sheds 20100 kW, target 18100 kW)
        Changes:          0

        No feeder changes stage.

        Max changes:      3
        {works_for_mills}
        FEEDER  MAX 0  MAX 3
        works   a      b
        mill1   b      a
        mill2   b      a
        {small_rows}
        """,
    }
  })
}
