// The command with a column `pinned` in the feeders file.
import server/scenarios { CommandResult, run_command, write_file }
import ../main { Files, refusal, run_search, with_files, with_town }
import ../samples { demand_csv, feeders_csv, with_column }
import ./caps { town_unchanged_under_cap_3 }

const town_unchanged = """
  Worst deviation:  30 kW
  Worst profile:    winter
  Worst stage:      first (sheds 130 kW, target 100 kW)
  Changes:          0

  No feeder changes stage.

  FEEDER    STAGE
  hospital  (protected)
  mill      first
  school    first
  farm      second
  estate    second

  """

test "a pinned feeder stays, though moving it would help" with scenarios {
  feeders = with_column(feeders_csv, "pinned", [("mill", "yes")], others: "no")
  with_files(Files { feeders }, () => {
    expect run_search() == CommandResult { stdout: town_unchanged }
  })
}

test "a column that pins nothing makes no difference" with scenarios {
  with_town(() => {
    without_column = run_search()
    write_file("feeders.csv", with_column(feeders_csv, "pinned", [("mill", "no"), ("farm", "NO")]))
    expect run_search() == without_column
  })
}

fn city(feeders: Str) -> Files {
  Files {
    stages: """
      stage,target_kw
      first,150
      second,200
      third,250
      """,
    feeders,
    demand: """
      feeder,summer,winter,spring
      clinic,300,320,310
      mill,70,80,75
      school,45,50,40
      docks,110,104,108
      farm,52,55,60
      estate,128,122,125
      quarry,140,150,145
      market,58,44,50
      """,
  }
}

test "the best plan is made of the feeders that aren't pinned" with scenarios {
  feeders = """
    pinned,feeder,protected,stage
    ,clinic,yes,
    ,mill,no,first
    ,school,no,first
    ,docks,no,first
    YES,farm,no,second
    ,estate,no,second
    ,quarry,no,third
     Yes ,market,no,third
    """

  with_files(city(feeders), () => {
    expect run_search() == CommandResult {
      stdout: """
        Worst deviation:  8 kW
        Worst profile:    summer
        Worst stage:      second (sheds 192 kW, target 200 kW)
        Changes:          3

        FEEDER  FROM    TO
        mill    first   third
        estate  second  third
        quarry  third   second

        FEEDER  STAGE
        clinic  (protected)
        mill    third
        school  first
        docks   first
        farm    second
        estate  third
        quarry  second
        market  third

        """,
    }
  })
}

test "each cap's plan is made of the feeders that aren't pinned" with scenarios {
  feeders = """
    feeder,stage,protected,pinned
    clinic,,yes,
    mill,first,no,yes
    school,first,no,
    docks,first,no,
    farm,second,no,
    estate,second,no,
    quarry,third,no,
    market,third,no,
    """

  with_files(city(feeders), () => {
    expect run_search("--max-changes 0,1,2,7") == CommandResult {
      stdout: """
        Current plan:  84 kW
        Floor:         2 kW

        MAX  CHANGES  DEVIATION
        0    0        84 kW
        1    1        34 kW
        2    2        24 kW
        7    2        24 kW

        Max changes:      0
        Worst deviation:  84 kW
        Worst profile:    winter
        Worst stage:      first (sheds 234 kW, target 150 kW)
        Changes:          0

        No feeder changes stage.

        Max changes:      1
        Worst deviation:  34 kW
        Worst profile:    winter
        Worst stage:      first (sheds 184 kW, target 150 kW)
        Changes:          1

        FEEDER  FROM   TO
        school  first  third

        Max changes:      2
        Worst deviation:  24 kW
        Worst profile:    winter
        Worst stage:      first (sheds 174 kW, target 150 kW)
        Changes:          2

        FEEDER  FROM   TO
        docks   first  third
        market  third  first

        Max changes:      7
        Worst deviation:  24 kW
        Worst profile:    winter
        Worst stage:      first (sheds 174 kW, target 150 kW)
        Changes:          2

        FEEDER  FROM   TO
        docks   first  third
        market  third  first

        FEEDER  MAX 0        MAX 1        MAX 2        MAX 7
        clinic  (protected)  (protected)  (protected)  (protected)
        mill    first        first        first        first
        school  first        third        first        first
        docks   first        first        third        third
        farm    second       second       second       second
        estate  second       second       second       second
        quarry  third        third        third        third
        market  third        third        first        first

        """,
    }
  })
}

test "a new feeder gets its best stage, though all the others are pinned" with scenarios {
  unpinned = [("hospital", ""), ("depot", "")]
  files = Files {
    feeders: with_column(feeders_csv + "depot,,no\n", "pinned", unpinned, others: "yes"),
    demand: demand_csv + "depot,20,18\n",
  }

  with_files(files, () => {
    expect run_search() == CommandResult {
      stdout: """
        Worst deviation:  30 kW
        Worst profile:    winter
        Worst stage:      first (sheds 130 kW, target 100 kW)
        Changes:          1

        FEEDER  FROM    TO
        depot   (none)  second

        FEEDER    STAGE
        hospital  (protected)
        mill      first
        school    first
        farm      second
        estate    second
        depot     second

        """,
    }
  })
}

test "it answers at once if the pins leave only one plan" with scenarios {
  feeders = with_column(feeders_csv, "pinned", [("hospital", "")], others: "yes")
  with_files(Files { feeders }, () => {
    start = Clock.monotonic()
    expect run_search(time_limit: "60s") == CommandResult { stdout: town_unchanged }
    expect run_search("--max-changes 3", time_limit: "60s")
      == CommandResult { stdout: town_unchanged_under_cap_3 }

    expect Clock.monotonic() - start < 1s
  })
}

test "a pin that isn't yes, no or blank is refused" with scenarios {
  feeders = with_column(feeders_csv, "pinned", [("school", "first")])
  with_files(Files { feeders }, () => {
    expect run_search()
      == refusal(`feeders.csv:4: column "pinned" should be yes, no or blank, not "first"`)
  })
}

test "a pin that blocks a repair is refused, with or without a cap" with scenarios {
  with_town(() => {
    for options in ["", "--max-changes 5"] {
      write_file("feeders.csv", "feeder,stage,protected,pinned\nhospital,first,yes,yes\n")
      expect run_search(options) == refusal(
        `feeders.csv:2: feeder "hospital" can't be pinned, since it's protected and has to leave stage "first"`
      )

      write_file("feeders.csv", "feeder,stage,protected,pinned\nhospital,,yes,\nmill,,no,yes\n")
      expect run_search(options) == refusal(
        `feeders.csv:3: feeder "mill" can't be pinned, since it isn't protected and has to be given a stage`
      )
    }
  })
}

test "a heading that's nearly pinned is refused, even beside a proper one" with scenarios {
  with_town(() => {
    advice = `should be headed "pinned", in small letters and with nothing else`
    write_file("feeders.csv", with_column(feeders_csv, "Pinned", [("mill", "yes")]))
    expect run_search() == refusal("feeders.csv: column \"Pinned\" {advice}")

    proper = with_column(feeders_csv, "pinned", [("mill", "no")])
    write_file("feeders.csv", with_column(proper, "pinned\u{a0}", [("mill", "yes")]))
    expect run_search() == refusal("feeders.csv: column \"pinned\u{a0}\" {advice}")
  })
}

test "the help describes the pinned column" with scenarios {
  with_town(() => {
    expect run_command("--help").stdout.contains("pinned (yes to leave the feeder as it is")
  })
}
