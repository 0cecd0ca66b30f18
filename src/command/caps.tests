// The command with --max-changes.
import server/scenarios { CommandResult }
import ../main { Files, refusal, run_search, with_files, with_town }
import ../samples { demand_csv, feeders_csv }
import ./plans { village }

test "it compares the town's plans for several caps, in rising order" with scenarios {
  with_town(() => {
    expect run_search("--max-changes 2,0,1") == CommandResult {
      stdout: """
        Current plan:  30 kW
        Floor:         4 kW

        MAX  CHANGES  DEVIATION
        0    0        30 kW
        1    0        30 kW
        2    2        5 kW

        Max changes:      0
        Worst deviation:  30 kW
        Worst profile:    winter
        Worst stage:      first (sheds 130 kW, target 100 kW)
        Changes:          0

        No feeder changes stage.

        Max changes:      1
        Worst deviation:  30 kW
        Worst profile:    winter
        Worst stage:      first (sheds 130 kW, target 100 kW)
        Changes:          0

        No feeder changes stage.

        Max changes:      2
        Worst deviation:  5 kW
        Worst profile:    winter
        Worst stage:      first (sheds 105 kW, target 100 kW)
        Changes:          2

        FEEDER  FROM    TO
        mill    first   second
        farm    second  first

        FEEDER    MAX 0        MAX 1        MAX 2
        hospital  (protected)  (protected)  (protected)
        mill      first        first        second
        school    first        first        first
        farm      second       second       first
        estate    second       second       second

        """,
    }
  })
}

test "one task finds each cap's plan, though none builds on the one before" with scenarios {
  files = Files {
    stages: """
      stage,target_kw
      first,100
      second,150
      third,200
      """,
    feeders: """
      feeder,stage,protected
      mill,first,no
      school,third,no
      farm,third,no
      estate,third,no
      dock,second,no
      quarry,third,no
      """,
    demand: """
      feeder,summer,winter
      mill,74,64
      school,44,54
      farm,57,46
      estate,72,74
      dock,65,74
      quarry,114,116
      """,
  }

  with_files(files, () => {
    expect run_search("--max-changes 1,2,50 --tasks 1") == CommandResult {
      stdout: """
        Current plan:  90 kW
        Floor:         8 kW

        MAX  CHANGES  DEVIATION
        1    1        36 kW
        2    2        27 kW
        50   3        14 kW

        Max changes:      1
        Worst deviation:  36 kW
        Worst profile:    winter
        Worst stage:      first (sheds 64 kW, target 100 kW)
        Changes:          1

        FEEDER  FROM   TO
        estate  third  second

        Max changes:      2
        Worst deviation:  27 kW
        Worst profile:    summer
        Worst stage:      third (sheds 173 kW, target 200 kW)
        Changes:          2

        FEEDER  FROM   TO
        mill    first  second
        quarry  third  first

        Max changes:      50
        Worst deviation:  14 kW
        Worst profile:    summer
        Worst stage:      third (sheds 186 kW, target 200 kW)
        Changes:          3

        FEEDER  FROM   TO
        mill    first  second
        school  third  first
        farm    third  first

        FEEDER  MAX 1   MAX 2   MAX 50
        mill    first   second  second
        school  third   third   first
        farm    third   third   first
        estate  second  third   third
        dock    second  second  second
        quarry  third   first   third

        """,
    }
  })
}

test "repairs count as changes, and a cap that's too low for them is refused" with scenarios {
  // The hospital has to leave its stage, and the depot has to get one.
  files = Files {
    feeders: feeders_csv.replace("hospital,,", "hospital,first,") + "depot,,no\n",
    demand: demand_csv.replace("estate,128,122", "estate,108,102") + "depot,20,21\n",
  }

  with_files(files, () => {
    expect run_search("--max-changes 5,1") == refusal("--max-changes must be at least 2")
    expect run_search("--max-changes 2,4") == CommandResult {
      stdout: """
        Current plan:  breaks the rules (repairs: 2)
        Floor:         4 kW

        MAX  CHANGES  DEVIATION
        2    2        30 kW
        4    4        5 kW

        Max changes:      2
        Worst deviation:  30 kW
        Worst profile:    winter
        Worst stage:      first (sheds 130 kW, target 100 kW)
        Changes:          2

        FEEDER    FROM    TO
        hospital  first   (protected)
        depot     (none)  second

        Max changes:      4
        Worst deviation:  5 kW
        Worst profile:    winter
        Worst stage:      first (sheds 105 kW, target 100 kW)
        Changes:          4

        FEEDER    FROM    TO
        hospital  first   (protected)
        mill      first   second
        farm      second  first
        depot     (none)  second

        FEEDER    MAX 2        MAX 4
        hospital  (protected)  (protected)
        mill      first        second
        school    first        first
        farm      second       first
        estate    second       second
        depot     second       second

        """,
    }
  })
}

pub const town_unchanged_under_cap_3 = """
  Current plan:  30 kW
  Floor:         4 kW

  MAX  CHANGES  DEVIATION
  3    0        30 kW

  Max changes:      3
  Worst deviation:  30 kW
  Worst profile:    winter
  Worst stage:      first (sheds 130 kW, target 100 kW)
  Changes:          0

  No feeder changes stage.

  FEEDER    MAX 3
  hospital  (protected)
  mill      first
  school    first
  farm      second
  estate    second

  """

test "with no time to search, a cap gets the current plan" with scenarios {
  with_town(() => {
    expect run_search("--max-changes 3", time_limit: "0s")
      == CommandResult { stdout: town_unchanged_under_cap_3 }
  })
}

test "it answers at once if the cap allows only one plan" with scenarios {
  files = Files {
    stages: """
      stage,target_kw
      first,40
      second,40
      third,0
      """,
    feeders: """
      feeder,stage,protected
      clinic,second,yes
      solar,first,no
      mill,first,no
      farm,second,no
      """,
    demand: """
      feeder,noon,night
      clinic,9,9
      solar,-50,0
      mill,60,35
      farm,30,44
      """,
  }

  with_files(files, () => {
    start = Clock.monotonic()
    expect run_search("--max-changes 1", time_limit: "1h") == CommandResult {
      stdout: """
        Current plan:  breaks the rules (repairs: 1)
        Floor:         14 kW

        MAX  CHANGES  DEVIATION
        1    1        30 kW

        Max changes:      1
        Worst deviation:  30 kW
        Worst profile:    noon
        Worst stage:      first (sheds 10 kW, target 40 kW)
        Changes:          1

        FEEDER  FROM    TO
        clinic  second  (protected)

        FEEDER  MAX 1
        clinic  (protected)
        solar   first
        mill    first
        farm    second

        """,
    }

    expect Clock.monotonic() - start < 1s
  })
}

test "it refuses caps that are repeated, missing or out of range" with scenarios {
  with_town(() => {
    for caps in ["2,5,2", "2,,5", "-1", "1000001"] {
      expect run_search("--max-changes {caps}") == refusal(
        "--max-changes must be 1 to 20 different whole numbers from 0 to 1000000, separated by commas (see --help)"
      )
    }
  })
}

test "a comma always separates caps, and the last --max-changes counts" with scenarios {
  with_town(() => {
    expected = run_search("--max-changes 0,1")
    expect expected.exit_code == 0
    expect run_search("--max-changes 1,000") == expected
    expect run_search("--max-changes 2 --max-changes 0,1") == expected
  })
}

test "a report has only the caps of the last --max-changes, and 1,000 is two" with scenarios {
  with_files(village(), () => {
    expect run_search("--max-changes 9 --max-changes 1,000") == CommandResult {
      stdout: """
        Current plan:  31 kW
        Floor:         2 kW

        MAX  CHANGES  DEVIATION
        0    0        31 kW
        1    1        3 kW

        Max changes:      0
        Worst deviation:  31 kW
        Worst profile:    winter
        Worst stage:      spare (sheds 31 kW, target 0 kW)
        Changes:          0

        No feeder changes stage.

        Max changes:      1
        Worst deviation:  3 kW
        Worst profile:    winter
        Worst stage:      first (sheds 103 kW, target 100 kW)
        Changes:          1

        FEEDER  FROM   TO
        estate  spare  second

        FEEDER  MAX 0   MAX 1
        mill    first   first
        school  first   first
        farm    second  second
        estate  spare   second

        """,
    }
  })
}
