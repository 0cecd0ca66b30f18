// The plan that the command finds and prints, with no caps or pins.
import server/scenarios { CommandResult }
import ../main { Files, run_search, with_files, with_town }

test "it prints the town's plan" with scenarios {
  with_town(() => {
    expect run_search() == CommandResult {
      stdout: """
        Worst deviation:  5 kW
        Worst profile:    winter
        Worst stage:      first (sheds 105 kW, target 100 kW)
        Changes:          2

        FEEDER  FROM    TO
        mill    first   second
        farm    second  first

        FEEDER    STAGE
        hospital  (protected)
        mill      second
        school    first
        farm      first
        estate    second

        """,
    }
  })
}

test "with no time to search, it scores the current plan" with scenarios {
  with_town(() => {
    expect run_search(time_limit: "0s").stdout.starts_with("""
      Worst deviation:  30 kW
      Worst profile:    winter
      Worst stage:      first (sheds 130 kW, target 100 kW)
      Changes:          0
      """)
  })
}

test "of equally bad outcomes, it names the first stage's first, in the files' order"
    with scenarios {
  files = Files {
    stages: "stage,target_kw\nwest,50\neast,50\n",
    feeders: "feeder,stage,protected\nmill,east,no\nfarm,west,no\n",
    demand: "feeder,winter,autumn,summer\nmill,70,30,50\nfarm,55,30,70\n",
  }

  with_files(files, () => {
    expect run_search(time_limit: "0s") == CommandResult {
      stdout: """
        Worst deviation:  20 kW
        Worst profile:    autumn
        Worst stage:      west (sheds 30 kW, target 50 kW)
        Changes:          0

        No feeder changes stage.

        FEEDER  STAGE
        mill    east
        farm    west

        """,
    }
  })
}

test "with one stage it answers at once, and the largest demands add up exactly" with scenarios {
  files = Files {
    stages: """
      stage,target_kw
      only,2147483647

      """,
    feeders: """
      feeder,stage,protected
      a,only,no
      b,only,no
      c,,no

      """,
    demand: """
      feeder,peak,export
      a,2147483647,-2147483648
      b,2147483647,-2147483648
      c,2147483647,-2147483648

      """,
  }

  with_files(files, () => {
    start = Clock.monotonic()
    expect run_search(time_limit: "1h") == CommandResult {
      stdout: """
        Worst deviation:  8589934591 kW
        Worst profile:    export
        Worst stage:      only (sheds -6442450944 kW, target 2147483647 kW)
        Changes:          1

        FEEDER  FROM    TO
        c       (none)  only

        FEEDER  STAGE
        a       only
        b       only
        c       only

        """,
    }

    expect Clock.monotonic() - start < 1s
  })
}

// The best plan takes the one feeder out of the stage "spare".
pub fn village() -> Files {
  Files {
    stages: """
      stage,target_kw
      first,100
      second,100
      spare,0

      """,
    feeders: """
      feeder,stage,protected
      mill,first,no
      school,first,no
      farm,second,no
      estate,spare,no

      """,
    demand: """
      feeder,summer,winter
      mill,60,64
      school,41,39
      farm,70,72
      estate,28,31

      """,
  }
}

test "a stage may end up with no feeders" with scenarios {
  with_files(village(), () => {
    expect run_search() == CommandResult {
      stdout: """
        Worst deviation:  3 kW
        Worst profile:    winter
        Worst stage:      first (sheds 103 kW, target 100 kW)
        Changes:          1

        FEEDER  FROM   TO
        estate  spare  second

        FEEDER  STAGE
        mill    first
        school  first
        farm    second
        estate  second

        """,
    }
  })
}

test "no stage both loses a feeder and gains an identical one, unless it's protected"
    with scenarios {
  files = Files {
    stages: "stage,target_kw\nfirst,100\nsecond,150\nthird,270\n",
    feeders: """
      feeder,stage,protected
      clinic,third,yes
      north,first,no
      mill,first,no
      south,second,no
      farm,second,no
      quarry,third,no
      newtown,,no
      """,
    demand: """
      feeder,summer,winter
      clinic,40,50
      north,40,50
      mill,97,103
      south,40,50
      farm,108,102
      quarry,186,174
      newtown,40,50
      """,
  }

  with_files(files, () => {
    expect run_search() == CommandResult {
      stdout: """
        Worst deviation:  4 kW
        Worst profile:    summer
        Worst stage:      third (sheds 266 kW, target 270 kW)
        Changes:          3

        FEEDER   FROM    TO
        clinic   third   (protected)
        north    first   third
        newtown  (none)  third

        FEEDER   STAGE
        clinic   (protected)
        north    third
        mill     first
        south    second
        farm     second
        quarry   third
        newtown  third

        """,
    }
  })
}
