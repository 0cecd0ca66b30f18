// The plan that the command finds and prints, with no caps or pins.
import server/scenarios { CommandResult }
import ../main { Files, run_search, with_files, with_town }

test "it prints the town's plan" with scenarios {
  with_town(() => {
    expect run_search() == CommandResult {
      stdout: """
        Worst deviation:  5 kW
        Worst profile:    winter
        Worst stage:      first (sheds 105 kW, target 100 kW)
        Changes:          2

        FEEDER  FROM    TO
        mill    first   second
        farm    second  first

        FEEDER    STAGE
        hospital  (protected)
        mill      second
        school    first
        farm      first
        estate    second

        """,
    }
  })
}

test "with no time to search, it scores the current plan" with scenarios {
  with_town(() => {
    expect run_search(time_limit: "0s").stdout.starts_with("""
      Worst deviation:  30 kW
      Worst profile:    winter
      Worst stage:      first (sheds 130 kW, target 100 kW)
      Changes:          0
      """)
  })
}

test "no stage both loses a feeder and gains an identical one, unless it's protected"
    with scenarios {
  files = Files {
    stages: "stage,target_kw\nfirst,100\nsecond,150\nthird,270\n",
    feeders: """
      feeder,stage,protected
      clinic,third,yes
      north,first,no
      mill,first,no
      south,second,no
      farm,second,no
      quarry,third,no
      newtown,,no
      """,
    demand: """
      feeder,summer,winter
      clinic,40,50
      north,40,50
      mill,97,103
      south,40,50
      farm,108,102
      quarry,186,174
      newtown,40,50
      """,
  }

  with_files(files, () => {
    expect run_search() == CommandResult {
      stdout: """
        Worst deviation:  4 kW
        Worst profile:    summer
        Worst stage:      third (sheds 266 kW, target 270 kW)
        Changes:          3

        FEEDER   FROM    TO
        clinic   third   (protected)
        north    first   third
        newtown  (none)  third

        FEEDER   STAGE
        clinic   (protected)
        north    third
        mill     first
        south    second
        farm     second
        quarry   third
        newtown  third

        """,
    }
  })
}
