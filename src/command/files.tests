// How the command reads the three files, and what it says of a mistake in one. input.tests has many
// more cases, without the command.
import server/scenarios { CommandResult, run_command, write_file }
import ../main { Files, refusal, run_search, with_files, with_town }
import ../samples { feeders_csv, stages_csv, with_column }

test "a mistake is reported with its file and line" with scenarios {
  with_town(() => {
    write_file("demand.csv", "feeder,noon\nmill,1\n")
    expect run_search() == refusal(`demand.csv: feeder "hospital" has no row`)

    write_file("feeders.csv", "feeder,stage,protected\n,first,no\n")
    expect run_search() == refusal("feeders.csv:2: a feeder has no name")

    write_file("stages.csv", "")
    expect run_search() == refusal("stages.csv: it has no stages")

    expect run_command("--stages x --feeders y --demand z") == refusal("x: no such file or folder")
  })
}

test "a row of totals isn't taken for a stage" with scenarios {
  files = Files {
    stages: "stage,target_kw\nfirst,20\nsecond,10\nTotal,30\n",
    feeders: "feeder,stage,protected\nmill,first,no\nschool,first,no\nfarm,second,no\n",
    demand: "feeder,winter\nmill,10\nschool,10\nfarm,10\n",
  }

  with_files(files, () => {
    expect run_search() == refusal(
      `stages.csv:4: a stage can't be called "Total", since that looks like a row of totals`
    )
  })
}

test "a stage can't have the report's name for the protected feeders" with scenarios {
  files = Files {
    stages: stages_csv.replace("second", "(Protected)"),
    feeders: feeders_csv.replace("second", "(Protected)"),
  }

  with_files(files, () => {
    expect run_search() == refusal(
      `stages.csv:3: a stage can't be called "(Protected)", since the report shows that for a feeder in no stage`
    )
  })
}

test "other names are still stages, and other headings are still ignored" with scenarios {
  var feeders = feeders_csv.replace("first", "Total east").replace("second", "Sum")
  feeders = with_column(feeders, " pinned ", [("school", "yes")])
  feeders = with_column(feeders, "pinned_by", [("school", "contract")])
  feeders = with_column(feeders, "pin", [("mill", "yes")])
  with_files(Files { stages: "stage,target_kw\nTotal east,100\nSum,200\n", feeders }, () => {
    expect run_search() == CommandResult {
      stdout: """
        Worst deviation:  5 kW
        Worst profile:    winter
        Worst stage:      Total east (sheds 105 kW, target 100 kW)
        Changes:          2

        FEEDER  FROM        TO
        mill    Total east  Sum
        farm    Sum         Total east

        FEEDER    STAGE
        hospital  (protected)
        mill      Sum
        school    Total east
        farm      Total east
        estate    Sum

        """,
    }
  })
}
