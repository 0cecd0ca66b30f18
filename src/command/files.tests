// How the command reads the three files, and what it says of a mistake in one. input.tests has many
// more cases, without the command.
import server/scenarios { CommandResult, run_command, write_file }
import ../main { Files, refusal, run_search, with_files, with_town }
import ../samples { feeders_csv, stages_csv, with_column }
import ./plans { village }

// Returns the text with a byte-order mark, and with CR LF between its lines.
fn saved_by_spreadsheet(text: Str) -> Text { "\u{feff}" + text.replace("\n", "\r\n") }

test "it reads a spreadsheet's files, with rows and columns in any order" with scenarios {
  files = Files {
    stages: saved_by_spreadsheet("""
      note,target_kw,stage
      "fast, first",60, north
      ,90,south
      """),
    feeders: saved_by_spreadsheet("""
      protected,stage,feeder,owner
      No,north,"Elm, east",city
      YES,,clinic,
      no,north,Oak,
      no,south,solar,
      no,south, works ,
      """),
    demand: saved_by_spreadsheet("""
      noon,feeder,night
      72,works,66
      -15,solar,0
      35,Oak,20
      200,clinic,180
      58,"Elm, east",63
      """),
  }

  with_files(files, () => {
    expect run_search() == CommandResult {
      stdout: """
        Worst deviation:  4 kW
        Worst profile:    night
        Worst stage:      south (sheds 86 kW, target 90 kW)
        Changes:          1

        FEEDER  FROM   TO
        Oak     north  south

        FEEDER     STAGE
        Elm, east  north
        clinic     (protected)
        Oak        south
        solar      south
        works      south

        """,
    }
  })
}

test "a mistake is reported with its file and line" with scenarios {
  with_town(() => {
    write_file("demand.csv", "feeder,noon\nmill,1\n")
    expect run_search() == refusal(`demand.csv: feeder "hospital" has no row`)

    write_file("feeders.csv", "feeder,stage,protected\n,first,no\n")
    expect run_search() == refusal("feeders.csv:2: a feeder has no name")

    write_file("stages.csv", "")
    expect run_search() == refusal("stages.csv: it has no stages")

    expect run_command("--stages x --feeders y --demand z") == refusal("x: no such file or folder")
  })
}

test "a fraction of a kilowatt is refused, and not rounded" with scenarios {
  demand = village().demand.replace("farm,70,72", "farm,70,72.5")
  with_files(Files { ..village(), demand }, () => {
    expect run_search()
      == refusal(`demand.csv:4: column "winter" should be a whole number of kilowatts, not "72.5"`)
  })
}

test "a blank for protected is refused, and not taken for no" with scenarios {
  feeders = village().feeders.replace("school,first,no", "school,first,")
  with_files(Files { ..village(), feeders }, () => {
    expect run_search() == refusal(`feeders.csv:3: column "protected" should be yes or no, not ""`)
  })
}

test "a feeder with no row of demand is refused" with scenarios {
  demand = village().demand.replace("estate,28,31\n", "")
  with_files(Files { ..village(), demand }, () => {
    expect run_search() == refusal(`demand.csv: feeder "estate" has no row`)
  })
}

test "a row of totals isn't taken for a stage" with scenarios {
  files = Files {
    stages: "stage,target_kw\nfirst,20\nsecond,10\nTotal,30\n",
    feeders: "feeder,stage,protected\nmill,first,no\nschool,first,no\nfarm,second,no\n",
    demand: "feeder,winter\nmill,10\nschool,10\nfarm,10\n",
  }

  with_files(files, () => {
    expect run_search() == refusal(
      `stages.csv:4: a stage can't be called "Total", since that looks like a row of totals`
    )
  })
}

test "a stage can't have the report's name for the protected feeders" with scenarios {
  files = Files {
    stages: stages_csv.replace("second", "(Protected)"),
    feeders: feeders_csv.replace("second", "(Protected)"),
  }

  with_files(files, () => {
    expect run_search() == refusal(
      `stages.csv:3: a stage can't be called "(Protected)", since the report shows that for a feeder in no stage`
    )
  })
}

test "other names are still stages, and other headings are still ignored" with scenarios {
  var feeders = feeders_csv.replace("first", "Total east").replace("second", "Sum")
  feeders = with_column(feeders, " pinned ", [("school", "yes")])
  feeders = with_column(feeders, "pinned_by", [("school", "contract")])
  feeders = with_column(feeders, "pin", [("mill", "yes")])
  with_files(Files { stages: "stage,target_kw\nTotal east,100\nSum,200\n", feeders }, () => {
    expect run_search() == CommandResult {
      stdout: """
        Worst deviation:  5 kW
        Worst profile:    winter
        Worst stage:      Total east (sheds 105 kW, target 100 kW)
        Changes:          2

        FEEDER  FROM        TO
        mill    Total east  Sum
        farm    Sum         Total east

        FEEDER    STAGE
        hospital  (protected)
        mill      Sum
        school    Total east
        farm      Total east
        estate    Sum

        """,
    }
  })
}
