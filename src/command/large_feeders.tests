// The command on a study in which one large feeder has to be exchanged for two, among twenty small
// ones that could only gain a little.
import server/scenarios { CommandResult }
import ../main { Files, run_search, with_files }

fn works_and_mills() -> Files {
  var feeders = "feeder,stage,protected\nworks,a,no\nmill1,b,no\nmill2,b,no\n"
  var demand = "feeder,winter\nworks,20000\nmill1,9000\nmill2,9000\n"
  for (name, stage) in small_feeders() {
    feeders.add("{name},{stage},no\n")
    demand.add("{name},10\n")
  }

  Files { stages: "stage,target_kw\na,18100\nb,20100\n", feeders, demand }
}

fn small_feeders() -> List<(Text, Str)> {
  ["a", "b"].flat_map(stage => List.filled_by(10, at => ("{stage}{at + 1}", stage)))
}

const works_for_mills = """
  Worst deviation:  0 kW
  Worst profile:    winter
  Worst stage:      a (sheds 18100 kW, target 18100 kW)
  Changes:          3

  FEEDER  FROM  TO
  works   a     b
  mill1   b     a
  mill2   b     a

  """

test "one large feeder is exchanged for two" with scenarios {
  with_files(works_and_mills(), () => {
    small_rows = small_feeders().map(((name, stage)) => "{name.pad_end(8)}{stage}\n").join("")
    expect run_search() == CommandResult {
      stdout: "{works_for_mills}\nFEEDER  STAGE\nworks   b\nmill1   a\nmill2   a\n{small_rows}",
    }
  })
}

test "one large feeder is exchanged for two, under a cap that just allows it" with scenarios {
  with_files(works_and_mills(), () => {
    small_rows =
      small_feeders().map(((name, stage)) => "{name.pad_end(8)}{stage}      {stage}\n").join("")
    expect run_search("--max-changes 0,3") == CommandResult {
      stdout: """
        Current plan:  2000 kW
        Floor:         0 kW

        MAX  CHANGES  DEVIATION
        0    0        2000 kW
        3    3        0 kW

        Max changes:      0
        Worst deviation:  2000 kW
        Worst profile:    winter
        Worst stage:      a (sheds 20100 kW, target 18100 kW)
        Changes:          0

        No feeder changes stage.

        Max changes:      3
        {works_for_mills}
        FEEDER  MAX 0  MAX 3
        works   a      b
        mill1   b      a
        mill2   b      a
        {small_rows}
        """,
    }
  })
}
