import ./samples { town, town_needing_repairs }

test "a report lists each kind of change, and then the whole assignment" {
  plan = Plan(Frozen.of(town_needing_repairs()), [none, none, 0, 1, 0])
  expect describe(plan) == """
    Worst deviation:  148 kW
    Worst profile:    summer
    Worst stage:      second (sheds 52 kW, target 200 kW)
    Changes:          3

    FEEDER  FROM    TO
    mill    first   (protected)
    farm    (none)  second
    estate  second  first

    FEEDER    STAGE
    hospital  (protected)
    mill      (protected)
    school    first
    farm      second
    estate    first

    """
}

test "a report says so if nothing changes" {
  expect describe(Plan(Frozen.of(town()), [none, 0, 0, 1, 1]))
    .contains("Changes:          0\n\nNo feeder changes stage.\n\nFEEDER    STAGE\n")
}

test "a name can't add a line to the report" {
  plan = Plan(Frozen.of(Study { ..town(), profiles: ["summer", "win\nter"] }), [none, 0, 0, 1, 1])
  expect describe(plan).lines()[1] == "Worst profile:    win\u{fffd}ter"
}

test "a comparison has the current plan, the floor, each cap's plan and all the stages" {
  study = Frozen.of(town())
  var shortlist = Shortlist([0, 1_000_000], Plan(study, [none, 0, 0, 1, 1]))
  shortlist.add(Plan(study, [none, 1, 0, 0, 1]))
  expect compare(shortlist) == """
    Current plan:  30 kW
    Floor:         4 kW

    MAX      CHANGES  DEVIATION
    0        0        30 kW
    1000000  2        5 kW

    Max changes:      0
    Worst deviation:  30 kW
    Worst profile:    winter
    Worst stage:      first (sheds 130 kW, target 100 kW)
    Changes:          0

    No feeder changes stage.

    Max changes:      1000000
    Worst deviation:  5 kW
    Worst profile:    winter
    Worst stage:      first (sheds 105 kW, target 100 kW)
    Changes:          2

    FEEDER  FROM    TO
    mill    first   second
    farm    second  first

    FEEDER    MAX 0        MAX 1000000
    hospital  (protected)  (protected)
    mill      first        second
    school    first        first
    farm      second       first
    estate    second       second

    """
}

test "a current plan that breaks the rules has its repairs counted, and no deviation" {
  plan = Plan(Frozen.of(town_needing_repairs()), [none, none, 0, 1, 0])
  expect compare(Shortlist([3], plan))
    .starts_with("Current plan:  breaks the rules (repairs: 2)\nFloor:         38 kW\n\n")
}
