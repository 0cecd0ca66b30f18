import ./samples { town }

test "a report lists each kind of change, and then the whole assignment" {
  var feeders = town().feeders
  feeders[1].is_protected = true
  feeders[3].current_stage = none
  plan = Plan(Frozen.of(Study { ..town(), feeders }), [none, none, 0, 1, 0])
  expect describe(plan) == """
    Worst deviation:  148 kW
    Worst profile:    summer
    Worst stage:      second (sheds 52 kW, target 200 kW)
    Changes:          3

    FEEDER  FROM    TO
    mill    first   (protected)
    farm    (none)  second
    estate  second  first

    FEEDER    STAGE
    hospital  (protected)
    mill      (protected)
    school    first
    farm      second
    estate    first

    """
}

test "a report says so if nothing changes" {
  expect describe(Plan(Frozen.of(town()), [none, 0, 0, 1, 1]))
    .contains("Changes:          0\n\nNo feeder changes stage.\n\nFEEDER    STAGE\n")
}

test "a name can't add a line to the report" {
  plan = Plan(Frozen.of(Study { ..town(), profiles: ["summer", "win\nter"] }), [none, 0, 0, 1, 1])
  expect describe(plan).lines()[1] == "Worst profile:    win\u{fffd}ter"
}
