// Writes plans out for the planner to read.
import unicode
import ./floor { deviation_floor }
import ./plan { Plan }
import ./shortlist { Shortlist }
import ./study { Study, protected_label, unassigned_label }

pub fn describe(plan: Plan) -> Text {
  [summary(plan, none), changes(plan), assignments([plan], ["STAGE"])].join("\n")
}

// Shows what each cap on changes buys, and then each cap's plan.
pub fn compare(shortlist: Shortlist) -> Text {
  var parts: List<Text> = [baseline(shortlist.plans[0].study), overview(shortlist)]
  for at, plan in shortlist.plans {
    parts.push(summary(plan, shortlist.caps[at]))
    parts.push(changes(plan))
  }

  parts.push(assignments(shortlist.plans, shortlist.caps.map(cap => "MAX {cap}")))
  parts.join("\n")
}

fn baseline(study: Frozen<Study>) -> Text {
  current = study.current_assignment()
  standing = if study.allows(current) {
    "{Plan(study, current).worst.deviation} kW"
  } else {
    "breaks the rules (repairs: {study.repair_count()})"
  }

  unicode.format_table(
    [["Current plan:", standing], ["Floor:", "{deviation_floor(study.value)} kW"]],
    [],
  )
}

fn overview(shortlist: Shortlist) -> Text {
  var rows: List<List<Text>> = [["MAX", "CHANGES", "DEVIATION"]]
  for at, plan in shortlist.plans {
    rows.push(["{shortlist.caps[at]}", "{plan.changed_feeders.size}", "{plan.worst.deviation} kW"])
  }

  unicode.format_table(rows, [])
}

fn summary(plan: Plan, cap: Size?) -> Text {
  worst = plan.worst
  stage = plan.study.stages[worst.stage]
  var rows: List<List<Text>> = [
    ["Worst deviation:", "{worst.deviation} kW"],
    ["Worst profile:", plan.study.profiles[worst.profile]],
    ["Worst stage:", "{stage.name} (sheds {worst.shed} kW, target {stage.target} kW)"],
    ["Changes:", "{plan.changed_feeders.size}"],
  ]
  if cap is some(max_changes) { rows.insert(0, ["Max changes:", "{max_changes}"]) }
  unicode.format_table(rows, [])
}

fn changes(plan: Plan) -> Text {
  if plan.changed_feeders.is_empty() { return "No feeder changes stage.\n" }

  var rows: List<List<Text>> = [["FEEDER", "FROM", "TO"]]
  for at in plan.changed_feeders {
    feeder = plan.study.feeders[at]
    from = stage_name(plan.study.value, feeder.current_stage, unassigned_label)
    rows.push([feeder.name, from, new_stage_name(plan, at)])
  }

  unicode.format_table(rows, [])
}

// Lists every feeder, with a column of stages for each plan.
fn assignments(plans: [Plan], headings: List<Text>) -> Text {
  var rows: List<List<Text>> = [["FEEDER"] + headings]
  for at, feeder in plans[0].study.feeders {
    var row: List<Text> = [feeder.name]
    for plan in plans { row.push(new_stage_name(plan, at)) }
    rows.push(row)
  }

  unicode.format_table(rows, [])
}

// In a plan, only protected feeders have no stage.
fn new_stage_name(plan: Plan, feeder: Int) -> Str {
  stage_name(plan.study.value, plan.assignment[feeder], protected_label)
}

fn stage_name(study: Study, stage: Size?, if_none: Str) -> Str {
  if stage is some(at) { study.stages[at].name } else { if_none }
}
