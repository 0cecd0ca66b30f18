// Writes a plan out for the planner to read.
import unicode
import ./plan { Plan }
import ./study { Study }

pub fn describe(plan: Plan) -> Text { [summary(plan), changes(plan), assignment(plan)].join("\n") }

fn summary(plan: Plan) -> Text {
  worst = plan.worst
  stage = plan.study.stages[worst.stage]
  unicode.format_table(
    [
      ["Worst deviation:", "{worst.deviation} kW"],
      ["Worst profile:", plan.study.profiles[worst.profile]],
      ["Worst stage:", "{stage.name} (sheds {worst.shed} kW, target {stage.target} kW)"],
      ["Changes:", "{plan.changed_feeders.size}"],
    ],
    [],
  )
}

fn changes(plan: Plan) -> Text {
  if plan.changed_feeders.is_empty() { return "No feeder changes stage.\n" }

  var rows: List<List<Text>> = [["FEEDER", "FROM", "TO"]]
  for at in plan.changed_feeders {
    feeder = plan.study.feeders[at]
    from = stage_name(plan.study.value, feeder.current_stage, "(none)")
    rows.push([feeder.name, from, new_stage_name(plan, at)])
  }

  unicode.format_table(rows, [])
}

fn assignment(plan: Plan) -> Text {
  var rows: List<List<Text>> = [["FEEDER", "STAGE"]]
  for at, feeder in plan.study.feeders { rows.push([feeder.name, new_stage_name(plan, at)]) }
  unicode.format_table(rows, [])
}

// In a plan, only protected feeders have no stage.
fn new_stage_name(plan: Plan, feeder: Int) -> Str {
  stage_name(plan.study.value, plan.assignment[feeder], "(protected)")
}

fn stage_name(study: Study, stage: Size?, if_none: Str) -> Str {
  if stage is some(at) { study.stages[at].name } else { if_none }
}
