// Reads a study from the text of the planner's three CSV files.
import ./csv_table { Table }
import ./study { Feeder, Kilowatts, Stage, Study, protected_label, unassigned_label }

pub fn read_study(stages_csv: Str, feeders_csv: Str, demand_csv: Str) -> Study {
  stages = read_stages(stages_csv)
  var feeders = read_feeders(feeders_csv, stages)
  profiles = read_demand(demand_csv, edit feeders)
  Study { profiles, stages, feeders }
}

fn read_stages(text: Str) -> List<Stage> {
  var table = Table.open(:stages, text), stages = List<Stage>()
  while table.next_row() {
    name = table.unique_name("stage")
    if why_not_a_stage(name) is some(reason) {
      fail table.row_mistake("a stage can't be called \"{name}\", since {reason}")
    }

    target = read_kilowatts(table, table.column("target_kw"))
    if target < 0 { fail table.row_mistake("a target can't be negative") }
    stages.push(Stage { name, target })
  }

  if stages.is_empty() { fail table.file_mistake("it has no stages") }
  stages
}

fn why_not_a_stage(name: Str) -> Str? {
  word = name.lower_ascii()
  if word == "total" { return "that looks like a row of totals" }
  if word == protected_label or word == unassigned_label {
    return "the report shows that for a feeder in no stage"
  }

  none
}

// The feeders that this returns have no demand yet.
fn read_feeders(text: Str, stages: [Stage]) -> List<Feeder> {
  stage_positions = positions_of(stages.map(stage => stage.name))
  var table = Table.open(:feeders, text), feeders = List<Feeder>()
  refuse_near_heading(table, "pinned")
  pinned_column = table.find_column("pinned")
  while table.next_row() {
    name = table.unique_name("feeder")
    stage = table.cell(table.column("stage"))
    current_stage = stage_positions.get(stage)
    if current_stage is none and stage != "" {
      fail table.row_mistake("stage \"{stage}\" isn't in the stages file")
    }

    is_protected = read_protected(table, table.column("protected"))
    is_pinned = pinned_column is some(column) and read_pinned(table, column)
    feeder = Feeder { name, is_protected, is_pinned, current_stage, demand: [] }
    if pin_conflict(feeder, stage) is some(reason) {
      fail table.row_mistake("feeder \"{name}\" can't be pinned, since {reason}")
    }

    feeders.push(feeder)
  }

  if feeders.is_empty() { fail table.file_mistake("it has no feeders") }
  feeders
}

// Other columns are ignored, so an optional one whose heading is nearly right would be lost without
// a word.
fn refuse_near_heading(table: Table, name: Str) {
  heading = table.find_near_heading(name) else return
  fail table.file_mistake(
    "column \"{heading}\" should be headed \"{name}\", in small letters and with nothing else"
  )
}

// A blank is refused, since taking it for "no" could shed a hospital.
fn read_protected(table: Table, column: Size) -> Bool {
  yes_or_no(table.cell(column)) else fail table.cell_mistake(column, "yes or no")
}

fn read_pinned(table: Table, column: Size) -> Bool {
  word = table.cell(column)
  if word == "" { return false }
  yes_or_no(word) else fail table.cell_mistake(column, "yes, no or blank")
}

fn yes_or_no(word: Str) -> Bool? {
  match word.lower_ascii() {
    "yes" => true
    "no" => false
    else => none
  }
}

// No plan could both leave a feeder alone and repair it. If this one needs both, returns why.
fn pin_conflict(feeder: Feeder, stage_name: Str) -> Text? {
  if not (feeder.is_pinned and feeder.needs_repair()) { return none }
  if feeder.is_protected {
    return "it's protected and has to leave stage \"{stage_name}\""
  }

  "it isn't protected and has to be given a stage"
}

// Fills in each feeder's demand, and returns the names of the profiles.
fn read_demand(text: Str, edit feeders: [Feeder]) -> List<Text> {
  feeder_positions = positions_of(feeders.map(feeder => feeder.name))
  var table = Table.open(:demand, text)
  profiles = table.headings().filter(name => name != "feeder")
  if profiles.is_empty() { fail table.file_mistake("there are no columns for profiles") }
  if profiles.has("") { fail table.file_mistake("a profile's column has no name") }

  name_column = table.column("feeder")
  while table.next_row() {
    name = table.unique_name("feeder")
    at = feeder_positions.get(name)
      else fail table.row_mistake("feeder \"{name}\" isn't in the feeders file")
    for column in 0..table.headings().size {
      if column != name_column { feeders[at].demand.push(read_kilowatts(table, column)) }
    }
  }

  if feeders.first_where(feeder => feeder.demand.is_empty()) is some(feeder) {
    fail table.file_mistake("feeder \"{feeder.name}\" has no row")
  }

  profiles
}

fn positions_of(names: [Text]) -> Map<Text, Size> {
  var positions = Map<Text, Size>()
  for at, name in names { positions[name] = at }
  positions
}

fn read_kilowatts(table: Table, column: Size) -> Kilowatts {
  number =
    table.cell(column).to_int() else fail table.cell_mistake(column, "a whole number of kilowatts")
  Kilowatts.of(number)
    else fail table.cell_mistake(column, "from -2147483648 to 2147483647 kilowatts")
}
