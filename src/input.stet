// Reads a study from the text of the planner's three CSV files.
import csv
import unicode
import ./study { Feeder, Kilowatts, Stage, Study, protected_label, unassigned_label }

pub type Source = stages | feeders | demand

// A mistake in one of the files. It has no line if it's about the file as a whole.
pub data Mistake { source: Source, line: Size?, message: Text }

pub fn read_study(stages_csv: Str, feeders_csv: Str, demand_csv: Str) -> Study {
  stages = read_stages(stages_csv)
  var feeders = read_feeders(feeders_csv, stages)
  profiles = read_demand(demand_csv, edit feeders)
  Study { profiles, stages, feeders }
}

fn read_stages(text: Str) -> List<Stage> {
  var table = Table.open(:stages, text), stages = List<Stage>()
  while table.next_row() {
    name = table.unique_name("stage")
    if why_not_a_stage(name) is some(reason) {
      fail table.mistake("a stage can't be called \"{name}\", since {reason}")
    }

    target = table.kilowatts(table.column("target_kw"))
    if target < 0 { fail table.mistake("a target can't be negative") }
    stages.push(Stage { name, target })
  }

  if stages.is_empty() {
    fail Mistake { source: :stages, line: none, message: "it has no stages" }
  }

  stages
}

fn why_not_a_stage(name: Str) -> Str? {
  word = name.lower_ascii()
  if word == "total" { return "that looks like a row of totals" }
  if word == protected_label or word == unassigned_label {
    return "the report shows that for a feeder in no stage"
  }

  none
}

// The feeders that this returns have no demand yet.
fn read_feeders(text: Str, stages: [Stage]) -> List<Feeder> {
  stage_positions = positions_of(stages.map(stage => stage.name))
  var table = Table.open(:feeders, text), feeders = List<Feeder>()
  pinned_column = table.optional_column("pinned")
  while table.next_row() {
    name = table.unique_name("feeder")
    stage = table.cell(table.column("stage"))
    current_stage = stage_positions.get(stage)
    if current_stage is none and stage != "" {
      fail table.mistake("stage \"{stage}\" isn't in the stages file")
    }

    is_protected = table.yes_or_no(table.column("protected"))
    is_pinned = pinned_column is some(column) and table.yes_no_or_blank(column)
    feeder = Feeder { name, is_protected, is_pinned, current_stage, demand: [] }

    // No plan could both leave this feeder alone and repair it.
    if is_pinned and feeder.needs_repair() {
      conflict = if is_protected {
        "it's protected and has to leave stage \"{stage}\""
      } else {
        "it isn't protected and has to be given a stage"
      }

      fail table.mistake("feeder \"{name}\" can't be pinned, since {conflict}")
    }

    feeders.push(feeder)
  }

  if feeders.is_empty() {
    fail Mistake { source: :feeders, line: none, message: "it has no feeders" }
  }

  feeders
}

// Fills in each feeder's demand, and returns the names of the profiles.
fn read_demand(text: Str, edit feeders: [Feeder]) -> List<Text> {
  feeder_positions = positions_of(feeders.map(feeder => feeder.name))
  var table = Table.open(:demand, text)
  profiles = table.reader.names.filter(name => name != "feeder")
  if profiles.is_empty() {
    fail table.header_mistake("there are no columns for profiles")
  }

  if profiles.has("") { fail table.header_mistake("a profile's column has no name") }

  name_column = table.column("feeder")
  while table.next_row() {
    name = table.unique_name("feeder")
    at = feeder_positions.get(name)
      else fail table.mistake("feeder \"{name}\" isn't in the feeders file")
    for column in 0..table.reader.names.size {
      if column != name_column { feeders[at].demand.push(table.kilowatts(column)) }
    }
  }

  if feeders.first_where(feeder => feeder.demand.is_empty()) is some(feeder) {
    fail Mistake { source: :demand, line: none, message: "feeder \"{feeder.name}\" has no row" }
  }

  profiles
}

fn positions_of(names: [Text]) -> Map<Text, Size> {
  var positions = Map<Text, Size>()
  for at, name in names { positions[name] = at }
  positions
}

// A CSV file with a header, in which each row has a name of its own.
type Table { source: Source, reader: csv.Reader, row_names: Set<Text> = Set() }

fn Table.open(source: Source, text: Str) -> Table {
  var reader = csv.named_reader(text, ',') catch e { fail syntax_mistake(source, e) }
  reader.rename_columns(name => name.trim()) catch e { fail syntax_mistake(source, e) }
  Table { source, reader }
}

fn Table.next_row(edit self) -> Bool {
  @reader.next() catch e { fail syntax_mistake(@source, e) }
}

fn Table.find_column(self, name: Str) -> Size? { @reader.names.find_where(each => each == name) }

fn Table.column(self, name: Str) -> Size {
  @find_column(name) else fail @header_mistake("there's no column called \"{name}\"")
}

// Other columns are ignored, so one whose heading is nearly right would be lost without a word.
fn Table.optional_column(self, name: Str) -> Size? {
  for heading in @reader.names {
    if heading != name and lowercase_letters(heading) == name {
      fail @header_mistake(
        "column \"{heading}\" should be headed \"{name}\", in small letters and with nothing else"
      )
    }
  }

  @find_column(name)
}

fn lowercase_letters(text: Str) -> Text {
  var letters = ""
  for char in text.chars {
    if unicode.is_letter(char) { letters.push_char(unicode.lower_char(char)) }
  }

  letters
}

fn Table.cell(self, column: Size) -> Str { @reader.row[column].trim() }

fn Table.unique_name(edit self, column_name: Str) -> Text {
  name: Text = @cell(@column(column_name))
  if name == "" { fail @mistake("a {column_name} has no name") }
  if not @row_names.add(name) { fail @mistake("{column_name} \"{name}\" is listed twice") }
  name
}

fn Table.kilowatts(self, column: Size) -> Kilowatts {
  number = @cell(column).to_int() else fail @cell_mistake(column, "a whole number of kilowatts")
  Kilowatts.of(number) else fail @cell_mistake(column, "from -2147483648 to 2147483647 kilowatts")
}

// A blank is refused, since taking it for "no" could shed a hospital.
fn Table.yes_or_no(self, column: Size) -> Bool {
  match @cell(column).lower_ascii() {
    "yes" => true
    "no" => false
    else => fail @cell_mistake(column, "yes or no")
  }
}

fn Table.yes_no_or_blank(self, column: Size) -> Bool {
  match @cell(column).lower_ascii() {
    "yes" => true
    "no" | "" => false
    else => fail @cell_mistake(column, "yes, no or blank")
  }
}

fn Table.mistake(self, message: Str) -> Mistake {
  Mistake { source: @source, line: @reader.line, message }
}

fn Table.cell_mistake(self, column: Size, expected: Str) -> Mistake {
  @mistake("column \"{@reader.names[column]}\" should be {expected}, not \"{@cell(column)}\"")
}

fn Table.header_mistake(self, message: Str) -> Mistake {
  Mistake { source: @source, line: none, message }
}

fn syntax_mistake(source: Source, error: csv.ParseError) -> Mistake {
  Mistake { source, line: error.line, message: "{error.kind.message()}" }
}
