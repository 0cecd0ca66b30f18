import random
import ./mistake { Source }
import ./plan { Plan }
import ./report
import ./samples { demand_csv, feeders_csv, small_study, stages_csv, town, town_needing_repairs }

// Returns the mistake that's found once `good` is replaced by `bad` in one of the town's files.
fn mistake_after(source: Source, good: Str, bad: Str) -> Text {
  var files: List<Text> = [stages_csv, feeders_csv, demand_csv]
  files[Int(source)] = files[Int(source)].replace(good, bad)
  _ = read_study(files[0], files[1], files[2]) catch mistake {
    place = if mistake.line is some(line) { "{mistake.source}:{line}" } else { "{mistake.source}" }
    return "{place}: {mistake.message}"
  }

  "no mistake"
}

expect read_study(stages_csv, feeders_csv, demand_csv) == town()

test "rows and columns may be in any order, as a spreadsheet saves them" {
  study = read_study(
    "\u{feff}note, target_kw, stage\r\n\"low, slow\", 5, A\r\n",
    "protected,stage,feeder\r\nYES,A,\"Elm, north\"\r\nNo,,Oak\r\n",
    "noon,feeder,night\r\n-4,Oak,3\r\n\r\n1,\"Elm, north\",2",
  )
  expect study == Study {
    profiles: ["noon", "night"],
    stages: [Stage { name: "A", target: 5 }],
    feeders: [
      Feeder { name: "Elm, north", is_protected: true, current_stage: 0, demand: [1, 2] },
      Feeder { name: "Oak", is_protected: false, current_stage: none, demand: [-4, 3] },
    ],
  }
}

fn csv_file(header: Str, rows: [Text]) -> Text { "{header}\n{rows.join("\n")}\n" }

fn yes_or_no_cell(answer: Bool) -> Str {
  if answer { "yes" } else { "no" }
}

// Every proof begins from the Study, so none would notice a feeder that got another's row.
test "a study reads back from its files, whatever the order of the demand's rows" (seed: u64) {
  var rng = random.new(seed)
  study = small_study(edit rng)
  if study.feeders.is_empty() { return }

  stage_rows = study.stages.map(stage => "{stage.name},{stage.target}")
  feeder_rows = study.feeders.map(feeder => {
    stage = if feeder.current_stage is some(at) { study.stages[at].name[..] } else { "" }
    "{feeder.name},{stage},{yes_or_no_cell(feeder.is_protected)},{yes_or_no_cell(feeder.is_pinned)}"
  })

  var demand_rows =
    study.feeders.map(feeder => "{feeder.name},{feeder.demand.map(kw => "{kw}").join(",")}")
  rng.shuffle(edit demand_rows)

  expect study == read_study(
    csv_file("stage,target_kw", stage_rows),
    csv_file("feeder,stage,protected,pinned", feeder_rows),
    csv_file("feeder,{study.profiles.join(",")}", demand_rows),
  )
}

test mistake_after {
  :stages, "second", "first"             => `stages:3: stage "first" is listed twice`
  :stages, "second", " "                 => "stages:3: a stage has no name"
  :stages, "200", "-1"                   => "stages:3: a target can't be negative"
  :stages, "target_kw", "mw"             => `stages: there's no column called "target_kw"`
  :stages, "first,100\nsecond,200\n", "" => "stages: it has no stages"
  :feeders, "school", "mill"             => `feeders:4: feeder "mill" is listed twice`
  :feeders, "mill,first", "mill,third"   => `feeders:3: stage "third" isn't in the stages file`
  :feeders, "yes", ""                    => `feeders:2: column "protected" should be yes or no, not ""`
  :feeders, "protected", "safe"          => `feeders: there's no column called "protected"`
  :feeders, feeders_csv, ""              => "feeders: it has no feeders"
  :demand, "farm", "mill"                => `demand:5: feeder "mill" is listed twice`
  :demand, "farm", "Farm"                => `demand:5: feeder "Farm" isn't in the feeders file`
  :demand, "farm,52,55\n", ""            => `demand: feeder "farm" has no row`
  :demand, ",summer,winter", ""          => "demand: there are no columns for profiles"
  :demand, "summer", ""                  => "demand: a profile's column has no name"
  :demand, "winter", " summer"           => "demand:1: two columns have the same name"
  :demand, "52,55", "52"                 => "demand:5: a row has a different number of cells than the header"
  :demand, "55", "5.5"                   => `demand:5: column "winter" should be a whole number of kilowatts, not "5.5"`
  :demand, "55", ""                      => `demand:5: column "winter" should be a whole number of kilowatts, not ""`
  :demand, "55", "2147483647"            => "no mistake"
  :demand, "55", "2147483648"            => `demand:5: column "winter" should be from -2147483648 to 2147483647 kilowatts, not "2147483648"`
}

test "two columns with the same heading are refused, even if neither is read" {
  expect mistake_after(:feeders, "protected", "protected,note,note")
    == "feeders:1: two columns have the same name"
  expect mistake_after(:stages, "target_kw", "target_kw,note, note")
    == "stages:1: two columns have the same name"
}

test "a last line needs no newline" {
  expect read_study(stages_csv.trim_end(), feeders_csv.trim_end(), demand_csv.trim_end()) == town()
}

// Says how a study's one feeder is read, given its stage, protected and pinned cells.
fn pin_of(cells: Str) -> Text {
  feeders = "feeder,stage,protected,pinned\nmill,{cells}\n"
  study = read_study(stages_csv, feeders, "feeder,noon\nmill,1\n") catch mistake {
    return mistake.message
  }

  if study.feeders[0].is_pinned { "pinned" } else { "not pinned" }
}

test pin_of {
  "first,no,yes"   => "pinned"
  "first,no, YES " => "pinned"
  "first,no,No"    => "not pinned"
  "first,no,"      => "not pinned"
  "first,no,  "    => "not pinned"
  "first,no,y"     => `column "pinned" should be yes, no or blank, not "y"`
  ",yes,yes"       => "pinned"
  ",yes,maybe"     => `column "pinned" should be yes, no or blank, not "maybe"`
  "first,yes,no"   => "not pinned"
  ",no,"           => "not pinned"
  "first,yes,yes"  => `feeder "mill" can't be pinned, since it's protected and has to leave stage "first"`
  ",no,yes"        => `feeder "mill" can't be pinned, since it isn't protected and has to be given a stage`
}

// Says what becomes of a feeder that's marked "yes" under this heading.
fn pin_under(heading: Str, has_pinned_column: Bool) -> Text {
  (extra_heading, extra_cell) = if has_pinned_column { ("pinned,", "no,") } else { ("", "") }
  feeders = "feeder,stage,protected,{extra_heading}\"{heading}\"\nmill,first,no,{extra_cell}yes\n"
  study = read_study(stages_csv, feeders, "feeder,noon\nmill,1\n") catch mistake {
    is_named = mistake.source == :feeders and mistake.message.contains("\"{heading.trim()}\"")
    return if is_named { "refused" } else { mistake.message }
  }

  if study.feeders[0].is_pinned { "pinned" } else { "ignored" }
}

// What a spreadsheet or a typist may leave in a heading. None of these is a letter.
const strays = [
  " ",
  "\t",
  "\n",
  "?",
  "_",
  "-",
  "(",
  ",",
  "2",
  "\u{a0}",
  "\u{200b}",
  "\u{feff}",
  "\u{2713}",
]

fn in_random_capitals(word: Str, edit rng: random.Rng) -> Text {
  chance = if rng.chance(0.5) { 0.0 } else { rng.float() }
  word.char_list().map(c => if rng.chance(chance) { "{c}".upper_ascii() } else { "{c}" }).join("")
}

// Returns the word in random capitals, with strays before, among and after its letters.
fn garbled(word: Str, edit rng: random.Rng) -> Text {
  var pieces = in_random_capitals(word, edit rng).char_list().map(c => "{c}")
  for _ in 0..rng.below(4) {
    pieces.insert(rng.below(pieces.size + 1), strays[rng.below(strays.size)])
  }

  pieces.join("")
}

test "a heading whose letters spell just pinned is never ignored" (seed: u64) {
  var rng = random.new(seed)
  heading = garbled("pinned", edit rng)
  if heading.trim() == "pinned" {
    expect pin_under(heading, false) == "pinned"
  } else {
    expect pin_under(heading, each(false, true)) == "refused"
  }
}

test "a heading with other letters is ignored" (seed: u64) {
  var rng = random.new(seed)
  word = each("", "pin", "pined", "pinnedby", "unpinned", "pinnedé", "pinned区")
  expect pin_under(garbled(word, edit rng), each(false, true)) == "ignored"
}

// Returns each word that a report has where a stage would be, and that isn't one. It takes them
// from a real report, so that it follows any change to those words.
fn words_for_no_stage() -> List<Text> {
  study = Frozen.of(town_needing_repairs())

  var words = List<Text>()
  for line in report.describe(Plan.starting(study)).lines() {
    cells = line.words().list()
    if not study.feeders.any(feeder => cells.first() == feeder.name) { continue }
    for cell in cells[1..] {
      if not study.stages.any(stage => stage.name == cell) { words.push_unique(cell) }
    }
  }

  words
}

expect words_for_no_stage().size == 2

test "no total or word for no stage is read as a stage, in any row or capitals" (seed: u64) {
  var rng = random.new(seed)
  for word in words_for_no_stage() + ["total"] {
    name = in_random_capitals(word, edit rng)
    at = rng.below(3)
    var rows: List<Text> = ["first,100", "second,200"]
    rows.insert(at, "{" ".repeat(rng.below(2))}{name}{" ".repeat(rng.below(2))},300")
    expect mistake_after(:stages, stages_csv, csv_file("stage,target_kw", rows))
      .starts_with("stages:{at + 2}: a stage can't be called \"{name}\"")
  }
}

test "any other name is a stage" (seed: u64) {
  var rng = random.new(seed)
  name = in_random_capitals(each("sum", "total east", "totals", "none", "protected"), edit rng)
  expect mistake_after(:stages, "first", "{name},300\nfirst") == "no mistake"
}
