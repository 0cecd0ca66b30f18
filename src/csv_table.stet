// Reads a CSV file a row at a time, and says where in it a mistake is. What the cells may hold is
// up to the caller.
import csv
import unicode
import ./mistake { Mistake, Source }

// A CSV file with a header, in which each row has a name of its own.
pub type Table { source: Source, reader: csv.Reader, row_names: Set<Text> = Set() }

pub fn Table.open(source: Source, text: Str) -> Table {
  var reader = csv.named_reader(text, ',') catch e { fail syntax_mistake(source, e) }
  reader.rename_columns(name => name.trim()) catch e { fail syntax_mistake(source, e) }
  Table { source, reader }
}

pub fn Table.headings(self) -> [Text] { @reader.names }

pub fn Table.find_column(self, name: Str) -> Size? { @headings().find_where(each => each == name) }

pub fn Table.column(self, name: Str) -> Size {
  @find_column(name) else fail @file_mistake("there's no column called \"{name}\"")
}

// Returns the first heading that has the same letters as this lowercase name, but isn't that name.
pub fn Table.find_near_heading(self, name: Str) -> Text? {
  @headings().first_where(heading => heading != name and lowercase_letters(heading) == name)
}

fn lowercase_letters(text: Str) -> Text {
  var letters = ""
  for char in text.chars {
    if unicode.is_letter(char) { letters.push_char(unicode.lower_char(char)) }
  }

  letters
}

pub fn Table.next_row(edit self) -> Bool {
  @reader.next() catch e { fail syntax_mistake(@source, e) }
}

pub fn Table.cell(self, column: Size) -> Str { @reader.row[column].trim() }

pub fn Table.unique_name(edit self, column_name: Str) -> Text {
  name: Text = @cell(@column(column_name))
  if name == "" { fail @row_mistake("a {column_name} has no name") }
  if not @row_names.add(name) {
    fail @row_mistake("{column_name} \"{name}\" is listed twice")
  }

  name
}

pub fn Table.file_mistake(self, message: Str) -> Mistake {
  Mistake { source: @source, line: none, message }
}

pub fn Table.row_mistake(self, message: Str) -> Mistake {
  Mistake { source: @source, line: @reader.line, message }
}

pub fn Table.cell_mistake(self, column: Size, expected: Str) -> Mistake {
  @row_mistake("column \"{@headings()[column]}\" should be {expected}, not \"{@cell(column)}\"")
}

fn syntax_mistake(source: Source, error: csv.ParseError) -> Mistake {
  Mistake { source, line: error.line, message: "{error.kind.message()}" }
}
