// Reads the rows of a CSV file, and turns their cells into checked values.
import csv
import unicode
import ./edition { Name }
import ./measures { Columns, Depth, Length, parse_length }

pub data BadInput { line: Int, message: Text }

// Holds only the cells that aren't blank, by column name.
pub type Row { pub readonly line: Int, cells: Map<Text, Text> }

// Refuses a column that it doesn't know, since a misspelled one would silently drop a booking's
// terms.
pub fn read_rows(text: Str, required: [Str], optional: [Str]) -> List<Row> {
  parse_rows(text, required, optional) catch csv.ParseError(e) {
    fail BadInput { line: e.line, message: "{e.kind.message()}" }
  }
}

fn parse_rows(text: Str, required: [Str], optional: [Str]) -> List<Row> {
  var reader = csv.named_reader(text, ',')
  reader.rename_columns(name => name.trim().lower_ascii())
  for name in reader.names {
    if not name.is_empty() and not required.has(name) and not optional.has(name) {
      known = (required + optional).join(", ")
      fail BadInput { line: 1, message: "unknown column \"{name}\"; the columns are {known}" }
    }
  }

  for name in required {
    if not reader.names.has(name) {
      fail BadInput { line: 1, message: "the column \"{name}\" is missing" }
    }
  }

  var rows = List<Row>()
  while reader.next() {
    var cells = Map<Text, Text>()
    for at, name in reader.names {
      cell = unicode.trim(reader.row[at])
      if cell.chars.all(c => c.is_space() or unicode.is_default_ignorable(c)) { continue }
      if name.is_empty() {
        fail BadInput { line: reader.line, message: "\"{cell}\" is in a column with no name" }
      }

      cells[name] = cell
    }

    if not cells.is_empty() { rows.push(Row { line: reader.line, cells }) }
  }

  rows
}

pub fn Row.problem(self, message: Str) -> BadInput { BadInput { line: @line, message } }

pub fn Row.bad_cell(self, column: Str, expected: Str) -> BadInput {
  found = if @cells.get(column) is some(cell) { "\"{cell}\"" } else { "blank" }
  @problem("{column} should be {expected}, but is {found}")
}

pub fn Row.has(self, column: Str) -> Bool { @cells.has(column) }

pub fn Row.text(self, column: Str) -> Str {
  @cells.get(column) else fail @problem("{column} is blank")
}

pub fn Row.name(self, column: Str) -> Name {
  text = @text(column)
  if text.chars.any(c => c.is_unsafe_to_print()) {
    fail @problem("{column} has a line break or another control character in it")
  }

  Name.new(text)
}

pub fn Row.columns(self, column: Str) -> Columns {
  if @text(column).to_int() is some(number) and Columns.of(number) is some(columns) {
    return columns
  }

  fail @bad_cell(column, "a whole number from 1 to 99")
}

pub fn Row.length(self, column: Str) -> Length {
  parse_length(@text(column))
    else fail @bad_cell(column, "from 0 to 9999.99 inches, with at most two decimals")
}

pub fn Row.depth(self, column: Str) -> Depth {
  if parse_length(@text(column)) is some(length) and length > 0 { return length }
  fail @bad_cell(column, "from 0.01 to 9999.99 inches, with at most two decimals")
}

// A blank cell means no.
pub fn Row.is_yes(self, column: Str) -> Bool {
  match (@cells.get(column) else return false).lower_ascii() {
    "yes" => true
    "no" => false
    else => fail @bad_cell(column, "yes or no")
  }
}
