// Reads a CSV file a line at a time, and finds its cells by the names in its header.
import csv

pub data Mistake { line: Int, message: Text }

// A header may only have these once each. Any others are ignored, unless the optional one is
// missing.
pub data Columns { required: List<Text>, optional: OptionalColumn? = none }

// A header that lacks this column can't have an unknown one, which may be a misspelling of it.
// `advice` is the message for a header that does.
pub data OptionalColumn { name: Text, advice: Text }

// The headings are the header's cells, without the spaces around them.
pub type Sheet { reader: csv.LineReader, columns: Columns, headings: List<Text> = [] }

pub fn Sheet.new(take columns: Columns) -> Sheet {
  header_rules = csv.HeaderRules { duplicate_names: :first }
  Sheet { reader: csv.named_line_reader_with(csv.Options { header_rules }), columns }
}

// Returns whether this line completes a row.
pub fn Sheet.add_line(edit self, line: [u8]) -> Bool {
  outcome = @reader.add_line(line)
  @check_syntax(outcome)
  if @headings.is_empty() and not @reader.names.is_empty() { @read_header() }
  outcome is :row
}

pub fn Sheet.finish(edit self) {
  outcome = @reader.end()
  @check_syntax(outcome)
  if @headings.is_empty() { @read_header() }
}

// Returns the current row's cell, without the spaces around it.
pub fn Sheet.cell(self, column: Str) -> Str {
  @find_cell(column) else panic("the header has every column that's asked for")
}

// Returns none if the cell is blank, or the file has no such column.
pub fn Sheet.optional_cell(self, column: Str) -> Str? {
  cell = try @find_cell(column)
  if cell.is_empty() { none } else { cell }
}

// Describes a mistake in the current row.
pub fn Sheet.mistake(self, message: Str) -> Mistake { Mistake { line: @reader.line, message } }

fn Sheet.find_cell(self, column: Str) -> Str? {
  @reader.row[try @headings.find_where(heading => heading == column)].trim()
}

fn Sheet.check_syntax(self, outcome: csv.LineResult) {
  if outcome is :invalid(kind) {
    fail Mistake { line: @reader.error_line(), message: "{kind.message()}" }
  }
}

fn Sheet.read_header(edit self) {
  @headings = @reader.names.map(name => "{name.trim()}")
  required = @columns.required.join(",")
  if not @columns.required.all(column => @headings.has(column)) {
    message = "expected a header with the columns {required}"
    fail Mistake { line: max(@reader.line, 1), message }
  }

  var known = copy @columns.required
  if @columns.optional is some(optional) { known.push(optional.name) }
  for column in known {
    if @headings.count(heading => heading == column) > 1 {
      fail @mistake("two columns are called {column}")
    }
  }

  has_unknown_column = not @headings.all(heading => known.has(heading))
  if @columns.optional is some(optional)
      and not @headings.has(optional.name)
      and has_unknown_column {
    fail @mistake(optional.advice)
  }
}
