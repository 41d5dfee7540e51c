// Reads a CSV file a line at a time, and finds its cells by the names in its header.
import csv

pub data Mistake { line: Int, message: Text }

// A header may only have these once each. Any others are ignored.
pub data Columns { required: List<Text>, optional: List<Text> = [] }

pub type Sheet { reader: csv.LineReader, columns: Columns }

pub fn Sheet.new(take columns: Columns) -> Sheet {
  header_rules = csv.HeaderRules { duplicate_names: :first }
  Sheet { reader: csv.named_line_reader_with(csv.Options { header_rules }), columns }
}

// Returns whether this line completes a row.
pub fn Sheet.add_line(edit self, line: [u8]) -> Bool {
  had_header = not @reader.names.is_empty()
  outcome = @reader.add_line(line)
  @check_syntax(outcome)
  if not had_header and not @reader.names.is_empty() { @check_header() }
  outcome is :row
}

pub fn Sheet.finish(edit self) {
  outcome = @reader.end()
  @check_syntax(outcome)
  @check_header()
}

// Returns the current row's cell, without the spaces around it.
pub fn Sheet.cell(self, column: Str) -> Str {
  (@reader.get(column) else panic("the header has every column that's asked for")).trim()
}

// Returns none if the cell is blank, or the file has no such column.
pub fn Sheet.optional_cell(self, column: Str) -> Str? {
  cell = (try @reader.get(column)).trim()
  if cell.is_empty() { none } else { cell }
}

// Describes a mistake in the current row.
pub fn Sheet.mistake(self, message: Str) -> Mistake { Mistake { line: @reader.line, message } }

fn Sheet.check_syntax(self, outcome: csv.LineResult) {
  if outcome is :invalid(kind) {
    fail Mistake { line: @reader.error_line(), message: "{kind.message()}" }
  }
}

fn Sheet.check_header(self) {
  if not @columns.required.all(column => @reader.names.has(column)) {
    message = "expected a header with the columns {@columns.required.join(",")}"
    fail Mistake { line: max(@reader.line, 1), message }
  }

  for column in @columns.required + @columns.optional {
    if @reader.names.count(name => name == column) > 1 {
      fail @mistake("two columns are called {column}")
    }
  }
}
