// The report's two tables. They share five columns, on how a service's seconds were spent. In the
// first those cover the whole period, and in the second just the counted seconds.
import unicode
import ./analysis { Figures }
import ./availability { Availability }
import ./timeline { Totals }

const time_headings: List<Text> = ["Worst", "Best", "Up (s)", "Down (s)", "Unknown (s)"]

// A table's first row has its headings.
pub type Rows = List<List<Text>>

pub fn summary_rows(figures: [Figures]) -> Rows {
  claim are_summary_rows_of(result, figures)

  var rows: Rows = [["Service"] + time_headings]
  for each in figures {
    rows.push([each.name] + time_cells(each.totals, each.availability))
  }

  rows
}

pub fn target_rows(figures: [Figures]) -> Rows {
  claim are_target_rows_of(result, figures)

  var rows: Rows = [
    ["Service", "Verdict", "Target"] + time_headings + ["Excused (s)", "Budget (s)"],
  ]
  for each in figures {
    judgment = each.judgment else continue
    rows.push(
      [each.name, judgment.verdict.name, "{judgment.target}%"]
        + time_cells(judgment.counted, judgment.availability)
        + ["{judgment.excused}", "{judgment.budget}"]
    )
  }

  rows
}

// There's no availability if no second is counted.
fn time_cells(totals: Totals, availability: Availability?) -> List<Text> {
  [
    if availability is some(shares) { "{shares.worst}%" } else { "-" },
    if availability is some(shares) { "{shares.best}%" } else { "-" },
    "{totals.up}",
    "{totals.down}",
    "{totals.unknown}",
  ]
}

// The service's name goes on the left, and all else on the right.
pub fn lined_up(rows: Rows) -> Text {
  require not rows.is_empty()
  claim any alignments: List<unicode.Align> { result == unicode.format_table(rows, alignments) }

  alignments: List<unicode.Align> =
    List.filled_by(rows[0].size, column => if column == 0 { :left } else { :right })
  unicode.format_table(rows, alignments)
}

// ## Which figure goes under which heading

// Whether the row has this cell below this heading.
spec fn has_cell(headings: [Text], row: [Text], heading: Str, cell: [u8]) -> Bool {
  row.size == headings.size
    and any column in 0..row.size { headings[column] == heading and row[column].bytes == cell }
}

spec fn has_time_cells(
  headings: [Text],
  row: [Text],
  totals: Totals,
  availability: Availability?,
) -> Bool {
  has_cell(headings, row, "Up (s)", signed_decimal(totals.up))
    and has_cell(headings, row, "Down (s)", signed_decimal(totals.down))
    and has_cell(headings, row, "Unknown (s)", signed_decimal(totals.unknown))
    and if availability is some(shares) {
      has_cell(headings, row, "Worst", "{shares.worst}%")
        and has_cell(headings, row, "Best", "{shares.best}%")
    } else {
      has_cell(headings, row, "Worst", "-") and has_cell(headings, row, "Best", "-")
    }
}

spec fn are_summary_rows_of(rows: [List<Text>], figures: [Figures]) -> Bool {
  rows.size == figures.size + 1 and every i, each in figures {
    has_cell(rows[0], rows[i + 1], "Service", each.name)
      and has_time_cells(rows[0], rows[i + 1], each.totals, each.availability)
  }
}

spec fn is_target_row_of(headings: [Text], row: [Text], figures: Figures) -> Bool {
  judgment = figures.judgment else return false
  has_cell(headings, row, "Service", figures.name)
    and has_cell(headings, row, "Verdict", judgment.verdict.name)
    and has_cell(headings, row, "Target", "{judgment.target}%")
    and has_time_cells(headings, row, judgment.counted, judgment.availability)
    and has_cell(headings, row, "Excused (s)", signed_decimal(judgment.excused))
    and has_cell(headings, row, "Budget (s)", signed_decimal(judgment.budget))
}

spec fn are_target_rows_of(rows: [List<Text>], figures: [Figures]) -> Bool {
  judged = figures.filter(each => each.judgment is not none)
  rows.size == judged.size + 1
    and every i, each in judged { is_target_row_of(rows[0], rows[i + 1], each) }
}
