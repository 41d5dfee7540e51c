// Puts the steps together, and words what they find.
import unicode
import ./availability { Availability }
import ./broken
import ./services { Service }
import ./span { Second, Span }
import ./timeline { Timeline, Totals }

pub fn write(services: [Service], period: Span) -> Text {
  breakdowns = broken.find(services)
  var rows: List<List<Text>> = [["Service", "Worst", "Best", "Up (s)", "Down (s)", "Unknown (s)"]]
  for service in services {
    timeline = Timeline.new(broken.trusted(service, breakdowns), period)
    rows.push(summary_row(service.name, timeline.totals()))
  }

  heading = "Period: {time_range(period.start, period.end)} UTC ({period.length()} s)\n"
  summary = unicode.format_table(rows, [:left, :right, :right, :right, :right, :right])
  [heading, summary].join("\n")
}

fn summary_row(name: Str, totals: Totals) -> List<Text> {
  Availability { worst, best } = Availability(totals)
  [name, "{worst}%", "{best}%", "{totals.up}", "{totals.down}", "{totals.unknown}"]
}

fn time_range(first: Second, last: Second) -> Text { "{time_text(first)} to {time_text(last)}" }

fn time_text(second: Second) -> Text {
  "{Moment.from_seconds(second)}".trim_suffix(".000Z").replace("T", " ")
}

expect time_text(86_461) == "1970-01-02 00:01:01"
