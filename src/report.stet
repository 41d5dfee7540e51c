// Words what the analysis found.
import time
import ./analysis { Analysis, Figures, is_analysis_of }
import ./broken { BrokenSpans }
import ./judgments { Judgment }
import ./outages { Outage }
import ./services { Service }
import ./span { Length, Second, Span }
import ./tables { lined_up, summary_rows, target_rows }

pub fn write(
  services: [Service],
  period: Span,
  flap_window: Length,
  brief_limit: Length = 0,
) -> Text {
  claim any found: Analysis {
    is_analysis_of(found, services, period, flap_window) and result == word(found, brief_limit)
  }

  word(Analysis(services, period, flap_window), brief_limit)
}

fn word(found: Analysis, brief_limit: Length) -> Text {
  claim result.contains(lined_up(summary_rows(found.figures)))
  claim result.contains(target_section(found.figures))
  claim result.ends_with(outage_lists(found.figures, found.period, brief_limit))

  Analysis { period, broken_spans, figures } = found
  above = "{period_line(period)}\n{lined_up(summary_rows(figures))}\n"
  targets = target_section(figures)
  broken_probes = broken_probe_list(broken_spans, period)
  text = "{above}{targets}{broken_probes}{outage_lists(figures, period, brief_limit)}"

  // The prover has to be told where to look for a part in the middle.
  prove appears_at(text, targets, above.size)
  text
}

fn period_line(period: Span) -> Text {
  "Period: {time_range(period.start, period.end)} UTC ({period.length()} s)\n"
}

fn target_section(figures: [Figures]) -> Text {
  claim if figures.all(each => each.judgment is none) {
    result.is_empty()
  } else {
    result.contains(lined_up(target_rows(figures)))
  }

  if figures.all(each => each.judgment is none) { return "" }
  var text = "Against targets:\n{lined_up(target_rows(figures))}\n"
  for each in figures {
    if each.judgment is some(judgment) and judgment.verdict is :undecided {
      text.add("{undecided_block(each.name, judgment)}\n")
    }
  }

  text
}

const stretches_listed = 5

fn undecided_block(name: Str, judgment: Judgment) -> Text {
  needed = "at least {judgment.shortfall()} of its {judgment.counted.unknown} unknown seconds"
  var text = "{name} is undecided: it's met if {needed} were up\n"
  stretches = judgment.counted_unknown.spans.sorted_by(each => (-each.length(), each.start))
  for each in stretches.first_items(stretches_listed) {
    text.add("  unknown from {time_range(each.start, each.end)} ({length_text(each.length())})\n")
  }

  unlisted = stretches.size - stretches_listed
  if unlisted > 0 { text.add("  and {unlisted} more\n") }
  text
}

fn broken_probe_list(broken_spans: BrokenSpans, period: Span) -> Text {
  var lines = ""
  for probe, spans in broken_spans {
    for each in spans.filter(one => one.overlaps(period)) {
      lines.add("  {probe} failed everything from {time_range(each.start, each.end - 1)}\n")
    }
  }

  if lines.is_empty() { "Broken probes: none\n" } else { "Broken probes:\n{lines}" }
}

fn outage_lists(figures: [Figures], period: Span, brief_limit: Length) -> Text {
  claim every each in figures {
    if not each.outages.is_empty() { result.contains(outage_list(each, period, brief_limit)) }
  }

  if figures.all(each => each.outages.is_empty()) { return "\nOutages: none\n" }
  var text = ""
  for at, each in figures {
    invariant every done in figures[..at] {
      if not done.outages.is_empty() { text.contains(outage_list(done, period, brief_limit)) }
    }

    if not each.outages.is_empty() { text.add("\n{outage_list(each, period, brief_limit)}") }
  }

  text
}

fn outage_list(figures: Figures, period: Span, brief_limit: Length) -> Text {
  claim every at, outage in figures.outages {
    outage.is_brief(period, brief_limit) or result.contains(outage_entry(figures, at, period))
  }

  spec folded = figures.outages.filter(outage => outage.is_brief(period, brief_limit))
  claim folded.is_empty() or result.ends_with(brief_summary(folded, brief_limit, figures.judgment))

  var text = "Outages of {figures.name}:\n", brief = List<Outage>()
  for at, outage in figures.outages {
    invariant brief == figures.outages[..at].filter(done => done.is_brief(period, brief_limit))
    invariant every i, done in figures.outages[..at] {
      done.is_brief(period, brief_limit) or text.contains(outage_entry(figures, i, period))
    }

    if outage.is_brief(period, brief_limit) {
      brief.push(outage)
    } else {
      text.add(outage_entry(figures, at, period))
    }
  }

  if not brief.is_empty() {
    text.add(brief_summary(brief, brief_limit, figures.judgment))
  }

  text
}

fn outage_entry(figures: Figures, at: Size, period: Span) -> Text {
  Figures { outages: found, judgment, .. } = figures
  Outage { shortest, longest, down, has_flapped } = found[at]
  lengths = "{length_text(shortest.length())} to {length_text(longest.length())}"
  var text = "  #{at + 1} lasted {lengths}, with {length_text(down)} counted as down\n"
  text.add("    began {time_range(longest.start, shortest.start)}\n")
  text.add("    ended {time_range(shortest.end, longest.end)}\n")
  if has_flapped {
    text.add("    flapped, and the lengths include its recoveries\n")
  }

  if at > 0 and found[at - 1].longest == longest {
    text.add("    may be the same outage as #{at}\n")
  }

  if longest.start == period.start { text.add("    may have begun before the period\n") }
  if longest.end == period.end { text.add("    may have gone on after the period\n") }
  excused = excused_down(found[at], judgment)
  if excused > 0 {
    text.add("    {length_text(excused)} of its down time is excused\n")
  }

  text
}

fn brief_summary(brief: [Outage], limit: Length, judgment: Judgment?) -> Text {
  how_many = "{brief.size}, each under {length_text(limit)}"
  down = brief.sum(outage => outage.down)
  var text = "  brief outages: {how_many}, with {length_text(down)} counted as down in all\n"
  excused = brief.sum(outage => excused_down(outage, judgment))
  if excused > 0 {
    text.add("    {length_text(excused)} of that down time is excused\n")
  }

  text
}

fn excused_down(outage: Outage, judgment: Judgment?) -> Length {
  if judgment is some(judged) { judged.excused_down.count_in(outage.shortest) } else { 0 }
}

fn length_text(seconds: Length) -> Text { time.format_duration(Duration.from_seconds(seconds)) }

fn time_range(first: Second, last: Second) -> Text { "{time_text(first)} to {time_text(last)}" }

fn time_text(second: Second) -> Text {
  "{Moment.from_seconds(second)}".trim_suffix(".000Z").replace("T", " ")
}

expect time_text(86_461) == "1970-01-02 00:01:01"
