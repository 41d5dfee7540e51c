// The report that the program should print, by the slow model.
import /src/span { Span }
import /src/vote { State }
import ./rules { Model, Plan, Terms, episode_around, probe_count, service_count }

// Returns the report's lines, with single spaces and no blank ones.
pub fn report_lines(
  model: Model,
  period: Span,
  flap_window: Int,
  plan: Plan,
  brief_limit: Int,
) -> List<Text> {
  length = period.end - period.start
  voting = model.after_discounting()
  var summary: List<Text> = [
    "Period: {times(period.start, period.end)} UTC ({length} s)",
    "Service Worst Best Up (s) Down (s) Unknown (s)",
  ]
  var broken_probes = List<Text>(), listed = List<Text>()
  var judged = List<Text>(), blocks = List<Text>()
  for service in 0..service_count {
    states = List.filled_by(length, elapsed => voting.state(service, period.start + elapsed))
    up = states.count(each => each == :up)
    down = states.count(each => each == :down)
    worst = percent(up * 10_000_000 / length)
    best = percent(((length - down) * 10_000_000).ceil_div(length))
    summary.push("s{service} {worst} {best} {up} {down} {length - up - down}")
    excused = plan.excused(service, period)
    if plan.terms_of(service) is some(terms) {
      lines = target_lines(terms, states, excused, period.start)
      judged.push(lines[0])
      blocks.extend(lines[1..])
    }

    if down > 0 {
      all_states = List.filled_by(
        length + 2 * flap_window,
        at => voting.state(service, period.start - flap_window + at),
      )
      listed += ["Outages of s{service}:"]
        + outage_lines(outages_in(all_states, excused, flap_window), period.start, brief_limit)
    }
  }

  if not judged.is_empty() {
    summary.push("Against targets:")
    summary.push(
      "Service Verdict Target Worst Best Up (s) Down (s) Unknown (s) Excused (s) Budget (s)"
    )
    summary += judged + blocks
  }

  for probe in 0..probe_count { broken_probes += broken_lines(model, probe, period) }
  summary.push(if broken_probes.is_empty() { "Broken probes: none" } else { "Broken probes:" })
  if listed.is_empty() { listed.push("Outages: none") }
  summary + broken_probes + listed
}

// Returns the service's row in the second table, and then any block.
fn target_lines(terms: Terms, states: [State], excused: [Bool], start: Int) -> List<Text> {
  counted: List<State?> =
    List.filled_by(states.size, at => if excused[at] { none } else { some(states[at]) })
  up = counted.count(each => each == :up)
  down = counted.count(each => each == :down)
  unknown = counted.count(each => each == :unknown)
  whole = up + down + unknown
  if whole == 0 {
    return ["s{terms.service} excused {percent(terms.target)} - - 0 0 0 {states.size} 0"]
  }

  var needed = 0
  while needed * 10_000_000 < terms.target * whole { needed += 1 }
  verdict = if up >= needed {
    "met"
  } else if up + unknown < needed {
    "missed"
  } else {
    "undecided"
  }

  worst = percent(up * 10_000_000 / whole)
  best = percent(((up + unknown) * 10_000_000).ceil_div(whole))
  counts = "{up} {down} {unknown} {states.size - whole} {whole - needed}"
  var lines: List<Text> = [
    "s{terms.service} {verdict} {percent(terms.target)} {worst} {best} {counts}",
  ]
  if verdict != "undecided" { return lines }

  condition = "at least {needed - up} of its {unknown} unknown seconds were up"
  lines.push("s{terms.service} is undecided: it's met if {condition}")
  lines + stretch_lines(counted.map(each => each == :unknown), start)
}

fn stretch_lines(is_unknown: [Bool], start: Int) -> List<Text> {
  var lines = List<Text>(), found = 0
  for length in reverse 1..is_unknown.size + 1 {
    for at, each in is_unknown {
      if not each or episode_around(is_unknown, at, 0) != (Span { start: at, end: at + length }) {
        continue
      }

      found += 1
      if found <= 5 {
        lines.push("unknown from {times(start + at, start + at + length)} ({length}s)")
      }
    }
  }

  if found > 5 { lines.push("and {found - 5} more") }
  lines
}

fn broken_lines(model: Model, probe: Int, period: Span) -> List<Text> {
  var spans = List<Span>(), was_discounted = false
  for row in model.rows.filter(each => each.probe == probe) {
    is_same_run = spans.last() is some(last) and model.rows.any(first => {
      first.at < last.end and model.is_part_of_run(probe, first.at, row.at)
    })

    is_discounted = model.is_discounted(row)
    if is_discounted and was_discounted and is_same_run {
      spans[spans.size - 1].end = row.at + 1
    } else if is_discounted {
      spans.push(Span { start: row.at, end: row.at + 1 })
    }

    was_discounted = is_discounted
  }

  spans
    .filter(each => each.start < period.end and period.start < each.end)
    .map(each => "p{probe} failed everything from {times(each.start, each.end - 1)}")
}

// The spans count from the start of the period, and are cut off at its edges.
data Outage {
  shortest: Span,
  longest: Span,
  down: Int,
  excused_down: Int,
  has_flapped: Bool,
  may_begin_before: Bool,
  may_go_on_after: Bool,
}

// `all_states` has `flap_window` more seconds on each side than the period, and `excused` covers
// just the period.
fn outages_in(all_states: [State], excused: [Bool], flap_window: Int) -> List<Outage> {
  states = all_states[flap_window..all_states.size - flap_window]
  var found = List<Outage>()
  for at, state in states {
    if state != :down { continue }
    shortest = episode_around(states.map(each => each == :down), at, flap_window)
    if shortest.start != at { continue }

    whole = episode_around(all_states.map(each => each != :up), at + flap_window, flap_window)
    (start, end) = (whole.start - flap_window, whole.end - flap_window)
    inside = List.filled_by(shortest.end - at, elapsed => at + elapsed)
    found.push(Outage {
      shortest,
      longest: Span { start: max(start, 0), end: min(end, states.size) },
      down: inside.count(second => states[second] == :down),
      excused_down: inside.count(second => states[second] == :down and excused[second]),
      has_flapped: inside.any(second => states[second] == :up),
      may_begin_before: start <= 0,
      may_go_on_after: end >= states.size,
    })
  }

  found
}

fn Outage.is_brief(self, limit: Int) -> Bool {
  @longest.end - @longest.start < limit and not @may_begin_before and not @may_go_on_after
}

// The period begins at `start`.
fn outage_lines(found: [Outage], start: Int, brief_limit: Int) -> List<Text> {
  var lines = List<Text>(), brief = List<Outage>()
  for at, outage in found {
    if outage.is_brief(brief_limit) {
      brief.push(outage)
    } else {
      lines += entry_lines(found, at, start)
    }
  }

  if brief.is_empty() { return lines }
  in_all = "with {brief.sum(each => each.down)}s counted as down in all"
  lines.push("brief outages: {brief.size}, each under {brief_limit}s, {in_all}")
  excused_down = brief.sum(each => each.excused_down)
  if excused_down > 0 { lines.push("{excused_down}s of that down time is excused") }
  lines
}

fn entry_lines(found: [Outage], at: Int, start: Int) -> List<Text> {
  outage = found[at]
  Outage { shortest, longest, down, excused_down, .. } = outage
  lengths = "{shortest.end - shortest.start}s to {longest.end - longest.start}s"
  var lines: List<Text> = [
    "#{at + 1} lasted {lengths}, with {down}s counted as down",
    "began {times(start + longest.start, start + shortest.start)}",
    "ended {times(start + shortest.end, start + longest.end)}",
  ]
  if outage.has_flapped {
    lines.push("flapped, and the lengths include its recoveries")
  }

  if found.get(at - 1)?.longest == longest { lines.push("may be the same outage as #{at}") }
  if outage.may_begin_before { lines.push("may have begun before the period") }
  if outage.may_go_on_after { lines.push("may have gone on after the period") }
  if excused_down > 0 { lines.push("{excused_down}s of its down time is excused") }
  lines
}

fn times(first: Int, last: Int) -> Text {
  "1970-01-01 00:00:{first.zero_pad(2)} to 1970-01-01 00:00:{last.zero_pad(2)}"
}

pub fn percent(units: Int) -> Text { "{units / 100_000}.{(units % 100_000).zero_pad(5)}%" }
