// The report that the program should print, by the slow model.
import /src/span { Span }
import /src/vote { State }
import ./rules { Model, Plan, Terms, episode_around, probe_count, service_count }

// Returns the report's lines, with single spaces and no blank ones.
pub fn report_lines(
  model: Model,
  period: Span,
  flap_window: Int,
  plan: Plan = Plan {},
  brief_limit: Int = 0,
) -> List<Text> {
  length = period.end - period.start
  trusted = model.trusted()
  var summary: List<Text> = [
    "Period: {times(period.start, period.end)} UTC ({length} s)",
    "Service Worst Best Up (s) Down (s) Unknown (s)",
  ]
  var broken_probes = List<Text>(), listed = List<Text>()
  var judged = List<Text>(), blocks = List<Text>()
  for service in 0..service_count {
    states = List.filled_by(length, elapsed => trusted.state(service, period.start + elapsed))
    up = states.count(each => each == :up)
    down = states.count(each => each == :down)
    worst = percent(up * 10_000_000 / length)
    best = percent(((length - down) * 10_000_000).ceil_div(length))
    summary.push("s{service} {worst} {best} {up} {down} {length - up - down}")
    excused = plan.excused(service, period)
    if plan.terms_of(service) is some(terms) {
      lines = target_lines(terms, states, excused, period.start)
      judged.push(lines[0])
      blocks.extend(lines[1..])
    }

    if down > 0 {
      all_states = List.filled_by(
        length + 2 * flap_window,
        at => trusted.state(service, period.start - flap_window + at),
      )
      listed += ["Outages of s{service}:"]
        + outage_lines(all_states, excused, period.start, flap_window, brief_limit)
    }
  }

  if not judged.is_empty() {
    summary.push("Against targets:")
    summary.push(
      "Service Verdict Target Worst Best Up (s) Down (s) Unknown (s) Excused (s) Budget (s)"
    )
    summary += judged + blocks
  }

  for probe in 0..probe_count { broken_probes += broken_lines(model, probe, period) }
  summary.push(if broken_probes.is_empty() { "Broken probes: none" } else { "Broken probes:" })
  if listed.is_empty() { listed.push("Outages: none") }
  summary + broken_probes + listed
}

// Returns the service's row in the second table, and then any block.
fn target_lines(terms: Terms, states: [State], excused: [Bool], start: Int) -> List<Text> {
  counted: List<State?> =
    List.filled_by(states.size, at => if excused[at] { none } else { some(states[at]) })
  up = counted.count(each => each == :up)
  down = counted.count(each => each == :down)
  unknown = counted.count(each => each == :unknown)
  whole = up + down + unknown
  if whole == 0 {
    return ["s{terms.service} excused {percent(terms.target)} - - 0 0 0 {states.size} 0"]
  }

  var needed = 0
  while needed * 10_000_000 < terms.target * whole { needed += 1 }
  verdict = if up >= needed {
    "met"
  } else if up + unknown < needed {
    "missed"
  } else {
    "undecided"
  }

  worst = percent(up * 10_000_000 / whole)
  best = percent(((up + unknown) * 10_000_000).ceil_div(whole))
  counts = "{up} {down} {unknown} {states.size - whole} {whole - needed}"
  var lines: List<Text> = [
    "s{terms.service} {verdict} {percent(terms.target)} {worst} {best} {counts}",
  ]
  if verdict != "undecided" { return lines }

  condition = "at least {needed - up} of its {unknown} unknown seconds were up"
  lines.push("s{terms.service} is undecided: it's met if {condition}")
  lines + stretch_lines(counted.map(each => each == :unknown), start)
}

fn stretch_lines(is_unknown: [Bool], start: Int) -> List<Text> {
  var lines = List<Text>(), found = 0
  for length in reverse 1..is_unknown.size + 1 {
    for at, each in is_unknown {
      if not each or episode_around(is_unknown, at, 0) != (Span { start: at, end: at + length }) {
        continue
      }

      found += 1
      if found <= 5 {
        lines.push("unknown from {times(start + at, start + at + length)} ({length}s)")
      }
    }
  }

  if found > 5 { lines.push("and {found - 5} more") }
  lines
}

fn broken_lines(model: Model, probe: Int, period: Span) -> List<Text> {
  var spans = List<Span>(), was_discounted = false
  for row in model.rows.filter(each => each.probe == probe) {
    is_same_run = spans.last() is some(last) and model.rows.any(first => {
      first.at < last.end and model.is_unbroken_run(probe, first.at, row.at)
    })

    is_discounted = model.is_discounted(row)
    if is_discounted and was_discounted and is_same_run {
      spans[spans.size - 1].end = row.at + 1
    } else if is_discounted {
      spans.push(Span { start: row.at, end: row.at + 1 })
    }

    was_discounted = is_discounted
  }

  spans
    .filter(each => each.start < period.end and period.start < each.end)
    .map(each => "p{probe} failed everything from {times(each.start, each.end - 1)}")
}

// `all_states` has `flap_window` more seconds on each side than the period, which begins at
// `start`. `excused` covers just the period.
fn outage_lines(
  all_states: [State],
  excused: [Bool],
  start: Int,
  flap_window: Int,
  brief_limit: Int,
) -> List<Text> {
  states = all_states[flap_window..all_states.size - flap_window]
  var lines = List<Text>(), number = 0, previous: Span? = none
  var brief_count = 0, brief_down = 0, brief_excused = 0
  for at, state in states {
    if state != :down { continue }
    least = episode_around(states.map(each => each == :down), at, flap_window)
    whole = episode_around(all_states.map(each => each != :up), at + flap_window, flap_window)
    most = Span {
      start: max(whole.start - flap_window, 0),
      end: min(whole.end - flap_window, states.size),
    }

    if least.start != at { continue }
    number += 1
    entry_start = lines.size
    inside = states[least.start..least.end]
    down = inside.count(each => each == :down)
    lines.push(
      "#{number} lasted {inside.size}s to {most.end - most.start}s, with {down}s counted as down"
    )
    lines.push("began {times(start + most.start, start + least.start)}")
    lines.push("ended {times(start + least.end, start + most.end)}")
    if inside.has(:up) {
      lines.push("flapped, and the lengths include its recoveries")
    }

    if previous == most { lines.push("may be the same outage as #{number - 1}") }
    if most.start == 0 { lines.push("may have begun before the period") }
    if most.end == states.size { lines.push("may have gone on after the period") }
    var excused_down = 0
    for second in least.start..least.end {
      if states[second] == :down and excused[second] { excused_down += 1 }
    }

    if excused_down > 0 { lines.push("{excused_down}s of its down time is excused") }
    previous = most

    has_edge_note = lines[entry_start..].any(line => line.ends_with("the period"))
    if most.end - most.start < brief_limit and not has_edge_note {
      lines.truncate(entry_start)
      brief_count += 1
      brief_down += down
      brief_excused += excused_down
    }
  }

  if brief_count > 0 {
    in_all = "with {brief_down}s counted as down in all"
    lines.push("brief outages: {brief_count}, each under {brief_limit}s, {in_all}")
  }

  if brief_excused > 0 { lines.push("{brief_excused}s of that down time is excused") }
  lines
}

fn times(first: Int, last: Int) -> Text {
  "1970-01-01 00:00:{first.zero_pad(2)} to 1970-01-01 00:00:{last.zero_pad(2)}"
}

pub fn percent(units: Int) -> Text { "{units / 100_000}.{(units % 100_000).zero_pad(5)}%" }
