// Checks the whole analysis against a slow model of the rules in README.md.
import random
import ./broken
import ./series { Result, Series }
import ./services { Check, Service }
import ./span { Span }
import ./timeline { Timeline, states_of }
import ./vote { State }

// ## The model

const probe_count = 3
const service_count = 3
pub const seconds = 14

data Row { probe: Int, service: Int, at: Int, passed: Bool, has_vote: Bool = true }

// There's at most one row for a probe, a service and a second, and rows are in time order.
pub type Model { rows: List<Row>, intervals: List<Int> }

fn Model.interval(self, probe: Int, service: Int) -> Int {
  @intervals[probe * service_count + service]
}

fn Model.latest(self, probe: Int, service: Int, at: Int) -> Row? {
  row = try @rows.last_where(
    each => each.probe == probe and each.service == service and each.at <= at
  )
  if at - row.at < @interval(probe, service) { row } else { none }
}

fn Model.next(self, probe: Int, service: Int, at: Int) -> Row? {
  row = try @rows.first_where(
    each => each.probe == probe and each.service == service and each.at >= at
  )
  interval = @interval(probe, service)
  if @latest(probe, service, at) is some(before) and row.at - before.at > interval { return none }
  if row.at - at < interval { row } else { none }
}

// Whether the probe passes nothing from one second to another, and each failure comes at most two
// intervals after an earlier one, going by that one's check.
fn Model.is_unbroken_run(self, probe: Int, first: Int, last: Int) -> Bool {
  own = @rows.filter(row => row.probe == probe and first <= row.at <= last)
  if own.any(row => row.passed) or not own.any(row => row.at == first) { return false }
  own.any(row => row.at == last) and own.all(row => {
    row.at == first
      or own.any(before => 0 < row.at - before.at <= 2 * @interval(probe, before.service))
  })
}

fn Model.is_discounted(self, row: Row) -> Bool {
  var first = row.at, last = row.at
  if not @is_unbroken_run(row.probe, first, last) { return false }
  for at in reverse 0..row.at {
    if @is_unbroken_run(row.probe, at, last) { first = at }
  }

  for at in row.at..seconds {
    if @is_unbroken_run(row.probe, first, at) { last = at }
  }

  var failed_services = 0, has_witness = false, witness_passes = false, witness_fails = false
  for service in 0..service_count {
    if @latest(row.probe, service, last) is some(latest) and latest.passed { return false }
    during = @rows.filter(each => each.service == service and first <= each.at <= last)
    times = during.filter(each => each.probe == row.probe).map(each => each.at)
    if times.is_empty() { continue }
    failed_services += 1
    for other in 0..probe_count {
      theirs =
        during.filter(each => each.probe == other and times[0] <= each.at <= times[times.size - 1])
      passes = theirs.count(each => each.passed)
      if passes < 2 or passes <= theirs.count(each => not each.passed) { continue }
      has_witness = true
      if @latest(other, service, row.at) is some(latest) {
        if latest.passed { witness_passes = true } else { witness_fails = true }
      }
    }
  }

  failed_services >= 2 and has_witness and (witness_passes or not witness_fails)
}

fn Model.trusted(self) -> Model {
  Model { ..self, rows: @rows.map(row => Row { ..row, has_vote: not @is_discounted(row) }) }
}

// Whether failures outnumber passes among these rows, counting those that have no vote.
fn is_mostly_failing(rows: [Row]) -> Bool {
  rows.count(row => not row.passed) > rows.count(row => row.passed)
}

fn Model.is_disputed(self, service: Int, at: Int) -> Bool {
  probes = List.filled_by(probe_count, probe => probe)
  is_mostly_failing(probes.filter_map(probe => @latest(probe, service, at)))
    or is_mostly_failing(probes.filter_map(probe => @next(probe, service, at)))
}

fn Model.state(self, service: Int, at: Int) -> State {
  var lead = 0, next_lead = 0, failing = 0, fails_now = false
  for probe in 0..probe_count {
    if @latest(probe, service, at) is some(row) and row.has_vote {
      lead += if row.passed { 1 } else { -1 }
      if not row.passed { failing += 1 }
      if not row.passed and row.at == at { fails_now = true }
    }

    if @next(probe, service, at) is some(row) and row.has_vote {
      next_lead += if row.passed { 1 } else { -1 }
    }
  }

  if lead > 0 and next_lead > 0 and not @is_disputed(service, at) { return :up }
  if lead < 0 and (next_lead < 0 or (fails_now and failing >= 2)) { return :down }
  :unknown
}

// Walks out from a down second, for as long as there's another within the flap window.
pub fn episode_around(was_down: [Bool], second: Int, flap_window: Int) -> Span {
  var first = second, last = second
  for at in reverse 0..second {
    if was_down[at] and first - at - 1 <= flap_window { first = at }
  }

  for at in second..was_down.size {
    if was_down[at] and at - last - 1 <= flap_window { last = at }
  }

  Span { start: first, end: last + 1 }
}

// Each probe fails at a rate of its own, so that some are healthy and some fail everything.
pub fn random_model(seed: u64) -> Model {
  var rng = random.new(seed), rows = List<Row>()
  failure_rates = List.filled_by(probe_count, _ => [0, 0, 1, 3, 7, 10][rng.below(6)])
  for at in 0..seconds {
    for probe in 0..probe_count {
      for service in 0..service_count {
        if rng.below(3) > 0 { continue }
        rows.push(Row { probe, service, at, passed: rng.below(10) >= failure_rates[probe] })
      }
    }
  }

  Model { rows, intervals: List.filled_by(probe_count * service_count, _ => 1 + rng.below(5)) }
}

// Each service has one probe, which reports in most seconds and has stray failures. That gives
// several short outages clear of the period's edges, which random_model seldom does.
pub fn model_with_blips(seed: u64) -> Model {
  var rng = random.new(seed), rows = List<Row>()
  for at in 0..seconds {
    for service in 0..service_count {
      if rng.below(8) == 0 { continue }
      rows.push(Row { probe: service, service, at, passed: rng.below(4) > 0 })
    }
  }

  Model { rows, intervals: List.filled(probe_count * service_count, 1) }
}

fn Model.evidence(self, service: Int) -> Service {
  checks = List.filled_by(probe_count, probe => {
    results = @rows.reversed()
      .filter(row => row.probe == probe and row.service == service)
      .map(row => Result { at: row.at, outcome: if row.passed { :passed } else { :failed } })
    Check { probe: "{probe}", series: Series.new(@interval(probe, service), 0, results) }
  })

  Service { name: "{service}", checks }
}

test "every second's state matches the model" {
  var worlds_with_discounts = 0
  for seed in 0..400 {
    model = random_model(u64(seed))
    trusted = model.trusted()
    if trusted.rows.any(row => not row.has_vote) { worlds_with_discounts += 1 }
    all = List.filled_by(service_count, service => model.evidence(service))
    for at, service in all {
      line =
        Timeline.new(broken.trusted(service, broken.find(all)), Span { start: 0, end: seconds })
      expect (seed, states_of(line))
        == (seed, List.filled_by(seconds, second => trusted.state(at, second)))
    }
  }

  expect 100 < worlds_with_discounts < 350  // Both kinds of world get a fair trial.
}

// ## The model's files and report, for main.tests

// The model has no grace of its own, since a longer interval does the same.
pub fn Model.with_grace(self, grace: Int) -> Model {
  Model { ..self, intervals: @intervals.map(interval => interval + grace) }
}

pub fn Model.checks_file(self) -> Text {
  var text = "probe,service,interval\n"
  for probe in 0..probe_count {
    for service in 0..service_count {
      text.add("p{probe},s{service},{@interval(probe, service)}s\n")
    }
  }

  text
}

// Returns the rows out of order. Some are repeated, and some failures have a pass in their second.
pub fn Model.result_lines(self, seed: u64) -> List<Text> {
  var rng = random.new(seed), lines = List<Text>()
  for row in @rows {
    for repeat in 0..1 + rng.below(2) {
      outcome = if row.passed or (repeat > 0 and rng.below(2) == 0) { "pass" } else { "fail" }
      lines.push(
        "1970-01-01T00:00:{row.at.zero_pad(2)}.{rng.below(10)}Z,p{row.probe},s{row.service},{outcome}\n"
      )
    }
  }

  rng.shuffle(edit lines)
  lines
}

fn times(first: Int, last: Int) -> Text {
  "1970-01-01 00:00:{first.zero_pad(2)} to 1970-01-01 00:00:{last.zero_pad(2)}"
}

fn percent(units: Int) -> Text { "{units / 100_000}.{(units % 100_000).zero_pad(5)}%" }

fn Model.broken_lines(self, probe: Int, period: Span) -> List<Text> {
  var spans = List<Span>(), was_discounted = false
  for row in @rows.filter(each => each.probe == probe) {
    is_same_run = spans.last() is some(last) and @rows.any(first => {
      first.at < last.end and @is_unbroken_run(probe, first.at, row.at)
    })

    is_discounted = @is_discounted(row)
    if is_discounted and was_discounted and is_same_run {
      spans[spans.size - 1].end = row.at + 1
    } else if is_discounted {
      spans.push(Span { start: row.at, end: row.at + 1 })
    }

    was_discounted = is_discounted
  }

  spans
    .filter(each => each.start < period.end and period.start < each.end)
    .map(each => "p{probe} failed everything from {times(each.start, each.end - 1)}")
}

// `all_states` has `flap_window` more seconds on each side than the period, which begins at
// `start`. `excused` covers just the period.
fn outage_lines(
  all_states: [State],
  excused: [Bool],
  start: Int,
  flap_window: Int,
  brief_limit: Int,
) -> List<Text> {
  states = all_states[flap_window..all_states.size - flap_window]
  var lines = List<Text>(), number = 0, previous: Span? = none
  var brief_count = 0, brief_down = 0, brief_excused = 0
  for at, state in states {
    if state != :down { continue }
    least = episode_around(states.map(each => each == :down), at, flap_window)
    whole = episode_around(all_states.map(each => each != :up), at + flap_window, flap_window)
    most = Span {
      start: max(whole.start - flap_window, 0),
      end: min(whole.end - flap_window, states.size),
    }

    if least.start != at { continue }
    number += 1
    entry_start = lines.size
    inside = states[least.start..least.end]
    down = inside.count(each => each == :down)
    lines.push(
      "#{number} lasted {inside.size}s to {most.end - most.start}s, with {down}s counted as down"
    )
    lines.push("began {times(start + most.start, start + least.start)}")
    lines.push("ended {times(start + least.end, start + most.end)}")
    if inside.has(:up) {
      lines.push("flapped, and the lengths include its recoveries")
    }

    if previous == most { lines.push("may be the same outage as #{number - 1}") }
    if most.start == 0 { lines.push("may have begun before the period") }
    if most.end == states.size { lines.push("may have gone on after the period") }
    var excused_down = 0
    for second in least.start..least.end {
      if states[second] == :down and excused[second] { excused_down += 1 }
    }

    if excused_down > 0 { lines.push("{excused_down}s of its down time is excused") }
    previous = most

    has_edge_note = lines[entry_start..].any(line => line.ends_with("the period"))
    if most.end - most.start < brief_limit and not has_edge_note {
      lines.truncate(entry_start)
      brief_count += 1
      brief_down += down
      brief_excused += excused_down
    }
  }

  if brief_count > 0 {
    in_all = "with {brief_down}s counted as down in all"
    lines.push("brief outages: {brief_count}, each under {brief_limit}s, {in_all}")
  }

  if brief_excused > 0 { lines.push("{brief_excused}s of that down time is excused") }
  lines
}

// Returns the report's lines, with single spaces and no blank ones.
pub fn Model.report(
  self,
  period: Span,
  flap_window: Int,
  plan: Plan = Plan {},
  brief_limit: Int = 0,
) -> List<Text> {
  length = period.end - period.start
  trusted = @trusted()
  var summary: List<Text> = [
    "Period: {times(period.start, period.end)} UTC ({length} s)",
    "Service Worst Best Up (s) Down (s) Unknown (s)",
  ]
  var broken_probes = List<Text>(), listed = List<Text>()
  var judged = List<Text>(), blocks = List<Text>()
  for service in 0..service_count {
    states = List.filled_by(length, elapsed => trusted.state(service, period.start + elapsed))
    up = states.count(each => each == :up)
    down = states.count(each => each == :down)
    worst = percent(up * 10_000_000 / length)
    best = percent(((length - down) * 10_000_000).ceil_div(length))
    summary.push("s{service} {worst} {best} {up} {down} {length - up - down}")
    excused = plan.excused(service, period)
    if plan.terms_of(service) is some(terms) {
      lines = terms.lines(states, excused, period.start)
      judged.push(lines[0])
      blocks.extend(lines[1..])
    }

    if down > 0 {
      all_states = List.filled_by(
        length + 2 * flap_window,
        at => trusted.state(service, period.start - flap_window + at),
      )
      listed += ["Outages of s{service}:"]
        + outage_lines(all_states, excused, period.start, flap_window, brief_limit)
    }
  }

  if not judged.is_empty() {
    summary.push("Against targets:")
    summary.push(
      "Service Verdict Target Worst Best Up (s) Down (s) Unknown (s) Excused (s) Budget (s)"
    )
    summary += judged + blocks
  }

  for probe in 0..probe_count { broken_probes += @broken_lines(probe, period) }
  summary.push(if broken_probes.is_empty() { "Broken probes: none" } else { "Broken probes:" })
  if listed.is_empty() { listed.push("Outages: none") }
  summary + broken_probes + listed
}

// ## The model's targets and maintenance

// The target is in units of 0.00001%.
pub data Terms { service: Int, target: Int, allowance: Int? }

// A window with no service is for all of them.
pub data Window { service: Int?, from: Int, to: Int }

pub data Plan { terms: List<Terms> = [], windows: List<Window> = [] }

// Each target is at or just above a share that so few seconds can have, where rounding would show.
pub fn random_plan(seed: u64) -> Plan {
  var rng = random.new(~seed), plan = Plan {}
  for service in reverse rng.below(2)..service_count {
    whole = 1 + rng.below(seconds)
    target = min(rng.below(whole + 1) * 10_000_000 / whole + rng.below(2), 10_000_000)
    allowance: Int? = if rng.below(2) == 0 { none } else { rng.below(7) }
    plan.terms.push(Terms { service, target, allowance })
  }

  for _ in 0..rng.below(7) {
    service: Int? = if rng.below(3) == 0 { none } else { rng.below(service_count) }
    from = rng.below(seconds)
    to = from + 1 + rng.below(if rng.below(3) == 0 { seconds } else { 3 })
    plan.windows.push(Window { service, from, to })
  }

  plan
}

pub fn Plan.targets_file(self) -> Text {
  var text = "service,target,allowance\n"
  for each in @terms {
    allowance = each.allowance.map(limit => "{limit}s") else ""
    text.add("s{each.service},{percent(each.target)},{allowance}\n")
  }

  text
}

pub fn Plan.maintenance_file(self) -> Text {
  var text = "service,from,to\n"
  for each in @windows {
    name = each.service.map(service => "s{service}") else "*"
    text.add(
      "{name},{Moment.from_seconds(each.from) + 900ms},{Moment.from_seconds(each.to) + 600ms}\n"
    )
  }

  text
}

fn Plan.terms_of(self, service: Int) -> Terms? {
  @terms.first_where(each => each.service == service)
}

// Says of each second of the period whether it's excused.
fn Plan.excused(self, service: Int, period: Span) -> List<Bool> {
  var excused = List<Bool>()
  for at in period.start..period.end {
    is_planned =
      @windows.any(each => (each.service else service) == service and each.from <= at < each.to)
    spent = excused.count(each => each)
    excused.push(is_planned and @terms_of(service) is some(terms) and terms.allowance != spent)
  }

  excused
}

// Returns the service's row in the second table, and then any block.
fn Terms.lines(self, states: [State], excused: [Bool], start: Int) -> List<Text> {
  counted: List<State?> =
    List.filled_by(states.size, at => if excused[at] { none } else { some(states[at]) })
  up = counted.count(each => each == :up)
  down = counted.count(each => each == :down)
  unknown = counted.count(each => each == :unknown)
  whole = up + down + unknown
  if whole == 0 {
    return ["s{@service} excused {percent(@target)} - - 0 0 0 {states.size} 0"]
  }

  var needed = 0
  while needed * 10_000_000 < @target * whole { needed += 1 }
  verdict = if up >= needed {
    "met"
  } else if up + unknown < needed {
    "missed"
  } else {
    "undecided"
  }

  worst = percent(up * 10_000_000 / whole)
  best = percent(((up + unknown) * 10_000_000).ceil_div(whole))
  counts = "{up} {down} {unknown} {states.size - whole} {whole - needed}"
  var lines: List<Text> = ["s{@service} {verdict} {percent(@target)} {worst} {best} {counts}"]
  if verdict != "undecided" { return lines }

  condition = "at least {needed - up} of its {unknown} unknown seconds were up"
  lines.push("s{@service} is undecided: it's met if {condition}")
  lines + stretch_lines(counted.map(each => each == :unknown), start)
}

fn stretch_lines(is_unknown: [Bool], start: Int) -> List<Text> {
  var lines = List<Text>(), found = 0
  for length in reverse 1..is_unknown.size + 1 {
    for at, each in is_unknown {
      if not each or episode_around(is_unknown, at, 0) != (Span { start: at, end: at + length }) {
        continue
      }

      found += 1
      if found <= 5 {
        lines.push("unknown from {times(start + at, start + at + length)} ({length}s)")
      }
    }
  }

  if found > 5 { lines.push("and {found - 5} more") }
  lines
}
