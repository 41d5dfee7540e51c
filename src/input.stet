// Gathers the rows of the checks, results, targets and maintenance files.
import time
import ./availability { Percent }
import ./contracts { Contract, Target }
import ./series { Outcome, Result, Series }
import ./services { Check, Service }
import ./sheet { Columns, Mistake, OptionalColumn, Sheet }
import ./span { Length, Second, Span }

pub const check_columns = Columns { required: ["probe", "service", "interval"] }
pub const result_columns = Columns { required: ["time", "probe", "service", "result"] }
pub const window_columns = Columns { required: ["service", "from", "to"] }

// Ignoring a misspelt `allowance` would lift the limit.
pub const target_columns = Columns {
  required: ["service", "target"],
  optional: OptionalColumn {
    name: "allowance",
    advice: "add an allowance column, which may be empty, or have no column but service,target",
  },
}

data Log { interval: Length, results: List<Result> = [] }

// What the files have said of one service. Its logs are kept by probe.
data Entry { logs: Map<Text, Log> = Map(), terms: Terms? = none, own_windows: List<Span> = [] }

data Terms { target: Target, allowance: Length? }

// The checks have to be added first, since any other row is a mistake unless they list its service.
// The rest may come in any order.
pub type Input { entries: Map<Text, Entry>, common_windows: List<Span> }

pub fn Input.new() -> Input { Input { entries: Map(), common_windows: [] } }

pub fn Input.add_check(edit self, row: Sheet) {
  probe = name_in(row, "probe")
  service = name_in(row, "service")
  interval = parse_interval(row.cell("interval"))
    else fail row.mistake("the interval has to be one or more whole seconds, such as 30s or 5m")

  edit entry = @entries.get_or_insert(service, Entry {})
  if entry.logs.has(probe) {
    fail row.mistake("the check of {service} by {probe} is listed twice")
  }

  entry.logs[probe] = Log { interval }
}

pub fn Input.add_result(edit self, row: Sheet) {
  at = second_in(row, "time")
  outcome =
    parse_outcome(row.cell("result")) else fail row.mistake("the result has to be pass or fail")

  probe = row.cell("probe")
  service = row.cell("service")
  edit entry = @entries.get(service) else fail unlisted(row, service)
  edit log =
    entry.logs.get(probe) else fail row.mistake("\"{probe}\" isn't listed as checking {service}")
  log.results.push(Result { at, outcome })
}

pub fn Input.add_target(edit self, row: Sheet) {
  service = row.cell("service")
  edit entry = @entries.get(service) else fail unlisted(row, service)
  if entry.terms is not none { fail row.mistake("{service} already has a target") }
  target = parse_target(row.cell("target"))
    else fail row.mistake("the target has to be like 99.9, from 0 to 100 with at most five places")

  entry.terms = Terms { target, allowance: allowance_in(row) }
}

pub fn Input.add_window(edit self, row: Sheet) {
  start = second_in(row, "from")
  end = second_in(row, "to")
  if start >= end {
    fail row.mistake("from has to be in an earlier second than to")
  }

  service = row.cell("service")
  if service == "*" {
    @common_windows.push(Span { start, end })
  } else {
    edit entry = @entries.get(service) else fail unlisted(row, service)
    entry.own_windows.push(Span { start, end })
  }
}

// Returns the services in the order that the checks file first names them.
pub fn Input.into_services(take self, grace: Length) -> List<Service> {
  common_windows = Frozen.of(@common_windows)
  var services = List<Service>()
  for name, entry in take @entries {
    Entry { logs, terms, own_windows } = take entry
    var checks = List<Check>()
    for probe, log in take logs {
      checks.push(Check { probe, series: Series.new(log.interval, grace, log.results) })
    }

    // A service with no target isn't judged, so its windows excuse nothing.
    contract: Contract? = if terms is some(Terms { target, allowance }) {
      Contract { target, allowance, own_windows, common_windows }
    } else {
      none
    }

    services.push(Service { name, checks, contract })
  }

  services
}

fn unlisted(row: Sheet, service: Str) -> Mistake {
  row.mistake("no check is listed for \"{service}\"")
}

// Names are printed in the report, so they mustn't be able to forge a line of it.
fn name_in(row: Sheet, column: Str) -> Str {
  name = row.cell(column)
  if name.is_empty() or name.chars.any(char => char.is_unsafe_to_print()) {
    fail row.mistake("the {column} needs a name, with no control characters")
  }

  name
}

fn second_in(row: Sheet, column: Str) -> Second {
  moment = time.parse(row.cell(column))
    else fail row.mistake("the time has to be like 2026-12-01T08:30:00Z, with Z or an offset")
  moment.seconds()
}

fn allowance_in(row: Sheet) -> Length? {
  text = try row.optional_cell("allowance")
  parse_length(text)
    else fail row.mistake("the allowance has to be whole seconds, such as 0s or 4h, or empty")
}

// `read` alone would also take a sign, an exponent, a bare point or a sixth place that's 0.
fn parse_target(text: Str) -> Target? {
  number = text.trim_suffix("%")
  (whole, fraction) = number.cut('.')
  if not is_digits(whole) { return none }
  if fraction is some(places) and not (is_digits(places) and places.size <= 5) { return none }
  Target.of(try Percent.read(number))
}

fn is_digits(text: Str) -> Bool {
  not text.is_empty() and text.bytes.all(byte => byte.is_digit())
}

fn parse_length(text: Str) -> Length? { span.whole_seconds(try time.parse_duration(text)) }

fn parse_interval(text: Str) -> Length? {
  seconds = try parse_length(text)
  if seconds == 0 { none } else { seconds }
}

fn parse_outcome(text: Str) -> Outcome? {
  if text.equals_no_case_ascii("pass") { return :passed }
  if text.equals_no_case_ascii("fail") { return :failed }
  none
}
