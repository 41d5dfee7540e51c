// Gathers the rows of the checks file and the results files.
import time
import ./series { Outcome, Result, Series }
import ./services { Check, Service }
import ./sheet { Sheet }
import ./span { Length }

pub const check_columns: List<Text> = ["probe", "service", "interval"]
pub const result_columns: List<Text> = ["time", "probe", "service", "result"]

data Log { interval: Length, results: List<Result> = [] }

// The logs are kept by service, and then by probe.
pub type Input { logs: Map<Text, Map<Text, Log>> }

pub fn Input.new() -> Input { Input { logs: Map() } }

pub fn Input.is_empty(self) -> Bool { @logs.is_empty() }

pub fn Input.add_check(edit self, row: Sheet) {
  probe = name_in(row, "probe")
  service = name_in(row, "service")
  interval = parse_interval(row.cell("interval"))
    else fail row.mistake("the interval has to be one or more whole seconds, such as 30s or 5m")

  edit probes = @logs.get_or_insert(service, Map())
  if probes.has(probe) {
    fail row.mistake("the check of {service} by {probe} is listed twice")
  }

  probes[probe] = Log { interval }
}

pub fn Input.add_result(edit self, row: Sheet) {
  moment = time.parse(row.cell("time"))
    else fail row.mistake("the time has to be like 2026-12-01T08:30:00Z, with Z or an offset")
  outcome =
    parse_outcome(row.cell("result")) else fail row.mistake("the result has to be pass or fail")

  probe = row.cell("probe")
  service = row.cell("service")
  edit probes = @logs.get(service) else fail row.mistake("no check is listed for \"{service}\"")
  edit log =
    probes.get(probe) else fail row.mistake("\"{probe}\" isn't listed as checking {service}")
  log.results.push(Result { at: moment.seconds(), outcome })
}

// Returns the services in the order that the checks file first names them.
pub fn Input.into_services(take self, grace: Length) -> List<Service> {
  var services = List<Service>()
  for name, probes in take @logs {
    var checks = List<Check>()
    for probe, log in take probes {
      checks.push(Check { probe, series: Series.new(log.interval, grace, log.results) })
    }

    services.push(Service { name, checks })
  }

  services
}

// Names are printed in the report, so they mustn't be able to forge a line of it.
fn name_in(row: Sheet, column: Str) -> Str {
  name = row.cell(column)
  if name.is_empty() or name.chars.any(char => char.is_unsafe_to_print()) {
    fail row.mistake("the {column} needs a name, with no control characters")
  }

  name
}

fn parse_interval(text: Str) -> Length? {
  seconds = try span.whole_seconds(try time.parse_duration(text))
  if seconds == 0 { none } else { seconds }
}

fn parse_outcome(text: Str) -> Outcome? {
  if text.equals_no_case_ascii("pass") { return :passed }
  if text.equals_no_case_ascii("fail") { return :failed }
  none
}
