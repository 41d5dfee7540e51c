// A slow model of the rules in README.md, which goes second by second. It restates the program on
// purpose, and shares none of its logic, so that one slip can't change both.
import /src/span { Span }
import /src/vote { State }

pub const probe_count = 3
pub const service_count = 3
pub const seconds = 14

pub data Row { probe: Int, service: Int, at: Int, passed: Bool, has_vote: Bool = true }

// There's at most one row for a probe, a service and a second, and rows are in time order.
pub data Model { rows: List<Row>, intervals: List<Int> }

pub fn Model.interval(self, probe: Int, service: Int) -> Int {
  @intervals[probe * service_count + service]
}

fn Model.latest(self, probe: Int, service: Int, at: Int) -> Row? {
  row = try @rows.last_where(
    each => each.probe == probe and each.service == service and each.at <= at
  )
  if at - row.at < @interval(probe, service) { row } else { none }
}

fn Model.next(self, probe: Int, service: Int, at: Int) -> Row? {
  row = try @rows.first_where(
    each => each.probe == probe and each.service == service and each.at >= at
  )
  interval = @interval(probe, service)
  if @latest(probe, service, at) is some(before) and row.at - before.at > interval { return none }
  if row.at - at < interval { row } else { none }
}

// Whether the probe passes nothing from one second to another, and each failure comes at most two
// intervals after an earlier one, going by that one's check.
pub fn Model.is_part_of_run(self, probe: Int, first: Int, last: Int) -> Bool {
  own = @rows.filter(row => row.probe == probe and first <= row.at <= last)
  if own.any(row => row.passed) or not own.any(row => row.at == first) { return false }
  own.any(row => row.at == last) and own.all(row => {
    row.at == first
      or own.any(before => 0 < row.at - before.at <= 2 * @interval(probe, before.service))
  })
}

pub fn Model.is_discounted(self, row: Row) -> Bool {
  var first = row.at, last = row.at
  if not @is_part_of_run(row.probe, first, last) { return false }
  for at in reverse 0..row.at {
    if @is_part_of_run(row.probe, at, last) { first = at }
  }

  for at in row.at..seconds {
    if @is_part_of_run(row.probe, first, at) { last = at }
  }

  var failed_services = 0, has_witness = false, witness_passes = false, witness_fails = false
  for service in 0..service_count {
    if @latest(row.probe, service, last) is some(latest) and latest.passed { return false }
    during = @rows.filter(each => each.service == service and first <= each.at <= last)
    times = during.filter(each => each.probe == row.probe).map(each => each.at)
    if times.is_empty() { continue }
    failed_services += 1
    for other in 0..probe_count {
      theirs =
        during.filter(each => each.probe == other and times[0] <= each.at <= times[times.size - 1])
      passes = theirs.count(each => each.passed)
      if passes < 2 or passes <= theirs.count(each => not each.passed) { continue }
      has_witness = true
      if @latest(other, service, row.at) is some(latest) {
        if latest.passed { witness_passes = true } else { witness_fails = true }
      }
    }
  }

  failed_services >= 2 and has_witness and (witness_passes or not witness_fails)
}

pub fn Model.after_discounting(self) -> Model {
  Model { ..self, rows: @rows.map(row => Row { ..row, has_vote: not @is_discounted(row) }) }
}

// Whether failures outnumber passes among these rows, counting those that have no vote.
fn is_mostly_failing(rows: [Row]) -> Bool {
  rows.count(row => not row.passed) > rows.count(row => row.passed)
}

fn Model.is_disputed(self, service: Int, at: Int) -> Bool {
  probes = List.filled_by(probe_count, probe => probe)
  is_mostly_failing(probes.filter_map(probe => @latest(probe, service, at)))
    or is_mostly_failing(probes.filter_map(probe => @next(probe, service, at)))
}

pub fn Model.state(self, service: Int, at: Int) -> State {
  var lead = 0, next_lead = 0, failing = 0, fails_now = false
  for probe in 0..probe_count {
    if @latest(probe, service, at) is some(row) and row.has_vote {
      lead += if row.passed { 1 } else { -1 }
      if not row.passed { failing += 1 }
      if not row.passed and row.at == at { fails_now = true }
    }

    if @next(probe, service, at) is some(row) and row.has_vote {
      next_lead += if row.passed { 1 } else { -1 }
    }
  }

  if lead > 0 and next_lead > 0 and not @is_disputed(service, at) { return :up }
  if lead < 0 and (next_lead < 0 or (fails_now and failing >= 2)) { return :down }
  :unknown
}

// Walks out from a down second, for as long as there's another within the flap window.
pub fn episode_around(was_down: [Bool], second: Int, flap_window: Int) -> Span {
  var first = second, last = second
  for at in reverse 0..second {
    if was_down[at] and first - at - 1 <= flap_window { first = at }
  }

  for at in second..was_down.size {
    if was_down[at] and at - last - 1 <= flap_window { last = at }
  }

  Span { start: first, end: last + 1 }
}

// The model has no grace of its own, since a longer interval does the same.
pub fn Model.with_grace(self, grace: Int) -> Model {
  Model { ..self, intervals: @intervals.map(interval => interval + grace) }
}

// ## Targets and maintenance

// The target is in units of 0.00001%.
pub data Terms { service: Int, target: Int, allowance: Int? }

// A window with no service is for all of them.
pub data Window { service: Int?, from: Int, to: Int }

pub data Plan { terms: List<Terms> = [], windows: List<Window> = [] }

pub fn Plan.terms_of(self, service: Int) -> Terms? {
  @terms.first_where(each => each.service == service)
}

// Says of each second of the period whether it's excused.
pub fn Plan.excused(self, service: Int, period: Span) -> List<Bool> {
  var excused = List<Bool>()
  for at in period.start..period.end {
    is_planned =
      @windows.any(each => (each.service else service) == service and each.from <= at < each.to)
    spent = excused.count(each => each)
    excused.push(is_planned and @terms_of(service) is some(terms) and terms.allowance != spent)
  }

  excused
}
