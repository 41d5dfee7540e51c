// Finds when probes were broken, and takes those failures out of the vote.
import ./series { Result, Series }
import ./services { Service }
import ./span { Span }

// One of the suspected probe's checks, with the service that it checks.
data OwnCheck { service: read Service, series: read Series }

fn own_checks(services: [Service], probe: Str) -> List<OwnCheck> {
  var own = List<OwnCheck>()
  for service in services {
    for check in service.checks {
      if check.probe == probe { own.push(OwnCheck { service, series: check.series }) }
    }
  }

  own
}

data Event { result: Result, stale_at: Int }

// Returns each run of failures, over all of a probe's services, that no pass or silence interrupts.
fn failing_streaks(own: [OwnCheck]) -> List<Span> {
  var events = List<Event>()
  for check in own {
    for each in check.series.results {
      events.push(Event { result: each, stale_at: each.at + check.series.fresh_for })
    }
  }

  events.sort_by_int(event => event.result.at)

  var streaks = List<Span>()
  var open_until: Int? = none  // When the current streak's results will all be stale.
  for together in events.chunks_by(event => event.result.at) {
    if together.any(event => event.result.outcome is :passed) {
      open_until = none
      continue
    }

    for event in together {
      at = event.result.at
      if open_until is some(until) and at <= until {
        streaks[streaks.size - 1].end = at + 1
        open_until = max(until, event.stale_at)
      } else {
        streaks.push(Span { start: at, end: at + 1 })
        open_until = event.stale_at
      }
    }
  }

  streaks
}

// One failing service isn't "everything", since it looks just like an outage. Nor is a streak that
// falls between two passes of a slower check.
fn is_failing_everything(own: [OwnCheck], streak: Span) -> Bool {
  own.all(check => check.series.reading(streak.end - 1).latest != :passed)
    and own.count(check => not check.series.during(streak).is_empty()) >= 2
}

// Whether another probe mostly passed the service between this one's first and last failures of it.
// An earlier pass that's still fresh isn't enough, or the quickest probes would be blamed for
// every real outage. Nor is one pass among failures, which may be a moment's recovery.
fn is_contradicted(check: OwnCheck, probe: Str, streak: Span) -> Bool {
  claim if result {
    any other in check.service.checks {
      other.probe != probe
        and any each in other.series.results { each.outcome == :passed and streak.has(each.at) }
    }
  }

  failures = check.series.during(streak)
  first = failures.first() else return false
  failing = Span { start: first.at, end: failures[failures.size - 1].at + 1 }
  check.service.checks.any(other => other.probe != probe and mostly_passed(other.series, failing))
}

fn mostly_passed(series: Series, window: Span) -> Bool {
  claim if result {
    any each in series.results { each.outcome == :passed and window.has(each.at) }
  }

  results = series.during(window)
  results.count(each => each.outcome is :passed) * 2 > results.size
}

// Returns when this probe was broken, in order. Each span runs from a failure to a failure.
fn broken_spans(services: [Service], probe: Str) -> List<Span> {
  own = own_checks(services, probe)
  failing_streaks(own).filter(streak => {
    is_failing_everything(own, streak) and own.any(check => is_contradicted(check, probe, streak))
  })
}

// When each probe was broken, by its name.
pub type Breakdowns = Map<Text, List<Span>>

pub fn find(services: [Service]) -> Breakdowns {
  var breakdowns = Breakdowns()
  for service in services {
    for check in service.checks {
      if breakdowns.has(check.probe) { continue }
      breakdowns[check.probe] = broken_spans(services, check.probe)
    }
  }

  breakdowns
}

// Returns what each of the service's probes reported while it wasn't broken.
pub fn trusted(service: Service, breakdowns: Breakdowns) -> List<Series> {
  service.checks.map(check => {
    spans = breakdowns.get(check.probe) else panic("every probe has an entry")
    check.series.without_failures(spans)
  })
}
