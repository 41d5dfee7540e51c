// Finds when probes were broken, and takes those failures out of the vote.
import ./series { Series }
import ./services { OwnCheck, Service, own_checks }
import ./span { Second, Span }
import ./streaks

// One failing service isn't "everything", since it looks just like an outage. Nor is a streak that
// falls between two passes of a slower check.
fn is_failing_everything(own: [OwnCheck], streak: Span) -> Bool {
  own.all(check => check.series.reading(streak.end - 1).latest != :passed)
    and own.count(check => not check.series.during(streak).is_empty()) >= 2
}

// Whether `other` mostly passed a service between this probe's first and last failures of it.
// An earlier pass that's still fresh isn't enough, or the quickest probes would be blamed for
// every real outage. Nor is one pass among failures, which may be a moment's recovery.
fn contradicts(other: Series, own: Series, streak: Span) -> Bool {
  claim if result {
    any each in other.results { each.outcome == :passed and streak.has(each.at) }
  }

  failures = own.during(streak)
  first = failures.first() else return false
  mostly_passed(other, Span { start: first.at, end: failures[failures.size - 1].at + 1 })
}

fn mostly_passed(series: Series, window: Span) -> Bool {
  claim if result {
    any each in series.results { each.outcome == :passed and window.has(each.at) }
  }

  results = series.during(window)
  results.count(each => each.outcome is :passed) * 2 > results.size
}

// Returns the other probes' checks that contradict the streak.
fn witnesses_of(own: [OwnCheck], probe: Str, streak: Span) -> List<read Series> {
  var witnesses = List<read Series>()
  for check in own {
    for other in check.service.checks {
      if other.probe != probe and contradicts(other.series, check.series, streak) {
        witnesses.push(other.series)
      }
    }
  }

  witnesses
}

// Returns the seconds in which the probe reported during the streak, in order.
fn seconds_of(own: [OwnCheck], streak: Span) -> List<Second> {
  var seconds = List<Second>()
  for check in own {
    for each in check.series.during(streak) { seconds.push(each.at) }
  }

  seconds.sort_by_int(second => second)
  seconds.dedup()
  seconds
}

// Joins the seconds at which a witness has a fresh pass into spans, and leaves out the others. If
// the witnesses fail too, or are silent, the probe may be right.
fn witnessed_spans(seconds: [Second], witnesses: [read Series]) -> List<Span> {
  var spans = List<Span>(), is_open = false
  for second in seconds {
    is_witnessed = witnesses.any(witness => witness.reading(second).latest == :passed)
    if is_witnessed and is_open {
      spans[spans.size - 1].end = second + 1
    } else if is_witnessed {
      spans.push(Span { start: second, end: second + 1 })
    }

    is_open = is_witnessed
  }

  spans
}

// Returns when this probe was broken, in order. Each span runs from a failure to a failure.
fn broken_spans(services: [Service], probe: Str) -> List<Span> {
  own = own_checks(services, probe)
  var spans = List<Span>()
  for streak in streaks.find(own) {
    if not is_failing_everything(own, streak) { continue }
    spans.append(witnessed_spans(seconds_of(own, streak), witnesses_of(own, probe, streak)))
  }

  spans
}

// When each probe was broken, by its name.
pub type Breakdowns = Map<Text, List<Span>>

pub fn find(services: [Service]) -> Breakdowns {
  var breakdowns = Breakdowns()
  for service in services {
    for check in service.checks {
      if breakdowns.has(check.probe) { continue }
      breakdowns[check.probe] = broken_spans(services, check.probe)
    }
  }

  breakdowns
}

// Returns what each of the service's probes reported while it wasn't broken.
pub fn trusted(service: Service, breakdowns: Breakdowns) -> List<Series> {
  service.checks.map(check => {
    spans = breakdowns.get(check.probe) else panic("every probe has an entry")
    check.series.without_failures(spans)
  })
}
