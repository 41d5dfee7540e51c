// Finds the runs of failures, over all of a probe's services, that no pass or long silence
// interrupts.
import ./series { Result, Series }
import ./services { OwnCheck }
import ./span { Second, Span }

pub spec fn reported(own: [OwnCheck], second: Int, is_failure: Bool) -> Bool {
  any check in own {
    any each in check.series.results {
      each.at == second and (each.outcome == :failed) == is_failure
    }
  }
}

// Whether a result that came at `since` or later is recent enough to carry a run through this
// second. That's for twice as long as it's fresh, since a broken probe's timeouts make it late.
spec fn is_heard(own: [OwnCheck], since: Int, second: Int) -> Bool {
  any check in own {
    any each in check.series.results {
      since <= each.at <= second < each.at + 2 * check.series.fresh_for
    }
  }
}

// Whether the span goes from a failure to a failure, with no other result and no long silence in
// it. That makes it some or all of a run.
pub spec fn is_part_of_run(own: [OwnCheck], part: Span) -> Bool {
  reported(own, part.start, true)
    and reported(own, part.end - 1, true)
    and every second in part.start..part.end {
      not reported(own, second, false) and is_heard(own, part.start, second)
    }
}

// Whether it's a whole run, which can't be made longer.
pub spec fn is_run(own: [OwnCheck], run: Span) -> Bool {
  is_part_of_run(own, run) and every part: Span {
    if is_part_of_run(own, part) and part.overlaps(run) { run.covers(part) }
  }
}

pub fn find(own: [OwnCheck]) -> List<Span> {
  claim span.are_in_order(result)
  claim every run: Span { result.has(run) == is_run(own, run) }
  claim every part: Span {
    if is_part_of_run(own, part) {
      any run in result { run.covers(part) }
    }
  }

  events = events_of(own)

  // The events are recent just when the results are, so both have the same runs.
  prove every since: Int {
    every second: Int {
      has_recent_event(events, since, second) == is_heard(own, since, second)
    }
  }

  prove every part: Span { is_part_of_run(own, part) == is_part_of_run_in(events, part) }

  runs_in(events)
}

// A failure carries its run on to one that comes by `lapses_at`.
data Event { at: Second, is_failure: Bool, lapses_at: Int } where at < lapses_at

// Failures come last in their second, so that a pass in it is already known.
fn Event.rank(self) -> Int { @at * 2 + Int(@is_failure) }

spec fn are_ranked(events: [Event]) -> Bool {
  every i in 0..events.size {
    every j in 0..i { events[j].rank() <= events[i].rank() }
  }
}

spec fn has_event(events: [Event], second: Int, is_failure: Bool) -> Bool {
  any event in events { event.at == second and event.is_failure == is_failure }
}

spec fn has_recent_event(events: [Event], since: Int, second: Int) -> Bool {
  any event in events { since <= event.at <= second < event.lapses_at }
}

spec fn is_part_of_run_in(events: [Event], part: Span) -> Bool {
  has_event(events, part.start, true)
    and has_event(events, part.end - 1, true)
    and every second in part.start..part.end {
      not has_event(events, second, false) and has_recent_event(events, part.start, second)
    }
}

fn event_of(each: Result, series: Series) -> Event {
  lapses_at = each.at + 2 * series.fresh_for
  Event { at: each.at, is_failure: each.outcome is :failed, lapses_at }
}

fn events_of(own: [OwnCheck]) -> List<Event> {
  claim are_ranked(result)
  claim every check in own {
    every each in check.series.results { result.has(event_of(each, check.series)) }
  }

  claim every event in result {
    any check in own {
      any each in check.series.results { event == event_of(each, check.series) }
    }
  }

  var events = List<Event>()
  for check in own {
    for each in check.series.results { events.push(event_of(each, check.series)) }
  }

  events.sort_by_int(event => event.rank())
  events
}

fn runs_in(events: [Event]) -> List<Span> {
  proved require are_ranked(events)
  claim span.are_in_order(result)
  claim every run in result { is_part_of_run_in(events, run) }
  claim every part: Span {
    if is_part_of_run_in(events, part) {
      any run in result { run.covers(part) }
    }
  }

  var runs = List<Span>(), passed_at: Second? = none
  var open_until: Int? = none  // When the current run's results will all have lapsed.
  for i, event in events {
    // `passed_at` is the second of a pass.
    invariant if passed_at is some(at) { has_event(events[..i], at, false) }

    // No pass came later.
    invariant every each in events[..i] {
      each.is_failure or (passed_at is some(at) and each.at <= at)
    }

    invariant if open_until is some(until) {
      runs.last() is some(last)
        and last.end == events[i - 1].at + 1
        and (passed_at is not some(at) or at < last.start)
        and (any each in events[..i] { last.start <= each.at and each.lapses_at == until })
        and every each in events[..i] { each.at < last.start or each.lapses_at <= until }
    } else {
      i == 0 or passed_at == events[i - 1].at
    }

    // A part that has begun is in the open run.
    invariant every part: Span {
      if is_part_of_run_in(events, part) and i > 0 and part.has(events[i - 1].at) {
        open_until is not none and runs[runs.size - 1].start <= part.start
      }
    }

    // One that has ended is in some run.
    invariant every part: Span {
      if is_part_of_run_in(events, part) and i > 0 and part.end <= events[i - 1].at + 1 {
        any run in runs { run.covers(part) }
      }
    }

    if not event.is_failure or passed_at == event.at {
      passed_at = event.at
      open_until = none
    } else if open_until is some(until) and event.at <= until {
      runs[runs.size - 1].end = event.at + 1
      open_until = max(until, event.lapses_at)
    } else {
      // A pass or a long silence came just before, so no part of a run reaches back past this
      // failure.
      prove every part: Span {
        if is_part_of_run_in(events, part) and part.has(event.at) { part.start == event.at }
      } by {
        if part.start < event.at { prove has_recent_event(events, part.start, event.at - 1) }
      }

      runs.push(Span { start: event.at, end: event.at + 1 })
      open_until = event.lapses_at
    }
  }

  runs
}
