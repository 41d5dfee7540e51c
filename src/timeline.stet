// A service's state at every second of the reporting period.
import ./counting { count_steady }
import ./series { Outcome, Reading, Series, reports, says, says_next }
import ./span { Length, Second, Span }
import ./span_set { SpanSet }
import ./vote { State }

pub data Stretch { span: Span, state: State }

spec fn votes(probes: [Series], second: Int, outcome: Outcome) -> Int {
  probes.count(probe => says(probe, second, outcome))
}

spec fn next_votes(probes: [Series], second: Int, outcome: Outcome) -> Int {
  probes.count(probe => says_next(probe, second, outcome))
}

// The state that the vote gives a second, as README.md words it.
pub spec fn state_at(probes: [Series], second: Int) -> State {
  passes = votes(probes, second, :passed)
  failures = votes(probes, second, :failed)
  next_passes = next_votes(probes, second, :passed)
  next_failures = next_votes(probes, second, :failed)
  is_seconded = failures >= 2 and any probe in probes { reports(probe, second, :failed) }
  is_disputed = failures + votes(probes, second, :discounted) > passes
    or next_failures + next_votes(probes, second, :discounted) > next_passes
  if passes > failures and next_passes > next_failures and not is_disputed { return :up }
  if failures > passes and (next_failures > next_passes or is_seconded) { return :down }
  :unknown
}

// The vote among the probes' readings gives a second that state.
proof fn vote_gives_state(probes: [Series], readings: [Reading], second: Second) {
  require readings == probes.map(probe => probe.reading(second))
  claim vote.decide(readings) == state_at(probes, second)

  prove every outcome: Outcome {
    readings.count(each => each.latest == outcome) == votes(probes, second, outcome)
      and readings.count(each => each.next == outcome) == next_votes(probes, second, outcome)
  }

  prove (any each in readings { each.is_new and each.latest == :failed })
    == any probe in probes { reports(probe, second, :failed) }
}

// Each probe's reading, and the second at which that may change.
data Poll { readings: List<Reading>, steady_until: List<Second> }

spec fn Poll.holds_from(self, probes: [Series], second: Int) -> Bool {
  @readings.size == probes.size and @steady_until.size == probes.size and every i, probe in probes {
    every later: Second {
      if second <= later < @steady_until[i] { probe.reading(later) == @readings[i] }
    }
  }
}

// Returns a poll in which every probe has yet to be read.
fn Poll.new(probes: [Series], start: Second) -> Poll {
  claim result.holds_from(probes, start)

  Poll {
    readings: List.filled(probes.size, Reading { latest: none, next: none, is_new: false }),
    steady_until: List.filled(probes.size, start),
  }
}

// Reads just the probes whose reading may have changed by this second, since each costs a search.
// Returns the next second at which one may change, or `limit` if that comes first.
fn Poll.advance(edit self, probes: [Series], second: Second, limit: Second) -> Second {
  require second < limit
  proved require @holds_from(probes, second)
  claim second < result <= limit and @holds_from(probes, second)
  claim every later: Second {
    if second <= later < result { @readings == probes.map(probe => probe.reading(later)) }
  }

  var until = limit
  for i, probe in probes {
    invariant every j in 0..i { until <= @steady_until[j] }

    if @steady_until[i] <= second {
      @readings[i] = probe.reading(second)
      @steady_until[i] = probe.steady_until(second, limit)
    }

    until = min(until, @steady_until[i])
  }

  until
}

// Whether the stretches run from `start` to `end` with no gap and no overlap.
pub spec fn tiles(stretches: [Stretch], start: Int, end: Int) -> Bool {
  if stretches.is_empty() { return start == end }
  stretches[0].span.start == start
    and stretches[stretches.size - 1].span.end == end
    and every i in 1..stretches.size { stretches[i - 1].span.end == stretches[i].span.start }
}

pub spec fn total(stretches: [Stretch], state: State) -> Int {
  stretches.sum(each => if each.state == state { each.span.end - each.span.start } else { 0 })
}

// How many seconds the vote gives this state, counted one by one.
pub spec fn seconds_in(state: State, probes: [Series], start: Int, end: Int) -> Int {
  range_list(start, end).count(second => state_at(probes, second) == state)
}

pub type Timeline { pub readonly period: Span, pub readonly stretches: List<Stretch> }
  claim tiles(@stretches, @period.start, @period.end)
  claim every i in 0..@stretches.size {
    @period.covers(@stretches[i].span)
      and every j in 0..i { @stretches[j].span.end <= @stretches[i].span.start }
  }

// Whether the timeline gives this state to this second. Outside its period, it gives none.
pub spec fn Timeline.is_at(self, second: Int, state: State) -> Bool {
  any stretch in @stretches {
    stretch.state == state and stretch.span.start <= second < stretch.span.end
  }
}

pub spec fn is_timeline_of(timeline: Timeline, probes: [Series], period: Span) -> Bool {
  timeline.period == period and every second: Int {
    every state: State {
      timeline.is_at(second, state)
        == (period.start <= second < period.end and state_at(probes, second) == state)
    }
  }
}

// Steps from one change in a reading to the next, so the work doesn't depend on the period's
// length.
pub fn Timeline.new(probes: [Series], period: Span) -> Timeline {
  claim is_timeline_of(result, probes, period)
  claim every state: State {
    total(result.stretches, state) == seconds_in(state, probes, period.start, period.end)
  }

  var stretches = List<Stretch>(), start = period.start, poll = Poll(probes, period.start)
  while start < period.end {
    invariant start <= period.end and tiles(stretches, period.start, start)

    // The readings that the poll kept are still right, so it need only renew the others.
    invariant poll.holds_from(probes, start)

    end = poll.advance(probes, start, period.end)
    state = vote.decide(poll.readings)

    prove every second in start..end { state_at(probes, second) == state } by {
      vote_gives_state(probes, poll.readings, second)
    }

    prove every each: State {
      seconds_in(each, probes, period.start, end)
        == seconds_in(each, probes, period.start, start)
          + if each == state { end - start } else { 0 }
    } by {
      count_steady(
        period.start,
        start,
        end,
        second => state_at(probes, second) == each,
        each == state,
      )
    }

    if edit stretches.last() is some(last) and last.state == state {
      last.span.end = end
    } else {
      stretches.push(Stretch { span: Span { start, end }, state })
    }

    start = end
  }

  Timeline { period, stretches }
}

pub fn Timeline.seconds(self, state: State) -> SpanSet {
  claim every second: Int { result.has(second) == @is_at(second, state) }

  var found = SpanSet.new()
  for stretch in @stretches {
    if stretch.state == state { found.add(stretch.span) }
  }

  found
}

pub data Totals { up: Length, down: Length, unknown: Length }

pub fn Timeline.totals(self) -> Totals {
  claim result.up + result.down + result.unknown == @period.end - @period.start
  claim result.up == total(@stretches, :up) and result.down == total(@stretches, :down)
  claim result.unknown == total(@stretches, :unknown)

  var totals = Totals { up: 0, down: 0, unknown: 0 }
  for at, stretch in @stretches {
    invariant totals.up + totals.down + totals.unknown
      == (if at == 0 { 0 } else { @stretches[at - 1].span.end - @period.start })

    match stretch.state {
      :up => totals.up += stretch.span.length()
      :down => totals.down += stretch.span.length()
      :unknown => totals.unknown += stretch.span.length()
    }
  }

  totals
}
