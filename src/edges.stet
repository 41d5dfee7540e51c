// Looks just outside the period, since an outage may flap across one of its edges.
import ./series { Series }
import ./span { Length, Second, Span, first_second, last_second }
import ./timeline { Timeline, state_at }

// Whether `padded` is the period and the up seconds that adjoin it, for up to `reach` on each side.
pub spec fn is_padded(padded: Span, probes: [Series], period: Span, reach: Length) -> Bool {
  is_up_since(padded.start, probes, max(period.start - reach, first_second), period.start)
    and is_up_until(padded.end, probes, period.end, min(period.end + reach, last_second))
}

spec fn is_up_since(since: Int, probes: [Series], start: Int, end: Int) -> Bool {
  start <= since <= end
    and (since == start or state_at(probes, since - 1) != :up)
    and every second in since..end { state_at(probes, second) == :up }
}

spec fn is_up_until(until: Int, probes: [Series], start: Int, end: Int) -> Bool {
  start <= until <= end
    and (until == end or state_at(probes, until) != :up)
    and every second in start..until { state_at(probes, second) == :up }
}

pub fn pad(probes: [Series], period: Span, reach: Length) -> Span {
  claim is_padded(result, probes, period, reach)

  Span {
    start: up_since(probes, max(period.start - reach, first_second), period.start),
    end: up_until(probes, period.end, min(period.end + reach, last_second)),
  }
}

fn up_since(probes: [Series], start: Second, end: Second) -> Second {
  require start <= end
  claim is_up_since(result, probes, start, end)

  if start == end { return start }
  line = Timeline.new(probes, Span { start, end })
  line.stretches.last_where(each => each.state != :up)?.span.end else start
}

fn up_until(probes: [Series], start: Second, end: Second) -> Second {
  require start <= end
  claim is_up_until(result, probes, start, end)

  if start == end { return end }
  line = Timeline.new(probes, Span { start, end })
  line.stretches.first_where(each => each.state != :up)?.span.start else end
}
