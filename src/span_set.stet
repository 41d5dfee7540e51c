// A set of seconds, kept as its unbroken spans, so that no work depends on how long they are.
import ./counting { count_steady }
import ./span { Length, Span, is_within }

pub type SpanSet { pub readonly spans: List<Span> }
  claim are_apart(@spans)

spec fn are_apart(spans: [Span]) -> Bool {
  every i in 0..spans.size {
    every j in 0..i { spans[j].end < spans[i].start }
  }
}

pub spec fn SpanSet.has(self, second: Int) -> Bool { is_within(@spans, second) }

pub fn SpanSet.new() -> SpanSet { SpanSet { spans: [] } }

// Spans have to be added in order. One that adjoins the last is joined to it.
pub fn SpanSet.add(edit self, added: Span) {
  require if @spans.last() is some(last) { last.end <= added.start }
  claim every second: Int {
    @has(second) == ((old self).has(second) or added.start <= second < added.end)
  }

  if edit @spans.last() is some(last) and last.end == added.start {
    last.end = added.end
  } else {
    @spans.push(added)
  }
}

fn SpanSet.overlapping(self, window: Span) -> [Span] {
  claim are_apart(result) and every each in result { each.overlaps(window) }
  claim every second in window.start..window.end { is_within(result, second) == @has(second) }

  first = @spans.partition_point(each => each.end <= window.start)
  @spans[first..@spans.partition_point(each => each.start < window.end)]
}

// Returns how many of the window's seconds are in the set.
pub fn SpanSet.count_in(self, window: Span) -> Length {
  claim result == range_list(window.start, window.end).count(second => @has(second))

  proof lengths_add_up(@overlapping(window), window.start, window.end, second => @has(second))
  @overlapping(window).sum(each => min(each.end, window.end) - max(each.start, window.start))
}

proof fn lengths_add_up(spans: [Span], start: Int, end: Int, is_member: fn(Int) -> Bool) {
  require start <= end,
    are_apart(spans),
    every each in spans { start < each.end and each.start < end }
  require every second in start..end { is_member(second) == is_within(spans, second) }
  claim spans.sum(each => min(each.end, end) - max(each.start, start))
    == range_list(start, end).count(is_member)
  decreases spans.size

  if spans.last() is some(last) {
    earlier = spans[..spans.size - 1]
    from = max(last.start, start)
    to = min(last.end, end)
    lengths_add_up(earlier, start, from, is_member)
    count_steady(start, from, to, is_member, true)
    count_steady(start, to, end, is_member, false)
  }
}

pub fn SpanSet.without(self, removed: SpanSet) -> SpanSet {
  claim every second: Int {
    result.has(second) == (@has(second) and not removed.has(second))
  }

  var rest = SpanSet.new()
  for each in @spans { rest.add_except(each, removed) }

  rest
}

fn SpanSet.add_except(edit self, added: Span, removed: SpanSet) {
  claim every second: Int {
    @has(second)
      == ((old self).has(second) or (added.start <= second < added.end and not removed.has(second)))
  }

  holes = removed.overlapping(added)
  var start = added.start
  for at, hole in holes {
    invariant start == if at == 0 { added.start } else { holes[at - 1].end }
    invariant every second: Int {
      @has(second)
        == ((old self).has(second)
          or (added.start <= second < min(start, added.end) and not is_within(holes, second)))
    }

    if start < hole.start { @add(Span { start, end: hole.start }) }
    start = hole.end
  }

  if start < added.end { @add(Span { start, end: added.end }) }
}
