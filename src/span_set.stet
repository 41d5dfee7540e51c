// A set of seconds, kept as its unbroken spans, so that no work depends on how long they are.
import ./span { Length, Span }

pub type SpanSet { pub readonly spans: List<Span> }

pub fn SpanSet.new() -> SpanSet { SpanSet { spans: [] } }

// Spans have to be added in order. One that adjoins the last is joined to it.
pub fn SpanSet.add(edit self, added: Span) {
  require if @spans.last() is some(last) { last.end <= added.start }

  if edit @spans.last() is some(last) and last.end == added.start {
    last.end = added.end
  } else {
    @spans.push(added)
  }
}

fn SpanSet.overlapping(self, window: Span) -> [Span] {
  first = @spans.partition_point(each => each.end <= window.start)
  @spans[first..@spans.partition_point(each => each.start < window.end)]
}

// Returns how many of the window's seconds are in the set.
pub fn SpanSet.count_in(self, window: Span) -> Length {
  @overlapping(window).sum(each => min(each.end, window.end) - max(each.start, window.start))
}

pub fn SpanSet.without(self, removed: SpanSet) -> SpanSet {
  var rest = SpanSet.new()
  for each in @spans { rest.add_except(each, removed) }
  rest
}

fn SpanSet.add_except(edit self, added: Span, removed: SpanSet) {
  var start = added.start
  for hole in removed.overlapping(added) {
    if start < hole.start { @add(Span { start, end: hole.start }) }
    start = hole.end
  }

  if start < added.end { @add(Span { start, end: added.end }) }
}
