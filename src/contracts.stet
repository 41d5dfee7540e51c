// What a service has promised, and which of its seconds planned maintenance excuses.
import ./availability { Percent }
import ./span { Length, Span }
import ./span_set { SpanSet }

pub type Target = Percent where 0 <= it <= 100

pub data Contract {
  target: Target,
  allowance: Length? = none,  // none if there's no limit
  own_windows: List<Span> = [],
  common_windows: Frozen<List<Span>> = Frozen.of([]),  // those for `*`, which all contracts share
}

// Returns the period's seconds that are in any window, earliest first, up to the allowance.
pub fn Contract.excused(self, period: Span) -> SpanSet {
  windows = (@own_windows + @common_windows).sorted_by(window => window.start)
  earliest_seconds(windows, period, @allowance else period.length())
}

fn earliest_seconds(windows: [Span], period: Span, limit: Length) -> SpanSet {
  var taken = SpanSet.new(), reached = period.start, left = limit
  for window in windows {
    start = max(window.start, reached)
    end = min(min(window.end, period.end), start + left)
    if start < end {
      taken.add(Span { start, end })
      left -= end - start
      reached = end
    }
  }

  taken
}
