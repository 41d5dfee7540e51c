// What a service has promised, and which of its seconds planned maintenance excuses.
import ./availability { Percent }
import ./counting { count_steady }
import ./span { Length, Span, is_within }
import ./span_set { SpanSet }

pub type Target = Percent where 0 <= it <= 100

pub data Contract {
  target: Target,
  allowance: Length? = none,  // none if there's no limit
  own_windows: List<Span> = [],
  common_windows: Frozen<List<Span>> = Frozen.of([]),  // those for `*`, which all contracts share
}

pub spec fn Contract.is_planned(self, second: Int) -> Bool {
  is_within(@own_windows, second) or is_within(@common_windows, second)
}

// The rule for one second, as README.md words it.
pub spec fn Contract.excuses(self, period: Span, second: Int) -> Bool {
  period.start <= second < period.end
    and @is_planned(second)
    and if @allowance is some(limit) {
      range_list(period.start, second).count(earlier => @is_planned(earlier)) < limit
    }
}

// Returns the period's seconds that are in any window, earliest first, up to the allowance.
pub fn Contract.excused(self, period: Span) -> SpanSet {
  claim every second: Int { result.has(second) == @excuses(period, second) }

  windows = (@own_windows + @common_windows).sorted_by(window => window.start)
  prove every second: Int { is_within(windows, second) == @is_planned(second) }

  earliest_seconds(windows, period, @allowance else period.length())
}

spec fn covered(windows: [Span], start: Int, end: Int) -> Int {
  range_list(start, end).count(second => is_within(windows, second))
}

fn earliest_seconds(windows: [Span], period: Span, limit: Length) -> SpanSet {
  proved require every i in 0..windows.size {
    every j in 0..i { windows[j].start <= windows[i].start }
  }

  claim every second: Int {
    result.has(second)
      == (period.start <= second < period.end
        and is_within(windows, second)
        and covered(windows, period.start, second) < limit)
  }

  var taken = SpanSet.new(), reached = period.start, left = limit
  for at, window in windows {
    invariant period.start <= reached <= period.end
      and left == limit - covered(windows, period.start, reached)
    invariant every second: Int {
      taken.has(second) == (period.start <= second < reached and is_within(windows, second))
    }

    invariant left == 0
      or every done in windows[..at] { min(done.end, period.end) <= max(done.start, reached) }

    start = max(window.start, reached)
    end = min(min(window.end, period.end), start + left)
    if start < end {
      proof count_steady(period.start, reached, start, second => is_within(windows, second), false)
      proof count_steady(period.start, start, end, second => is_within(windows, second), true)
      taken.add(Span { start, end })
      left -= end - start
      reached = end
    }
  }

  // A window's seconds beyond `reached` were only left out because the limit was spent.
  prove every second in reached..period.end {
    if is_within(windows, second) { left == 0 }
  }

  taken
}
