import ./sketch { sketch }
import ./span { Span, first_second, last_second }

// One probe checks every second.
fn judge(drawing: Str, contract: Contract) -> Judgment {
  Judgment(Timeline.new([sketch(1, drawing)], Span { start: 0, end: drawing.size }), contract)
}

test "a share that's exactly the target reaches it" {
  expect decide(Totals { up: 999, down: 1, unknown: 0 }, 99.9) == :met
  expect decide(Totals { up: 998, down: 1, unknown: 1 }, 99.9) == :undecided
  expect decide(Totals { up: 998, down: 2, unknown: 0 }, 99.9) == :missed
}

test "a share that only rounds to the target misses it" {
  expect decide(Totals { up: 1, down: 1, unknown: 1 }, 66.66667) == :missed
  expect decide(Totals { up: 1, down: 1, unknown: 1 }, 66.66666) == :undecided
}

test "a target of 0 is always met, and one of 100 allows nothing" {
  expect decide(Totals { up: 0, down: 5, unknown: 5 }, 0) == :met
  expect decide(Totals { up: 2_678_399, down: 0, unknown: 1 }, 100) == :undecided
}

test "the budget is exact over the longest period" {
  expect budget_for(last_second - first_second, 0.00001) == 315_569_488_443
}

test "excused seconds aren't counted, whatever their state" {
  judged = judge("++x.+x.+", Contract { target: 75, own_windows: [Span { start: 1, end: 4 }] })
  expect judged.counted == Totals { up: 3, down: 1, unknown: 1 }
  expect judged.availability == Availability { worst: 60, best: 80 }
  expect (judged.verdict, judged.excused, judged.budget) == (:undecided, 3, 1)
}

test "with no second counted there's no share, even for a target of 0" {
  judged = judge("+x.", Contract { target: 0, own_windows: [Span { start: 0, end: 3 }] })
  expect judged.verdict == :excused and judged.availability is none and judged.budget == 0
}
