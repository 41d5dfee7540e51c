fn spans(pairs: [(Int, Int)]) -> List<Span> { pairs.map(((start, end)) => Span { start, end }) }

// The period is from 10 to 30.
fn excused(own: [(Int, Int)], common: [(Int, Int)] = [], allowance: Length? = none) -> List<Span> {
  contract = Contract {
    target: 99,
    allowance,
    own_windows: spans(own),
    common_windows: Frozen.of(spans(common)),
  }

  contract.excused(Span { start: 10, end: 30 }).spans
}

test "windows that overlap, nest, repeat or adjoin excuse each second once" {
  expect excused([(20, 22), (12, 18), (13, 14), (12, 18)], [(16, 20)]) == spans([(12, 22)])
  expect excused([(12, 16), (12, 16), (14, 25)], allowance: 8) == spans([(12, 20)])
}

test "time outside the period spends none of the allowance" {
  expect excused([(0, 10), (30, 40)]).is_empty()
  expect excused([(0, 5), (5, 12), (28, 99)], allowance: 4) == spans([(10, 12), (28, 30)])
}

test "the allowance goes to the earliest seconds, whoever's window they're in" {
  expect excused([(26, 28), (20, 25)], [(12, 14)], allowance: 5) == spans([(12, 14), (20, 23)])
}

test "an allowance of 0 excuses nothing, and none is no limit" {
  expect excused([(0, 99)], allowance: 0).is_empty()
  expect excused([(0, 99)]) == spans([(10, 30)])
}
