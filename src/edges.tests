import ./sketch { sketch }

fn padded(drawing: Str, reach: Length) -> Span {
  pad([sketch(1, drawing)], Span { start: 4, end: 6 }, reach)
}

test "the padding stops at a second that's down or unknown, or at its reach" {
  expect padded("+x++xx+?++", 4) == Span { start: 2, end: 7 }
  expect padded("++++xx++++", 3) == Span { start: 1, end: 9 }
  expect padded("++++xx++++", 0) == Span { start: 4, end: 6 }
  expect padded("....++", 4) == Span { start: 4, end: 6 }
}

test "the longest period can be padded" {
  period = Span { start: first_second, end: last_second }
  expect pad([sketch(1, "+")], period, 1 << 41) == period
}
