import ./sketch { sketch }

table mark(outcome: Outcome?) -> Str {
  some(:passed)     => "+"
  some(:failed)     => "x"
  some(:discounted) => "-"
  none              => " "
}

// Draws the latest and the next outcome at each second.
fn sides(interval: Int, drawing: Str) -> (Text, Text) {
  probe = sketch(interval, drawing)
  var latest = "", next = ""
  for second in 0..drawing.size {
    latest += mark(probe.reading(second).latest)
    next += mark(probe.reading(second).next)
  }

  (latest, next)
}

test "a second between two results has one on each side" {
  expect sides(3, "+..x..+") == ("+++xxx+", "+xxx+++")
}

test "a result reaches for one interval in each direction" {
  expect sides(3, "....+....") == ("    +++  ", "  +++    ")
}

test "a late result doesn't confirm the one before it" {
  expect sides(3, "+...+") == ("+++ +", "+  ++")
}

test "a discounted failure stands between the results on each side of it" {
  expect sides(4, "+.-.+") == ("++--+", "+--++")
}

test "results are sorted, and a failure outweighs a pass in the same second" {
  passed = Result { at: 5, outcome: :passed }
  failed = Result { at: 5, outcome: :failed }
  earlier = Result { at: 1, outcome: :passed }
  expect Series.new(1, 0, [passed, failed, earlier, earlier]).results == [earlier, failed]
  expect Series.new(1, 0, [failed, earlier, passed]).results == [earlier, failed]
}
