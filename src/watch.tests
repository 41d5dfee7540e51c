import ./sketch { sketch }

// Each check has an interval and a drawing. Looks at each second that `asked` marks with `?`, and
// draws `!` if the outcome is seen there.
fn seen(drawn: [(Int, Str)], outcome: Outcome, asked: Str) -> Text {
  all = drawn.map(((interval, drawing)) => sketch(interval, drawing))
  checks: List<read Series> = all.map(check => check)
  var watch = Watch(checks, outcome, asked.size), answers = ""
  for second, mark in asked.bytes {
    answers.add(if mark == '?' and watch.sees(second) { "!" } else { "." })
  }

  answers
}

test "an outcome is seen until it's stale or replaced, whichever check has it" {
  drawn = [(3, "+x......+."), (2, "...+....x."), (1, "")]
  expect seen(drawn, :passed, "??????????") == "!..!!...!!"
  expect seen(drawn, :failed, "??????????") == ".!!!....!!"
}

test "seconds that aren't asked about may be skipped" {
  expect seen([(2, "+...+...+."), (1, "..+...+...")], :passed, ".?.?...?.?") == ".!.......!"
}

test "nothing is seen among no checks" { expect seen([], :passed, "??") == ".." }
