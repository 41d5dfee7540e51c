import ./services { Check, Service, own_checks }
import ./sketch { sketch }

// Each of the probe's checks has an interval and a drawing.
fn runs_of(checks: [(Int, Str)]) -> Text {
  all = checks.map(((interval, drawing)) => {
    Service { name: "", checks: [Check { probe: "a", series: sketch(interval, drawing) }] }
  })

  find(own_checks(all, "a")).map(each => "{each.start}..{each.end}").join(", ")
}

test "a pass of any service ends a run, even in the second of a failure" {
  expect runs_of([(1, "xxxxx"), (1, "..+..")]) == "0..2, 3..5"
  expect runs_of([(1, "..+.."), (1, "xxxxx")]) == "0..2, 3..5"
}

test "a silence of over two intervals ends a run, unless a slower check's failure spans it" {
  expect runs_of([(2, "x.x..x...x")]) == "0..10"
  expect runs_of([(2, "x.x....x")]) == "0..3, 7..8"
  expect runs_of([(2, "x.x....x"), (3, ".x")]) == "0..8"
}

test "it's the earlier failure's check that says how late the next may be" {
  expect runs_of([(1, "x"), (9, "...x")]) == "0..1, 3..4"
  expect runs_of([(9, "x"), (1, "...x")]) == "0..4"
}

test "a failure from before a pass doesn't carry on the next run" {
  expect runs_of([(9, "x"), (1, ".+x..x")]) == "0..1, 2..3, 5..6"
}
