import ./services { Check, Service, own_checks }
import ./sketch { sketch }

// Each of the probe's checks has an interval and a drawing.
fn streaks_of(checks: [(Int, Str)]) -> Text {
  all = checks.map(((interval, drawing)) => {
    Service { name: "", checks: [Check { probe: "a", series: sketch(interval, drawing) }] }
  })

  find(own_checks(all, "a")).map(each => "{each.start}..{each.end}").join(", ")
}

test "a pass of any service ends a streak, even in the second of a failure" {
  expect streaks_of([(1, "xxxxx"), (1, "..+..")]) == "0..2, 3..5"
  expect streaks_of([(1, "..+.."), (1, "xxxxx")]) == "0..2, 3..5"
}

test "a silence ends a streak, unless a slower check's failure is still fresh" {
  expect streaks_of([(2, "x.x..x")]) == "0..3, 5..6"
  expect streaks_of([(2, "x.x..x"), (4, ".x")]) == "0..6"
}
