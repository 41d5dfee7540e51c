import ./services { Check }
import ./sketch { sketch }
import ./timeline { Timeline, states_of }

// The probes are named a, b and c, and each has an interval and a drawing.
fn service(name: Str, probes: [(Int, Str)]) -> Service {
  var checks = List<Check>()
  for at, (interval, drawing) in probes {
    checks.push(Check { probe: ["a", "b", "c"][at], series: sketch(interval, drawing) })
  }

  Service { name, checks }
}

fn broken_in(services: [Service]) -> Text {
  var found = List<Text>()
  for probe, spans in find(services) {
    for each in spans { found.push("{probe} {each.start}..{each.end}") }
  }

  found.join(", ")
}

test "a probe that fails everything while another passes loses just those failures" {
  api = service("api", [(2, "x.+.x.x.x.+"), (2, "+.+.+.+.+.+")])
  web = service("web", [(2, ".+.+.x.x.+."), (2, ".+.+.+.+.+.")])
  expect broken_in([api, web]) == "a 4..9"
  expect after_discounting(api, find([api, web]))[0].results == sketch(2, "x.+.-.-.-.+").results
}

test "two probes can be broken at once" {
  both = service("", [(1, "+xxx+"), (1, "++xxx"), (1, "+++++")])
  expect broken_in([both, both]) == "a 1..4, b 2..5"
}

test "a probe that passes something isn't broken, even by a slow check" {
  api = service("api", [(1, "xxxxxx"), (1, "++++++")])
  expect broken_in([api, api, service("web", [(5, "+....+")])]) == ""
}

test "a check that has stopped doesn't excuse a probe" {
  api = service("api", [(1, "+xxxxx"), (1, "++++++")])
  expect broken_in([api, api, service("retired", [(2, "+")])]) == "a 1..6"
}

test "a probe with one service is never broken" {
  expect broken_in([service("api", [(1, "xxxx"), (1, "++++")])]) == ""
}

test "an outage of everything isn't blamed on the probes that see it" {
  missed_by_slow = service("", [(1, "+xxxx+"), (1, "+xxxx+"), (5, "+....+")])
  expect broken_in([missed_by_slow, missed_by_slow]) == ""

  brief_recovery = service("", [(1, "+xxxxx+"), (1, "+xxxxx+"), (1, "+xx+xx+")])
  expect broken_in([brief_recovery, brief_recovery]) == ""

  first = service("", [(1, "+xxxxx+"), (1, "+xxxxx+")])
  then = service("", [(1, "++++xx+"), (1, "++++xx+")])
  expect broken_in([first, then]) == ""
}

test "a probe that's silent between two outages isn't broken" {
  both = service("", [(1, "xx.....xx"), (1, "xx+++++xx")])
  expect broken_in([both, both]) == ""
}

test "two probes that contradict each other are believed while both fail" {
  both = service("", [(1, "+xxxxx++++"), (1, "++++xxxxx+")])
  expect broken_in([both, both]) == "a 1..4, b 6..9"
}

test "a pass of some other service, or from before the run, doesn't hide that outage" {
  both = service("", [(1, "+xxxxx++++"), (1, "++++xxxxx+"), (10, "+.........+")])
  elsewhere = service("", [(1, ""), (1, ""), (1, "++++++++++")])
  expect broken_in([both, both, elsewhere]) == "a 1..4, b 6..9"
}

test "a broken probe is believed while its witness fails everything too" {
  both = service("", [(1, "xxxxxxxx"), (1, "+++xx+++")])
  expect broken_in([both, both]) == "a 0..3, a 5..8"
}

test "a broken probe stays broken while its witness is silent" {
  both = service("", [(1, "xxxxxxxx"), (1, each("+++..+++", "+++.....", ".....+++"))])
  expect broken_in([both, both]) == "a 0..8"
}

test "one failing witness backs a probe up if the rest are silent, until its failure is stale" {
  both = service("", [(1, "xxxxxxxx"), (2, "+.+.x..."), (1, "++......")])
  expect broken_in([both, both]) == "a 0..4, a 6..8"
}

test "a witness's failure of a service that doesn't make it one backs nobody up" {
  api = service("api", [(1, "xxxxxxxx"), (1, "+++..+++")])
  web = service("web", [(1, "xxxxxxxx"), (1, "xxxxxxxx")])
  expect broken_in([api, web]) == "a 0..8"
}

test "a broken probe stays broken through an outage of one service" {
  api = service("api", [(1, "xxxxxxxx"), (1, "+++xx+++")])
  web = service("web", [(1, "xxxxxxxx"), (1, "++++++++")])
  expect broken_in([api, web]) == "a 0..8"
}

test "witnesses can take turns" {
  both = service("", [(1, "xxxxxx"), (1, "+++..."), (1, "...+++")])
  expect broken_in([both, both]) == "a 0..6"
}

test "failing probes are broken even before their witness first reports" {
  both = service("", [(1, "xxxxx"), (1, "xxxxx"), (2, ".+.+.")])
  expect broken_in([both, both]) == "a 0..5, b 0..5"
}

test "a discounted failure doesn't bring back the pass before it" {
  both = service("", [(5, "+.xx.+"), (5, "+.xx.+"), (1, "++++x+")])
  expect broken_in([both, both]) == "a 2..4, b 2..4"

  // Every probe's latest result is a failure, though most are about to pass.
  probes = after_discounting(both, find([both, both]))
  expect states_of(Timeline.new(probes, Span { start: 4, end: 5 })) == [:unknown]
}

test "a witness's two passes may be in the seconds of the first and last failures" {
  both = service("", [(1, "+xxxx+"), (1, ".+..+.")])
  expect broken_in([both, both]) == "a 1..5"
}

test "a witness needs two passes of one service during the failures, and more passes than not" {
  both = service("", [(1, "+xxxx+"), (1, each("..+...", "++...+", "+...++", ".+xx+."))])
  expect broken_in([both, both]) == ""
}

test "each run is judged by the checks that failed in it" {
  quick = service("quick", [(1, "xx+xx+xx+xx"), (1, "+++++++++++")])
  early = service("early", [(1, "x")])
  late = service("late", [(1, "..x....x")])
  expect broken_in([early, late, service("silent", [(1, "")]), quick]) == "a 0..2, a 6..8"
}
