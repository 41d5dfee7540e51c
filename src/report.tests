import ./contracts { Contract }
import ./services { Check }
import ./sketch { sketch }

// Each probe checks every second.
fn service(name: Str, drawings: [Str]) -> Service {
  var checks = List<Check>()
  for at, drawing in drawings {
    checks.push(Check { probe: "p{at + 1}", series: sketch(1, drawing) })
  }

  Service { name, checks }
}

test "two broken probes of three declare no outage, and are listed if they touch the period" {
  drawings = ["xx+xxx++", "++++xxxx", "++++++++"]
  (api, web) = (service("api", drawings), service("web", drawings))
  expect write([api, web], Span { start: 2, end: 7 }, 0) == """
    Period: 1970-01-01 00:00:02 to 1970-01-01 00:00:07 UTC (5 s)

    Service      Worst        Best  Up (s)  Down (s)  Unknown (s)
    api      60.00000%  100.00000%       3         0            2
    web      60.00000%  100.00000%       3         0            2

    Broken probes:
      p1 failed everything from 1970-01-01 00:00:03 to 1970-01-01 00:00:05
      p2 failed everything from 1970-01-01 00:00:04 to 1970-01-01 00:00:07

    Outages: none

    """
}

test "an outage says when it flapped, may be another, or reaches an edge of the period" {
  expect write([service("api", [".x+x...x+++x"])], Span { start: 0, end: 12 }, 2).ends_with("""
    Outages of api:
      #1 lasted 3s to 8s, with 2s counted as down
        began 1970-01-01 00:00:00 to 1970-01-01 00:00:01
        ended 1970-01-01 00:00:04 to 1970-01-01 00:00:08
        flapped, and the lengths include its recoveries
        may have begun before the period
      #2 lasted 1s to 8s, with 1s counted as down
        began 1970-01-01 00:00:00 to 1970-01-01 00:00:07
        ended 1970-01-01 00:00:08 to 1970-01-01 00:00:08
        may be the same outage as #1
        may have begun before the period
      #3 lasted 1s to 1s, with 1s counted as down
        began 1970-01-01 00:00:11 to 1970-01-01 00:00:11
        ended 1970-01-01 00:00:12 to 1970-01-01 00:00:12
        may have gone on after the period

    """)
}

test "five unknown stretches are all listed, and a sixth is counted" {
  api = Service { ..service("api", [".+.+.+.+.+.."]), contract: Contract { target: 100 } }
  expect write([api], Span { start: 0, end: 10 }, 0).contains("00:00:09 (1s)\n\nBroken probes")
  expect write([api], Span { start: 0, end: 12 }, 0).contains("00:00:07 (1s)\n  and 1 more\n\n")
}

test "an outage is only brief if its longest length is under the limit" {
  api = service("api", ["+..x..+"])
  period = Span { start: 0, end: 7 }
  expect write([api], period, 0, brief_limit: 5).contains("#1 lasted 1s to 5s")
  expect write([api], period, 0, brief_limit: 6)
    .ends_with("api:\n  brief outages: 1, each under 6s, with 1s counted as down in all\n")
}

test "outages that may be the same are folded together, so no note names a missing entry" {
  api = service("api", ["+x...xxx+"])
  period = Span { start: 0, end: 9 }
  expect write([api], period, 0, brief_limit: each(1..=7)) == write([api], period, 0)
  expect write([api], period, 0, brief_limit: 8)
    .ends_with("api:\n  brief outages: 2, each under 8s, with 4s counted as down in all\n")
}
