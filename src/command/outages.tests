// Whole reports that depend on how long a result is fresh, or on where an outage begins and ends.
import server/scenarios
import ./setup { Setup, drawn, five_minutes, printed, results_header, sample, timed }

with scenarios

test "without grace, a result that's three seconds late confirms nothing" {
  setup = Setup([timed(passes: [0, 63], failures: [], "paris", "api")])
    .during("2026-12-01T09:00:00Z", "2026-12-01T09:05:00Z")
  expect setup.run().stdout.contains(" 64 ")
  expect setup.run("--grace 0s").stdout.contains(" 2 ")
}

test "--flap says how long a recovery may be" {
  setup = sample().with_piped_results("{results_header}2026-12-01T00:04:30Z,paris,api,fail\n")
  expect setup.run("{five_minutes} --flap 89s").stdout.contains("#1 lasted 2m28s")
  expect setup.run("{five_minutes} --flap 88s").stdout.contains("#2 lasted 1s")
}

test "an outage that flaps across an edge of the period says so on both sides" {
  setup = Setup([drawn("+++++++xxx+++xxx+++++++", "paris", "api")])
  earlier = setup.during("2026-12-01T09:00:00Z", "2026-12-01T09:11:00Z")
  expect earlier.run().stdout.ends_with("""
    Outages of api:
      #1 lasted 2m1s to 4m59s, with 2m1s counted as down
        began 2026-12-01 09:06:01 to 2026-12-01 09:07:00
        ended 2026-12-01 09:09:01 to 2026-12-01 09:11:00
        may have gone on after the period

    """)

  later = setup.during("2026-12-01T09:11:00Z", "2026-12-01T09:22:00Z")
  expect later.run().stdout.ends_with("""
    Outages of api:
      #1 lasted 2m1s to 5m0s, with 2m1s counted as down
        began 2026-12-01 09:11:00 to 2026-12-01 09:13:00
        ended 2026-12-01 09:15:01 to 2026-12-01 09:16:00
        may have begun before the period

    """)
}

test "outages on both sides of a silence may be the same, in a period that's given with offsets" {
  setup = Setup([drawn("+++xx......xx+++", "paris tokyo", "api")])
    .during("2026-12-01T10:00:00+01:00", "2026-12-01T04:15:00-05:00")
  expected = """
    Period: 2026-12-01 09:00:00 to 2026-12-01 09:15:00 UTC (900 s)

    Service      Worst       Best  Up (s)  Down (s)  Unknown (s)
    api      26.77777%  86.44445%     241       122          537

    Broken probes: none

    Outages of api:
      #1 lasted 1m1s to 10m59s, with 1m1s counted as down
        began 2026-12-01 09:02:01 to 2026-12-01 09:03:00
        ended 2026-12-01 09:04:01 to 2026-12-01 09:13:00
      #2 lasted 1m1s to 10m59s, with 1m1s counted as down
        began 2026-12-01 09:02:01 to 2026-12-01 09:11:00
        ended 2026-12-01 09:12:01 to 2026-12-01 09:13:00
        may be the same outage as #1

    """
  expect setup.run("--flap 1m") == printed(expected)
}
