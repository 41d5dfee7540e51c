// Whole reports in which probes are broken, or might be taken to be.
import server/scenarios
import ./setup { Checks, Setup, checks_header, drawn, printed, results_header, timed }

with scenarios

test "a broken probe makes no outage while its witness is silent" {
  setup =
    Setup([drawn("xxxxxxxxxxx", "paris", "api web"), drawn("+++.....+++", "tokyo", "api web")])
  expected = """
    Period: 2026-12-01 09:00:00 to 2026-12-01 09:10:00 UTC (600 s)

    Service      Worst        Best  Up (s)  Down (s)  Unknown (s)
    api      40.16666%  100.00000%     241         0          359
    web      40.16666%  100.00000%     241         0          359

    Broken probes:
      paris failed everything from 2026-12-01 09:00:00 to 2026-12-01 09:10:00

    Outages: none

    """
  expect setup.run() == printed(expected)
}

test "two probes that are each other's witness are believed while both fail" {
  setup = Setup([drawn("+xxxxx++++", "paris", "api web"), drawn("++++xxxxx+", "tokyo", "api web")])
  expected = """
    Period: 2026-12-01 09:00:00 to 2026-12-01 09:09:00 UTC (540 s)

    Service      Worst       Best  Up (s)  Down (s)  Unknown (s)
    api      66.85185%  88.70371%     361        61          118
    web      66.85185%  88.70371%     361        61          118

    Broken probes:
      paris failed everything from 2026-12-01 09:01:00 to 2026-12-01 09:03:00
      tokyo failed everything from 2026-12-01 09:06:00 to 2026-12-01 09:08:00

    Outages of api:
      #1 lasted 1m1s to 9m0s, with 1m1s counted as down
        began 2026-12-01 09:00:00 to 2026-12-01 09:04:00
        ended 2026-12-01 09:05:01 to 2026-12-01 09:09:00
        may have begun before the period
        may have gone on after the period

    Outages of web:
      #1 lasted 1m1s to 9m0s, with 1m1s counted as down
        began 2026-12-01 09:00:00 to 2026-12-01 09:04:00
        ended 2026-12-01 09:05:01 to 2026-12-01 09:09:00
        may have begun before the period
        may have gone on after the period

    """
  expect setup.run() == printed(expected)
}

test "an outage of everything is reported, though each probe is broken beside it" {
  setup = Setup([drawn("+xxxxx++++", "a", "api web"), drawn("++++xxxxx+", "b", "api web")])
  outage = """
      #1 lasted 1m1s to 2m59s, with 1m1s counted as down
        began 2026-12-01 09:03:01 to 2026-12-01 09:04:00
        ended 2026-12-01 09:05:01 to 2026-12-01 09:06:00
    """
  expected = """
    Period: 2026-12-01 09:00:00 to 2026-12-01 09:09:00 UTC (540 s)

    Service      Worst       Best  Up (s)  Down (s)  Unknown (s)
    api      66.85185%  88.70371%     361        61          118
    web      66.85185%  88.70371%     361        61          118

    Broken probes:
      a failed everything from 2026-12-01 09:01:00 to 2026-12-01 09:03:00
      b failed everything from 2026-12-01 09:06:00 to 2026-12-01 09:08:00

    Outages of api:
    {outage}

    Outages of web:
    {outage}

    """
  expect setup.run("--flap 1m") == printed(expected)
}

test "a witness's failure stops mattering once it's stale" {
  setup =
    Setup([drawn("xxxxxxxxxxxxx", "paris", "api web"), drawn("+++xx.....+++", "tokyo", "api web")])
  expected = """
    Period: 2026-12-01 09:00:00 to 2026-12-01 09:12:00 UTC (720 s)

    Service      Worst       Best  Up (s)  Down (s)  Unknown (s)
    api      33.47222%  83.19445%     241       121          358
    web      33.47222%  83.19445%     241       121          358

    Broken probes:
      paris failed everything from 2026-12-01 09:00:00 to 2026-12-01 09:02:00
      paris failed everything from 2026-12-01 09:06:00 to 2026-12-01 09:12:00

    Outages of api:
      #1 lasted 2m1s to 12m0s, with 2m1s counted as down
        began 2026-12-01 09:00:00 to 2026-12-01 09:03:00
        ended 2026-12-01 09:05:01 to 2026-12-01 09:12:00
        may have begun before the period
        may have gone on after the period

    Outages of web:
      #1 lasted 2m1s to 12m0s, with 2m1s counted as down
        began 2026-12-01 09:00:00 to 2026-12-01 09:03:00
        ended 2026-12-01 09:05:01 to 2026-12-01 09:12:00
        may have begun before the period
        may have gone on after the period

    """
  expect setup.run() == printed(expected)
}

test "when four probes of five are broken, the time is unknown" {
  setup = Setup([
    drawn("+++xxxxx+++", "paris tokyo ohio lima", "api web"),
    drawn("+++++++++++", "inside", "api web"),
  ])
  expected = """
    Period: 2026-12-01 09:00:00 to 2026-12-01 09:10:00 UTC (600 s)

    Service      Worst        Best  Up (s)  Down (s)  Unknown (s)
    api      40.16666%  100.00000%     241         0          359
    web      40.16666%  100.00000%     241         0          359

    Broken probes:
      paris failed everything from 2026-12-01 09:03:00 to 2026-12-01 09:07:00
      tokyo failed everything from 2026-12-01 09:03:00 to 2026-12-01 09:07:00
      ohio failed everything from 2026-12-01 09:03:00 to 2026-12-01 09:07:00
      lima failed everything from 2026-12-01 09:03:00 to 2026-12-01 09:07:00

    Outages: none

    """
  expect setup.run() == printed(expected)
}

test "two broken probes of three leave it unknown, through a silence too" {
  setup =
    Setup([drawn("+xxxxxxxxx+", "paris ohio", "api web"), drawn("++++..+++++", "tokyo", "api web")])
  expected = """
    Period: 2026-12-01 09:00:00 to 2026-12-01 09:10:00 UTC (600 s)

    Service     Worst        Best  Up (s)  Down (s)  Unknown (s)
    api      0.16666%  100.00000%       1         0          599
    web      0.16666%  100.00000%       1         0          599

    Broken probes:
      paris failed everything from 2026-12-01 09:01:00 to 2026-12-01 09:09:00
      ohio failed everything from 2026-12-01 09:01:00 to 2026-12-01 09:09:00

    Outages: none

    """
  expect setup.run() == printed(expected)
}

test "two broken probes of four leave it up" {
  setup =
    Setup([drawn("++xx++", "paris ohio", "api web"), drawn("++++++", "tokyo lima", "api web")])
  expected = """
    Period: 2026-12-01 09:00:00 to 2026-12-01 09:05:00 UTC (300 s)

    Service       Worst        Best  Up (s)  Down (s)  Unknown (s)
    api      100.00000%  100.00000%     300         0            0
    web      100.00000%  100.00000%     300         0            0

    Broken probes:
      paris failed everything from 2026-12-01 09:02:00 to 2026-12-01 09:03:00
      ohio failed everything from 2026-12-01 09:02:00 to 2026-12-01 09:03:00

    Outages: none

    """
  expect setup.run() == printed(expected)
}

test "one pass by a slow probe doesn't erase an outage" {
  setup = Setup([
    drawn("+xxxxx+++++", "paris tokyo", "api web"),
    drawn("+....+....+", "ohio", "api web", interval: "300s"),
  ])
  expected = """
    Period: 2026-12-01 09:00:00 to 2026-12-01 09:10:00 UTC (600 s)

    Service      Worst       Best  Up (s)  Down (s)  Unknown (s)
    api      40.16666%  59.83334%     241       241          118
    web      40.16666%  59.83334%     241       241          118

    Broken probes: none

    Outages of api:
      #1 lasted 4m1s to 10m0s, with 4m1s counted as down
        began 2026-12-01 09:00:00 to 2026-12-01 09:01:00
        ended 2026-12-01 09:05:01 to 2026-12-01 09:10:00
        may have begun before the period
        may have gone on after the period

    Outages of web:
      #1 lasted 4m1s to 10m0s, with 4m1s counted as down
        began 2026-12-01 09:00:00 to 2026-12-01 09:01:00
        ended 2026-12-01 09:05:01 to 2026-12-01 09:10:00
        may have begun before the period
        may have gone on after the period

    """
  expect setup.run() == printed(expected)
}

test "one disputed failure of web doesn't erase an outage of api" {
  setup = Setup([
    drawn("++xxxxxx+++", "paris", "api"),
    drawn("+....x....+", "paris", "web", interval: "300s"),
    drawn("+++++++++++", "tokyo", "web"),
  ])
  expected = """
    Period: 2026-12-01 09:00:00 to 2026-12-01 09:10:00 UTC (600 s)

    Service      Worst        Best  Up (s)  Down (s)  Unknown (s)
    api      30.16666%   49.83334%     181       301          118
    web       0.16666%  100.00000%       1         0          599

    Broken probes: none

    Outages of api:
      #1 lasted 5m1s to 10m0s, with 5m1s counted as down
        began 2026-12-01 09:00:00 to 2026-12-01 09:02:00
        ended 2026-12-01 09:07:01 to 2026-12-01 09:10:00
        may have begun before the period
        may have gone on after the period

    """
  expect setup.run() == printed(expected)
}

test "a probe isn't broken while a slow check's pass is fresh, or if it checks one service" {
  setup = Setup([
    drawn("+xxxx+", "paris", "api web"),
    drawn("+....+", "paris", "db", interval: "300s"),
    drawn("++++++", "tokyo", "api web"),
    drawn("xxxxxx", "ohio", "mail"),
    drawn("++++++", "tokyo lima", "mail"),
  ])
  expected = """
    Period: 2026-12-01 09:00:00 to 2026-12-01 09:05:00 UTC (300 s)

    Service       Worst        Best  Up (s)  Down (s)  Unknown (s)
    api        0.33333%  100.00000%       1         0          299
    web        0.33333%  100.00000%       1         0          299
    db       100.00000%  100.00000%     300         0            0
    mail     100.00000%  100.00000%     300         0            0

    Broken probes: none

    Outages: none

    """
  expect setup.run() == printed(expected)
}

test "a run is judged and printed whole, though its witness only passes outside the period" {
  setup = Setup([
    drawn("xxxxxxxxxx+", "paris", "api web"),
    drawn("+++......++", "tokyo", "api web"),
  ]).during("2026-12-01T09:04:00Z", "2026-12-01T09:08:00Z")
  expected = """
    Period: 2026-12-01 09:04:00 to 2026-12-01 09:08:00 UTC (240 s)

    Service     Worst        Best  Up (s)  Down (s)  Unknown (s)
    api      0.00000%  100.00000%       0         0          240
    web      0.00000%  100.00000%       0         0          240

    Broken probes:
      paris failed everything from 2026-12-01 09:00:00 to 2026-12-01 09:09:00

    Outages: none

    """
  expect setup.run() == printed(expected)
}

test "a probe can be broken in the last second that a time can name" {
  rows = ["paris,api,fail", "paris,web,fail", "tokyo,api,pass"].map(
    row => "9999-12-31T23:59:58Z,{row}\n9999-12-31T23:59:59Z,{row}\n"
  )
  setup = Setup {}.with_checks("{checks_header}paris,api,1m\nparis,web,5m\ntokyo,api,1m\n")
    .with_results(results_header + rows.join(""))
  expect setup.run("--month 9999-12").stdout
    .contains("paris failed everything from 9999-12-31 23:59:58 to 9999-12-31 23:59:59")
}

// ## Late rounds

// Passes, and then fails in rounds that are 70 seconds apart, and then passes again.
fn timing_out(probes: Str) -> Checks {
  timed(passes: [0, 60, 540, 600], failures: [120, 190, 260, 330, 400, 470], probes, "api web")
}

test "probes that are slowed by their timeouts are found to be broken" {
  setup = Setup([timing_out("paris tokyo"), drawn("+++++++++++", "ohio", "api web")])
  expected = """
    Period: 2026-12-01 09:00:00 to 2026-12-01 09:10:00 UTC (600 s)

    Service      Worst        Best  Up (s)  Down (s)  Unknown (s)
    api      21.00000%  100.00000%     126         0          474
    web      21.00000%  100.00000%     126         0          474

    Against targets:
    Service    Verdict     Target      Worst        Best  Up (s)  Down (s)  Unknown (s)  Excused (s)  Budget (s)
    api      undecided  99.90000%  21.00000%  100.00000%     126         0          474            0           0

    api is undecided: it's met if at least 474 of its 474 unknown seconds were up
      unknown from 2026-12-01 09:01:01 to 2026-12-01 09:08:55 (7m54s)

    Broken probes:
      paris failed everything from 2026-12-01 09:02:00 to 2026-12-01 09:07:50
      tokyo failed everything from 2026-12-01 09:02:00 to 2026-12-01 09:07:50

    Outages: none

    """
  expect setup.with_targets("service,target\napi,99.9\n").run() == printed(expected)
}

test "130 seconds carry on a run of a 1m check's failures, and 131 don't" {
  setup = Setup([
    timed(passes: [0, 60, 660, 720], failures: [120, 250, 381, 511, 600], "paris", "api web"),
    drawn("+++++++++++++", "tokyo", "api web"),
  ])
  expected = """
    Period: 2026-12-01 09:00:00 to 2026-12-01 09:12:00 UTC (720 s)

    Service       Worst        Best  Up (s)  Down (s)  Unknown (s)
    api      100.00000%  100.00000%     720         0            0
    web      100.00000%  100.00000%     720         0            0

    Broken probes:
      paris failed everything from 2026-12-01 09:02:00 to 2026-12-01 09:04:10
      paris failed everything from 2026-12-01 09:06:21 to 2026-12-01 09:10:00

    Outages: none

    """
  expect setup.run() == printed(expected)
}

test "late rounds of a real outage still leave the seconds between them unknown" {
  outage = """
      #1 lasted 5m51s to 10m0s, with 6s counted as down
        began 2026-12-01 09:00:00 to 2026-12-01 09:02:00
        ended 2026-12-01 09:07:51 to 2026-12-01 09:10:00
        may have begun before the period
        may have gone on after the period
    """
  expected = """
    Period: 2026-12-01 09:00:00 to 2026-12-01 09:10:00 UTC (600 s)

    Service      Worst       Best  Up (s)  Down (s)  Unknown (s)
    api      20.16666%  99.00000%     121         6          473
    web      20.16666%  99.00000%     121         6          473

    Broken probes: none

    Outages of api:
    {outage}

    Outages of web:
    {outage}

    """
  expect Setup([timing_out("paris tokyo ohio")]).run() == printed(expected)
}
