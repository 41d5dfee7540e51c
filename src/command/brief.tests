// Whole reports in which --brief folds outages, or mustn't.
import server/scenarios
import ./setup { Setup, drawn, printed }

with scenarios

test "brief outages share one line, and the others keep their numbers" {
  setup = Setup([drawn("+++++++x+++++++xxxxx+++++++x+++++++", "paris tokyo", "api")])
  expected = """
    Period: 2026-12-01 09:00:00 to 2026-12-01 09:34:00 UTC (2040 s)

    Service      Worst       Best  Up (s)  Down (s)  Unknown (s)
    api      70.73529%  88.08824%    1443       243          354

    Broken probes: none

    Outages of api:
      #2 lasted 4m1s to 5m59s, with 4m1s counted as down
        began 2026-12-01 09:14:01 to 2026-12-01 09:15:00
        ended 2026-12-01 09:19:01 to 2026-12-01 09:20:00
      brief outages: 2, each under 3m0s, with 2s counted as down in all

    """
  expect setup.run("--brief 3m") == printed(expected)
}

test "a service with only brief outages has its heading, and one with none has no line" {
  setup = Setup([
    drawn("++++x++++++", "paris", "api"),
    drawn("+++xxxxx+++", "tokyo", "web"),
    drawn("+++++++++++", "ohio", "db"),
  ])
  expected = """
    Period: 2026-12-01 09:00:00 to 2026-12-01 09:10:00 UTC (600 s)

    Service       Worst        Best  Up (s)  Down (s)  Unknown (s)
    api       80.16666%   99.83334%     481         1          118
    web       40.16666%   59.83334%     241       241          118
    db       100.00000%  100.00000%     600         0            0

    Broken probes: none

    Outages of api:
      brief outages: 1, each under 2m30s, with 1s counted as down in all

    Outages of web:
      #1 lasted 4m1s to 5m59s, with 4m1s counted as down
        began 2026-12-01 09:02:01 to 2026-12-01 09:03:00
        ended 2026-12-01 09:07:01 to 2026-12-01 09:08:00

    """
  expect setup.run("--brief 150s --flap 1m") == printed(expected)
}

test "an outage that lasted exactly --brief isn't brief" {
  setup = Setup([drawn("+++xxx+++xxxx+++xxxxx++++", "paris", "api", interval: "1s", step: 1)])
  expected = """
    Period: 2026-12-01 09:00:00 to 2026-12-01 09:00:24 UTC (24 s)

    Service      Worst       Best  Up (s)  Down (s)  Unknown (s)
    api      50.00000%  50.00000%      12        12            0

    Broken probes: none

    Outages of api:
      #2 lasted 4s to 4s, with 4s counted as down
        began 2026-12-01 09:00:09 to 2026-12-01 09:00:09
        ended 2026-12-01 09:00:13 to 2026-12-01 09:00:13
      #3 lasted 5s to 5s, with 5s counted as down
        began 2026-12-01 09:00:16 to 2026-12-01 09:00:16
        ended 2026-12-01 09:00:21 to 2026-12-01 09:00:21
      brief outages: 1, each under 4s, with 3s counted as down in all

    """
  expect setup.run("--brief 4s --grace 0s --flap 0s") == printed(expected)
}

test "a flapping outage's recoveries can keep it from being brief" {
  setup = Setup([drawn("+++++x++x+++++++", "paris tokyo", "api")])
  expected = """
    Period: 2026-12-01 09:00:00 to 2026-12-01 09:15:00 UTC (900 s)

    Service      Worst       Best  Up (s)  Down (s)  Unknown (s)
    api      73.55555%  99.77778%     662         2          236

    Broken probes: none

    Outages of api:
      #1 lasted 3m1s to 4m59s, with 2s counted as down
        began 2026-12-01 09:04:01 to 2026-12-01 09:05:00
        ended 2026-12-01 09:08:01 to 2026-12-01 09:09:00
        flapped, and the lengths include its recoveries

    """
  expect setup.run("--brief 150s --flap 3m") == printed(expected)
}

test "an outage that may cross an edge of the period is never brief" {
  setup = Setup([drawn("x+++++++x++++++x+", "paris tokyo", "api")])
  expected = """
    Period: 2026-12-01 09:00:00 to 2026-12-01 09:16:00 UTC (960 s)

    Service      Worst       Best  Up (s)  Down (s)  Unknown (s)
    api      68.95833%  99.68750%     662         3          295

    Broken probes: none

    Outages of api:
      #1 lasted 1s to 1m0s, with 1s counted as down
        began 2026-12-01 09:00:00 to 2026-12-01 09:00:00
        ended 2026-12-01 09:00:01 to 2026-12-01 09:01:00
        may have begun before the period
      #3 lasted 1s to 1m59s, with 1s counted as down
        began 2026-12-01 09:14:01 to 2026-12-01 09:15:00
        ended 2026-12-01 09:15:01 to 2026-12-01 09:16:00
        may have gone on after the period
      brief outages: 1, each under 1h0m0s, with 1s counted as down in all

    """
  expect setup.run("--brief 1h") == printed(expected)
}

test "--brief 0s folds nothing" {
  setup = Setup([drawn("+++x+++", "paris tokyo", "api")])
  expected = """
    Period: 2026-12-01 09:00:00 to 2026-12-01 09:06:00 UTC (360 s)

    Service      Worst       Best  Up (s)  Down (s)  Unknown (s)
    api      66.94444%  99.72223%     241         1          118

    Broken probes: none

    Outages of api:
      #1 lasted 1s to 1m59s, with 1s counted as down
        began 2026-12-01 09:02:01 to 2026-12-01 09:03:00
        ended 2026-12-01 09:03:01 to 2026-12-01 09:04:00

    """
  expect setup.run("--brief 0s --flap 1m") == printed(expected)
}

test "brief outages count against a target, and say how much is excused" {
  setup = Setup([drawn("+++x++xx++x++", "paris tokyo", "api")])
    .with_targets("service,target\napi,99.9\n")
    .with_maintenance("service,from,to\napi,2026-12-01T09:02:00Z,2026-12-01T09:06:30Z\n")
  expected = """
    Period: 2026-12-01 09:00:00 to 2026-12-01 09:12:00 UTC (720 s)

    Service      Worst       Best  Up (s)  Down (s)  Unknown (s)
    api      42.08333%  91.25000%     303        63          354

    Against targets:
    Service  Verdict     Target      Worst       Best  Up (s)  Down (s)  Unknown (s)  Excused (s)  Budget (s)
    api       missed  99.90000%  53.55555%  92.88889%     241        32          177          270           0

    Broken probes: none

    Outages of api:
      brief outages: 3, each under 4m0s, with 1m3s counted as down in all
        31s of that down time is excused

    """
  expect setup.run("--brief 4m --flap 30s") == printed(expected)
}
