// Whole reports with targets and planned maintenance.
import server/scenarios
import ./setup { Setup, drawn, printed, timed }

with scenarios

test "without maintenance, a service with a target is judged on the whole period" {
  setup = Setup([
    timed(passes: [0, 60, 240, 300], failures: [123, 180], "paris", "api"),
    drawn("......", "paris", "web", interval: "5m"),
  ])
  section = """
    Against targets:
    Service  Verdict     Target      Worst       Best  Up (s)  Down (s)  Unknown (s)  Excused (s)  Budget (s)
    api       missed  99.00000%  40.33333%  80.66667%     121        58          121            0           3

    """
  expected = setup.run().stdout.replace("Broken probes", "{section}\nBroken probes")
  expect setup.with_targets("service,target,allowance\napi,99,1h\n").run() == printed(expected)
}

test "verdicts use exact shares, in the first table's order" {
  setup = Setup([
    drawn("+++xx++++++", "paris", "api"),
    drawn("+++xx++++++", "tokyo", "web"),
    drawn("+++xx++++++", "ohio", "db"),
    drawn("+++xx++++++", "lima", "mail"),
    drawn("+++xx++++++", "oslo", "dns"),
  ])
  targets = "service,target\nmail,89.83334\ndb,89.83333\nweb,70.16667\napi,70.16666\n"
  maintenance = """
    service,from,to
    dns,2026-12-01T09:02:00Z,2026-12-01T09:06:00Z
    """
  expected = """
    Period: 2026-12-01 09:00:00 to 2026-12-01 09:10:00 UTC (600 s)

    Service      Worst       Best  Up (s)  Down (s)  Unknown (s)
    api      70.16666%  89.83334%     421        61          118
    web      70.16666%  89.83334%     421        61          118
    db       70.16666%  89.83334%     421        61          118
    mail     70.16666%  89.83334%     421        61          118
    dns      70.16666%  89.83334%     421        61          118

    Against targets:
    Service    Verdict     Target      Worst       Best  Up (s)  Down (s)  Unknown (s)  Excused (s)  Budget (s)
    api            met  70.16666%  70.16666%  89.83334%     421        61          118            0         179
    web      undecided  70.16667%  70.16666%  89.83334%     421        61          118            0         178
    db       undecided  89.83333%  70.16666%  89.83334%     421        61          118            0          61
    mail        missed  89.83334%  70.16666%  89.83334%     421        61          118            0          60

    web is undecided: it's met if at least 1 of its 118 unknown seconds were up
      unknown from 2026-12-01 09:02:01 to 2026-12-01 09:03:00 (59s)
      unknown from 2026-12-01 09:04:01 to 2026-12-01 09:05:00 (59s)

    db is undecided: it's met if at least 118 of its 118 unknown seconds were up
      unknown from 2026-12-01 09:02:01 to 2026-12-01 09:03:00 (59s)
      unknown from 2026-12-01 09:04:01 to 2026-12-01 09:05:00 (59s)

    Broken probes: none

    Outages of api:
      #1 lasted 1m1s to 5m0s, with 1m1s counted as down
        began 2026-12-01 09:00:00 to 2026-12-01 09:03:00
        ended 2026-12-01 09:04:01 to 2026-12-01 09:05:00
        may have begun before the period

    Outages of web:
      #1 lasted 1m1s to 5m0s, with 1m1s counted as down
        began 2026-12-01 09:00:00 to 2026-12-01 09:03:00
        ended 2026-12-01 09:04:01 to 2026-12-01 09:05:00
        may have begun before the period

    Outages of db:
      #1 lasted 1m1s to 5m0s, with 1m1s counted as down
        began 2026-12-01 09:00:00 to 2026-12-01 09:03:00
        ended 2026-12-01 09:04:01 to 2026-12-01 09:05:00
        may have begun before the period

    Outages of mail:
      #1 lasted 1m1s to 5m0s, with 1m1s counted as down
        began 2026-12-01 09:00:00 to 2026-12-01 09:03:00
        ended 2026-12-01 09:04:01 to 2026-12-01 09:05:00
        may have begun before the period

    Outages of dns:
      #1 lasted 1m1s to 5m0s, with 1m1s counted as down
        began 2026-12-01 09:00:00 to 2026-12-01 09:03:00
        ended 2026-12-01 09:04:01 to 2026-12-01 09:05:00
        may have begun before the period

    """
  expect setup.with_targets(targets).with_maintenance(maintenance).run() == printed(expected)
}

test "an undecided service lists its five longest unknown stretches" {
  setup = Setup([drawn("+.+.+....+.+..+.+++++", "paris", "api")])
  targets = "service,target\napi,99\n"
  maintenance = """
    service,from,to
    api,2026-12-01T09:06:30Z,2026-12-01T09:07:00Z
    """
  expected = """
    Period: 2026-12-01 09:00:00 to 2026-12-01 09:20:00 UTC (1200 s)

    Service      Worst        Best  Up (s)  Down (s)  Unknown (s)
    api      20.50000%  100.00000%     246         0          954

    Against targets:
    Service    Verdict     Target      Worst        Best  Up (s)  Down (s)  Unknown (s)  Excused (s)  Budget (s)
    api      undecided  99.00000%  21.02564%  100.00000%     246         0          924           30          11

    api is undecided: it's met if at least 913 of its 924 unknown seconds were up
      unknown from 2026-12-01 09:11:01 to 2026-12-01 09:14:00 (2m59s)
      unknown from 2026-12-01 09:04:01 to 2026-12-01 09:06:30 (2m29s)
      unknown from 2026-12-01 09:07:00 to 2026-12-01 09:09:00 (2m0s)
      unknown from 2026-12-01 09:00:01 to 2026-12-01 09:02:00 (1m59s)
      unknown from 2026-12-01 09:02:01 to 2026-12-01 09:04:00 (1m59s)
      and 2 more

    Broken probes: none

    Outages: none

    """
  expect setup.with_targets(targets).with_maintenance(maintenance).run() == printed(expected)
}

// ## Maintenance

test "maintenance excuses an outage of its own service alone" {
  setup = Setup([drawn("+++xxx+++++", "paris tokyo", "api web")])
  targets = "service,target\napi,99.9\nweb,99.9%\n"
  maintenance = """
    service,from,to
    api,2026-12-01T09:02:00Z,2026-12-01T09:06:00Z
    """
  expected = """
    Period: 2026-12-01 09:00:00 to 2026-12-01 09:10:00 UTC (600 s)

    Service      Worst       Best  Up (s)  Down (s)  Unknown (s)
    api      60.16666%  79.83334%     361       121          118
    web      60.16666%  79.83334%     361       121          118

    Against targets:
    Service  Verdict     Target       Worst        Best  Up (s)  Down (s)  Unknown (s)  Excused (s)  Budget (s)
    api          met  99.90000%  100.00000%  100.00000%     360         0            0          240           0
    web       missed  99.90000%   60.16666%   79.83334%     361       121          118            0           0

    Broken probes: none

    Outages of api:
      #1 lasted 2m1s to 10m0s, with 2m1s counted as down
        began 2026-12-01 09:00:00 to 2026-12-01 09:03:00
        ended 2026-12-01 09:05:01 to 2026-12-01 09:10:00
        may have begun before the period
        may have gone on after the period
        2m1s of its down time is excused

    Outages of web:
      #1 lasted 2m1s to 10m0s, with 2m1s counted as down
        began 2026-12-01 09:00:00 to 2026-12-01 09:03:00
        ended 2026-12-01 09:05:01 to 2026-12-01 09:10:00
        may have begun before the period
        may have gone on after the period

    """
  expect setup.with_targets(targets).with_maintenance(maintenance).run() == printed(expected)
}

test "maintenance can excuse the whole period, and hides no broken probe" {
  setup = Setup([
    drawn("+xxxx+", "paris", "api web"),
    drawn("++++++", "tokyo", "api web"),
    drawn("......", "ohio", "db"),
  ])
  targets = "service,target\napi,99.9\ndb,99.9\n"
  maintenance = """
    service,from,to
    db,2026-12-01T09:00:00Z,2026-12-01T09:05:00Z
    *,2026-12-01T09:01:00Z,2026-12-01T09:04:30Z
    """
  expected = """
    Period: 2026-12-01 09:00:00 to 2026-12-01 09:05:00 UTC (300 s)

    Service       Worst        Best  Up (s)  Down (s)  Unknown (s)
    api      100.00000%  100.00000%     300         0            0
    web      100.00000%  100.00000%     300         0            0
    db         0.00000%  100.00000%       0         0          300

    Against targets:
    Service  Verdict     Target       Worst        Best  Up (s)  Down (s)  Unknown (s)  Excused (s)  Budget (s)
    api          met  99.90000%  100.00000%  100.00000%      90         0            0          210           0
    db       excused  99.90000%           -           -       0         0            0          300           0

    Broken probes:
      paris failed everything from 2026-12-01 09:01:00 to 2026-12-01 09:04:00

    Outages: none

    """
  expect setup.with_targets(targets).with_maintenance(maintenance).run() == printed(expected)
}

test "windows may overlap, have offsets or lie outside the period" {
  setup =
    Setup([drawn("xxxxxx+++++", "paris tokyo", "api"), drawn("+++++++++++", "paris tokyo", "web")])
  targets = "service,target,allowance\napi,90,\nweb,100,\n"
  maintenance = """
    service,from,to
    api,2026-12-01T10:01:00+01:00,2026-12-01T10:03:00+01:00
    *,2026-12-01T08:50:00Z,2026-12-01T09:02:00Z
    api,2026-12-01T09:01:30Z,2026-12-01T09:02:30Z
    web,2026-12-01T09:09:30Z,2026-12-01T09:30:00Z
    api,2026-12-01T09:10:00Z,2026-12-01T09:20:00Z
    """
  expected = """
    Period: 2026-12-01 09:00:00 to 2026-12-01 09:10:00 UTC (600 s)

    Service       Worst        Best  Up (s)  Down (s)  Unknown (s)
    api       40.00000%   49.83334%     240       301           59
    web      100.00000%  100.00000%     600         0            0

    Against targets:
    Service  Verdict      Target       Worst        Best  Up (s)  Down (s)  Unknown (s)  Excused (s)  Budget (s)
    api       missed   90.00000%   57.14285%   71.19048%     240       121           59          180          42
    web          met  100.00000%  100.00000%  100.00000%     450         0            0          150           0

    Broken probes: none

    Outages of api:
      #1 lasted 5m1s to 10m0s, with 5m1s counted as down
        began 2026-12-01 09:00:00 to 2026-12-01 09:00:00
        ended 2026-12-01 09:05:01 to 2026-12-01 09:10:00
        may have begun before the period
        may have gone on after the period
        3m0s of its down time is excused

    """
  expect setup.with_targets(targets).with_maintenance(maintenance).run() == printed(expected)
}

test "each allowance is spent on the period's earliest seconds" {
  setup = Setup([drawn("++++++xxx++", "paris tokyo", "api web db")])
  targets = "service,target,allowance\napi,95,4m\nweb,95,0s\ndb,95,1h\n"
  maintenance = """
    service,from,to
    *,2026-12-01T09:05:00Z,2026-12-01T09:09:00Z
    *,2026-12-01T08:00:00Z,2026-12-01T09:02:00Z
    """
  expected = """
    Period: 2026-12-01 09:00:00 to 2026-12-01 09:10:00 UTC (600 s)

    Service      Worst       Best  Up (s)  Down (s)  Unknown (s)
    api      60.16666%  79.83334%     361       121          118
    web      60.16666%  79.83334%     361       121          118
    db       60.16666%  79.83334%     361       121          118

    Against targets:
    Service  Verdict     Target       Worst        Best  Up (s)  Down (s)  Unknown (s)  Excused (s)  Budget (s)
    api       missed  95.00000%   66.66666%   83.05556%     240        61           59          240          18
    web       missed  95.00000%   60.16666%   79.83334%     361       121          118            0          30
    db           met  95.00000%  100.00000%  100.00000%     240         0            0          360          12

    Broken probes: none

    Outages of api:
      #1 lasted 2m1s to 4m59s, with 2m1s counted as down
        began 2026-12-01 09:05:01 to 2026-12-01 09:06:00
        ended 2026-12-01 09:08:01 to 2026-12-01 09:10:00
        may have gone on after the period
        1m0s of its down time is excused

    Outages of web:
      #1 lasted 2m1s to 4m59s, with 2m1s counted as down
        began 2026-12-01 09:05:01 to 2026-12-01 09:06:00
        ended 2026-12-01 09:08:01 to 2026-12-01 09:10:00
        may have gone on after the period

    Outages of db:
      #1 lasted 2m1s to 4m59s, with 2m1s counted as down
        began 2026-12-01 09:05:01 to 2026-12-01 09:06:00
        ended 2026-12-01 09:08:01 to 2026-12-01 09:10:00
        may have gone on after the period
        2m1s of its down time is excused

    """
  expect setup.with_targets(targets).with_maintenance(maintenance).run() == printed(expected)
}

test "a window for * is for every service, even if one is called that" {
  report = Setup([drawn("++xx++", "paris", "api web *")])
    .with_targets("service,target\napi,99\n*,99\n")
    .with_maintenance("service,from,to\n*,2026-12-01T00:00:00Z,2026-12-02T00:00:00Z")
    .run().stdout
  expect report.contains("\napi      excused ") and report.contains("\n*        excused ")
}
