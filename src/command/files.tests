// How the command reads its files, and reports mistakes in them. input.tests has the rules for each
// kind of cell and heading.
import server/scenarios
import ./setup {
  Setup, checks_header, drawn, five_minutes, printed, refusal, results_header, sample,
  sample_checks, sample_results,
}

with scenarios

const seven_minute_plan = "service,from,to\napi,2026-12-01T09:01:00Z,2026-12-01T09:08:00Z\n"

fn outage_of(services: Str) -> Setup { Setup([drawn("++xxxxx++++", "paris tokyo", services)]) }

// ## Checks and results

test "a report, in which a service with no results is unknown" {
  expected = """
    Period: 2026-12-01 00:00:00 to 2026-12-01 00:05:00 UTC (300 s)

    Service      Worst        Best  Up (s)  Down (s)  Unknown (s)
    api      40.33333%   80.66667%     121        58          121
    web       0.00000%  100.00000%       0         0          300

    Broken probes: none

    Outages of api:
      #1 lasted 58s to 5m0s, with 58s counted as down
        began 2026-12-01 00:00:00 to 2026-12-01 00:02:03
        ended 2026-12-01 00:03:01 to 2026-12-01 00:05:00
        may have begun before the period
        may have gone on after the period

    """
  piped = Setup {}.with_checks(sample_checks).with_piped_results(sample_results)
  expect sample().run(five_minutes) == printed(expected)
  expect piped.run(five_minutes) == printed(expected)
  expect sample().run("results.csv {five_minutes}") == printed(expected)
}

test "piped results join a file's, whatever their columns, order, offsets and repeats" {
  piped = """
    result,service,probe,ms,time
    PASS,api,tokyo,12,2026-12-01T18:05:00+09:00
    pass,api,tokyo,12,2026-12-01T18:00:00+09:00
    Fail,api,tokyo,12,2026-12-01T18:03:00.9+09:00
    pass,api,tokyo,12,2026-12-01T18:01:00+09:00
    pass,api,tokyo,12,2026-12-01T18:02:00.1+09:00
    fail,api,tokyo,12,2026-12-01T18:02:00.7+09:00
    pass,api,tokyo,12,2026-12-01T18:04:00+09:00
    pass,api,tokyo,12,2026-12-01T18:00:00+09:00
    """
  setup = Setup([drawn("++xx++", "paris", "api"), drawn("......", "tokyo", "api")])
  expected = """
    Period: 2026-12-01 09:00:00 to 2026-12-01 09:05:00 UTC (300 s)

    Service      Worst       Best  Up (s)  Down (s)  Unknown (s)
    api      40.33333%  79.66667%     121        61          118

    Broken probes: none

    Outages of api:
      #1 lasted 1m1s to 2m59s, with 1m1s counted as down
        began 2026-12-01 09:01:01 to 2026-12-01 09:02:00
        ended 2026-12-01 09:03:01 to 2026-12-01 09:04:00

    """
  expect setup.with_piped_results(piped).run("--flap 0s") == printed(expected)
}

test "mistakes in the files print no report" {
  listed = Setup {}.with_checks(sample_checks)
  expect listed.run("gone --month 2026-12") == refusal(2, `"gone": no such file or folder`)
  expect listed.with_piped_results("{results_header}2026-12-01T00:00:00Z,paris,api,")
      .run("--month 2026-12")
    == refusal(1, "-:2: the result has to be pass or fail")

  swapped = Setup {}.with_results(sample_results).with_checks(sample_checks)
  expect swapped.run("--month 2026-12")
    == refusal(1, "results.csv:1: expected a header with the columns probe,service,interval")

  unlisted = Setup {}.with_checks(checks_header).with_results(sample_results)
  expect unlisted.run("--month 2026-12") == refusal(1, "checks.csv: it lists no checks")
}

test "a result from a probe that isn't listed is a mistake" {
  results = """
    time,probe,service,result
    2026-12-01T09:00:00Z,paris,api,pass
    2026-12-01T09:00:00Z,tokyo,api,pass
    2026-12-01T09:01:00Z,paris,api,pass
    2026-12-01T09:01:00Z,tokyo,api,pass
    2026-12-01T09:02:00Z,paris,api,pass
    2026-12-01T09:02:00Z,tokyo,api,pass
    2026-12-01T09:02:00Z,ohio,api,pass
    """
  setup =
    Setup {}.with_checks("{checks_header}paris,api,60s\ntokyo,api,60s\n").with_results(results)
  expect setup.during("2026-12-01T09:00:00Z", "2026-12-01T09:02:00Z").run()
    == refusal(1, `results.csv:8: "ohio" isn't listed as checking api`)
}

test "damaged results give a report or a refusal" (position: u16, new_byte: u8?) {
  var damaged = copy sample_results.bytes
  index = Int(position) % damaged.size
  if new_byte is some(byte) { damaged[index] = byte } else { damaged.truncate(index) }
  setup = Setup {}.with_checks(sample_checks).with_file("damaged", damaged)
  outcome = setup.run("damaged --month 2026-12")
  expect (outcome.exit_code, outcome.stdout.is_empty(), outcome.stderr.is_empty()) is (
    0,
    false,
    true,
  ) | (1, true, false)
}

// ## Targets and maintenance

test "mistakes in the targets print no report" {
  expect sample().run("{five_minutes} --targets gone")
    == refusal(2, `"gone": no such file or folder`)
  expect sample().with_targets("service,target\n").run(five_minutes)
    == refusal(1, "targets.csv: it lists no targets")
  expect sample().with_targets("service,target\napi,99\napi,98\n").run(five_minutes)
    == refusal(1, "targets.csv:3: api already has a target")
}

test "maintenance needs targets and listed services, but no rows" {
  windows = """
    service,from,to
    api,2026-12-01T09:00:00Z,2026-12-01T09:01:00Z
    apo,2026-12-01T11:00:00Z,2026-12-01T12:00:00Z
    """
  judged = sample().with_targets("service,target\napi,99.9\n")
  expect judged.run("{five_minutes} --maintenance gone.csv")
    == refusal(2, `"gone.csv": no such file or folder`)
  expect judged.with_maintenance(windows).run(five_minutes)
    == refusal(1, `maintenance.csv:3: no check is listed for "apo"`)
  expect judged.with_maintenance("service,from,to\n").run(five_minutes)
    == printed(judged.run(five_minutes).stdout)
  expect sample().with_maintenance("service,from,to\n").run(five_minutes)
    == refusal(2, "--maintenance needs --targets")
}

test "a space after the heading allowance doesn't lift the limit" {
  setup = outage_of("api")
    .with_targets("service,target,allowance \napi,95,2m\n")
    .with_maintenance(seven_minute_plan)
  expected = """
    Period: 2026-12-01 09:00:00 to 2026-12-01 09:10:00 UTC (600 s)

    Service      Worst       Best  Up (s)  Down (s)  Unknown (s)
    api      40.16666%  59.83334%     241       241          118

    Against targets:
    Service  Verdict     Target      Worst       Best  Up (s)  Down (s)  Unknown (s)  Excused (s)  Budget (s)
    api       missed  95.00000%  50.00000%  62.29167%     240       181           59          120          24

    Broken probes: none

    Outages of api:
      #1 lasted 4m1s to 10m0s, with 4m1s counted as down
        began 2026-12-01 09:00:00 to 2026-12-01 09:02:00
        ended 2026-12-01 09:06:01 to 2026-12-01 09:10:00
        may have begun before the period
        may have gone on after the period
        1m0s of its down time is excused

    """
  expect setup.run() == printed(expected)
}

test "a misspelt heading allowance is a mistake" {
  setup = outage_of("api")
    .with_targets("service,target,{each("allowence", "Allowance", "")}\napi,95,2m\n")
    .with_maintenance(seven_minute_plan)
  advice = "add an allowance column, which may be empty, or have no column but service,target"
  expect setup.run() == refusal(1, "targets.csv:1: {advice}")
}

// ## Several files of one kind

test "every targets and maintenance file is read, each with its own header" {
  network = " service , from , to\n*,2026-12-01T09:03:00Z,2026-12-01T09:08:00Z\n"
  teams = """
    service,from,to
    api,2026-12-01T09:01:00Z,2026-12-01T09:04:00Z
    web,2026-12-01T09:01:00Z,2026-12-01T09:03:00Z
    """
  setup = outage_of("api web")
    .with_targets("service,owner,target,allowance\nweb,shop,95,\n", "gold.csv")
    .with_targets("allowance,target,service\n4m,95,api\n", "silver.csv")
    .with_maintenance(network, "network.csv")
    .with_maintenance(teams, "teams.csv")
  expected = """
    Period: 2026-12-01 09:00:00 to 2026-12-01 09:10:00 UTC (600 s)

    Service      Worst       Best  Up (s)  Down (s)  Unknown (s)
    api      40.16666%  59.83334%     241       241          118
    web      40.16666%  59.83334%     241       241          118

    Against targets:
    Service  Verdict     Target       Worst        Best  Up (s)  Down (s)  Unknown (s)  Excused (s)  Budget (s)
    api       missed  95.00000%   66.66666%   83.05556%     240        61           59          240          18
    web          met  95.00000%  100.00000%  100.00000%     180         0            0          420           9

    Broken probes: none

    Outages of api:
      #1 lasted 4m1s to 10m0s, with 4m1s counted as down
        began 2026-12-01 09:00:00 to 2026-12-01 09:02:00
        ended 2026-12-01 09:06:01 to 2026-12-01 09:10:00
        may have begun before the period
        may have gone on after the period
        3m0s of its down time is excused

    Outages of web:
      #1 lasted 4m1s to 10m0s, with 4m1s counted as down
        began 2026-12-01 09:00:00 to 2026-12-01 09:02:00
        ended 2026-12-01 09:06:01 to 2026-12-01 09:10:00
        may have begun before the period
        may have gone on after the period
        4m1s of its down time is excused

    """
  expect setup.run() == printed(expected)
}

test "a mistake in any of several files is reported in that file" {
  setup = outage_of("api")
    .with_file("targets.csv", "service,target\napi,99.9\n")
    .with_file("more.csv", "service,target\napi,95\n")
    .with_file("empty.csv", "service,target\n")
    .with_file("plan.csv", seven_minute_plan)
  no_targets = refusal(1, "empty.csv: it lists no targets")
  expect setup.run("--targets targets.csv --targets more.csv")
    == refusal(1, "more.csv:2: api already has a target")
  expect setup.run("--targets empty.csv --targets targets.csv") == no_targets
  expect setup.run("--targets targets.csv --targets empty.csv") == no_targets
  expect setup.run("--targets targets.csv --maintenance gone.csv --maintenance plan.csv")
    == refusal(2, `"gone.csv": no such file or folder`)
}
