// The command line. The other tests of the whole command are in command/, with a file for each
// subject, and command/setup.tests says how to write one. model/ compares it with a slow model.
import server/scenarios { start_command }
import ./command/setup {
  Setup, checks_header, five_minutes, printed, refusal, results_header, sample, sample_checks,
  timed,
}

with scenarios

test "a month runs to the start of the next" {
  expect sample()
    .run("--month 2028-02").stdout
    .starts_with("Period: 2028-02-01 00:00:00 to 2028-03-01 00:00:00 UTC (2505600 s)\n")
  expect sample().run("--month 9999-12").stdout.contains("(2678400 s)")
}

test "a leap month has its 29th day, and the results on each side vouch for its edges" {
  var results = "{results_header}2028-01-31T12:00:00Z,paris,api,pass\n"
  for day in 1..=28 {
    results.add("2028-02-{day.zero_pad(2)}T12:00:00Z,paris,api,pass\n")
  }

  for day in ["02-29", "03-01", "03-02"] { results.add("2028-{day}T12:00:00Z,paris,api,fail\n") }
  results.add("2028-03-03T12:00:00Z,paris,api,pass\n")
  setup = Setup {}.with_checks("{checks_header}paris,api,86400s\n").with_results(results)
  expected = """
    Period: 2028-02-01 00:00:00 to 2028-03-01 00:00:00 UTC (2505600 s)

    Service      Worst       Best   Up (s)  Down (s)  Unknown (s)
    api      94.82762%  98.27587%  2376001     43200        86399

    Broken probes: none

    Outages of api:
      #1 lasted 12h0m0s to 35h59m59s, with 12h0m0s counted as down
        began 2028-02-28 12:00:01 to 2028-02-29 12:00:00
        ended 2028-03-01 00:00:00 to 2028-03-01 00:00:00
        may have gone on after the period

    """
  expect setup.run("--month 2028-02") == printed(expected)
}

test "mistakes in the options" {
  from = "--from 2026-12-01T09:00:00Z"
  for options in ["", "{from}", "--month 2026-12 {from}", "--month 2026-12 {five_minutes}"] {
    expect sample().run(options) == refusal(2, "give either --month, or both --from and --to")
  }

  expect sample().run("--from 2026-12-01T00:00:00Z --to 2026-12-01T00:00:00Z")
    == refusal(2, "--from has to be before --to")
  expect sample().run("--from 2026-12-01T00:00:00Z --to 2026-12-01T00:00:00.5Z")
    == refusal(2, "--to has to be a whole second in the years 0 to 9999")
  expect sample().run("--month 2026-12 --grace=-1s")
    == refusal(2, "--grace has to be a length of time, such as 250ms, 30s or 1h30m (see --help)")
  expect sample().run("--month 2026-12 --grace 1.5s")
    == refusal(2, "--grace has to be whole seconds")
  expect Setup {}.with_checks(sample_checks).run("--month 2026-12").exit_code == 2
}

test "--brief is read as --flap is, and is in the help" {
  expect sample().run("{five_minutes} --brief 1500ms")
    == refusal(2, "--brief has to be whole seconds")
  expect sample().run("{five_minutes} --brief=-1s")
    == refusal(2, "--brief has to be a length of time, such as 250ms, 30s or 1h30m (see --help)")
  expect Setup {}.run("--help").stdout.contains("--brief LENGTH      fold outages")
}

test "the help says which options can be repeated" {
  help = Setup {}.run("--help").stdout
  repeated = help.lines().filter(line => line.contains("can be repeated"))
  expect repeated.map(line => "{line.trim().cut(' ').0}") == ["--targets", "--maintenance"]
}

test "other repeated options take their last value" {
  first = "--from 2026-12-01T09:00:00Z --to 2026-12-01T09:10:00Z --grace 1m --flap 1h --brief 0s"
  last = "{five_minutes} --grace 0s --flap 0s --brief 1h"
  expect sample().run("{first} {last}") == printed(sample().run(last).stdout)
}

test "the last --grace decides which results are on time" {
  setup = Setup([timed(passes: [0, 75, 135, 211, 271], failures: [], "paris", "api")])
  expected = """
    Period: 2026-12-01 09:00:00 to 2026-12-01 09:04:31 UTC (271 s)

    Service      Worst        Best  Up (s)  Down (s)  Unknown (s)
    api      72.32472%  100.00000%     196         0           75

    Broken probes: none

    Outages: none

    """
  expect setup.run("--grace 1m --grace 15s") == printed(expected)
}

test "a reader that goes away ends the tool with 141" {
  sample().play(() => {
    process = start_command("checks.csv results.csv --month 2026-12")
    process.close_output()
    expect process.wait_for_exit(1m) == 141
  })
}
