// The command line. The other tests of the whole command are in command/, with a file for each
// subject, and command/setup.tests says how to write one. model/ compares it with a slow model.
import server/scenarios { start_command }
import ./command/setup { Setup, five_minutes, printed, refusal, sample, sample_checks }

with scenarios

test "a month runs to the start of the next" {
  expect sample()
    .run("--month 2028-02").stdout
    .starts_with("Period: 2028-02-01 00:00:00 to 2028-03-01 00:00:00 UTC (2505600 s)\n")
  expect sample().run("--month 9999-12").stdout.contains("(2678400 s)")
}

test "mistakes in the options" {
  for options in ["", "--from 2026-12-01T00:00:00Z", "--month 2026-12 {five_minutes}"] {
    expect sample().run(options) == refusal(2, "give either --month, or both --from and --to")
  }

  expect sample().run("--from 2026-12-01T00:00:00Z --to 2026-12-01T00:00:00Z")
    == refusal(2, "--from has to be before --to")
  expect sample().run("--from 2026-12-01T00:00:00Z --to 2026-12-01T00:00:00.5Z")
    == refusal(2, "--to has to be a whole second in the years 0 to 9999")
  expect sample().run("--month 2026-12 --grace=-1s")
    == refusal(2, "--grace has to be a length of time, such as 250ms, 30s or 1h30m (see --help)")
  expect sample().run("--month 2026-12 --grace 1.5s")
    == refusal(2, "--grace has to be whole seconds")
  expect Setup {}.with_checks(sample_checks).run("--month 2026-12").exit_code == 2
}

test "--brief is read as --flap is, and is in the help" {
  expect sample().run("{five_minutes} --brief 1500ms")
    == refusal(2, "--brief has to be whole seconds")
  expect sample().run("{five_minutes} --brief=-1s")
    == refusal(2, "--brief has to be a length of time, such as 250ms, 30s or 1h30m (see --help)")
  expect Setup {}.run("--help").stdout.contains("--brief LENGTH      fold outages")
}

test "the help says which options can be repeated" {
  help = Setup {}.run("--help").stdout
  repeated = help.lines().filter(line => line.contains("can be repeated"))
  expect repeated.map(line => "{line.trim().cut(' ').0}") == ["--targets", "--maintenance"]
}

test "other repeated options take their last value" {
  first = "--from 2026-12-01T09:00:00Z --to 2026-12-01T09:10:00Z --grace 1m --flap 1h --brief 0s"
  last = "{five_minutes} --grace 0s --flap 0s --brief 1h"
  expect sample().run("{first} {last}") == printed(sample().run(last).stdout)
}

test "a reader that goes away ends the tool with 141" {
  sample().play(() => {
    process = start_command("checks.csv results.csv --month 2026-12")
    process.close_output()
    expect process.wait_for_exit(1m) == 141
  })
}
