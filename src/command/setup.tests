// The one way in which tests run the whole command, which they do on a simulated machine.
//
// A test about what the probes saw starts from `Setup([drawn(…), …])`, or uses `timed` for results
// that aren't evenly spaced. One about the files or the options starts from `sample()`, or from an
// empty `Setup {}`. It adds any other files, and then calls `run`.
import server/scenarios { CommandResult, run_command }
import /src/main

pub const checks_header = "probe,service,interval\n"
pub const results_header = "time,probe,service,result\n"

// `at` is in seconds after 09:00 on 2026-12-01.
data Row { at: Int, passed: Bool }

// Each of the probes checks each of the services, and they all report the same. Names are separated
// by spaces.
pub type Checks { probes: Text, services: Text, interval: Text, rows: List<Row>, end: Int }

// There's a mark for every `step` seconds from 09:00: `+` is a pass, `x` a failure and `.` no
// result.
pub fn drawn(
  drawing: Str,
  probes: Str,
  services: Str,
  interval: Str = "60s",
  step: Int = 60,
) -> Checks {
  var rows = List<Row>()
  for index, mark in drawing.bytes {
    if mark != '.' { rows.push(Row { at: index * step, passed: mark == '+' }) }
  }

  Checks { probes, services, interval, rows, end: (drawing.size - 1) * step }
}

// The results are at these seconds after 09:00, and the interval is a minute.
pub fn timed(passes: [Int], failures: [Int], probes: Str, services: Str) -> Checks {
  rows = passes.map(at => Row { at, passed: true }) + failures.map(at => Row { at, passed: false })
  Checks { probes, services, interval: "60s", rows, end: rows.map(row => row.at).max() else 0 }
}

fn time_at(second: Int) -> Text {
  "2026-12-01T09:{(second / 60).zero_pad(2)}:{(second % 60).zero_pad(2)}Z"
}

pub data File { name: Text, contents: List<u8> }

pub data Setup {
  files: List<File> = [],
  input: Text = "",
  named: List<Text> = [],  // each file on the command line, after any option that it belongs to
  period: Text = "",
}

// Writes checks.csv and results.csv. The period runs from 09:00 to the last mark or result.
pub fn Setup.new(all: [Checks]) -> Setup {
  var listed = copy checks_header, results = copy results_header, end = 0
  for checks in all {
    end = max(end, checks.end)
    for probe in checks.probes.words() {
      for service in checks.services.words() {
        listed.add("{probe},{service},{checks.interval}\n")
        for row in checks.rows {
          results.add(
            "{time_at(row.at)},{probe},{service},{if row.passed { "pass" } else { "fail" }}\n"
          )
        }
      }
    }
  }

  Setup {}.with_checks(listed).with_results(results).during(time_at(0), time_at(end))
}

pub const sample_checks = "probe,service,interval\nparis,api,1m\nparis,web,5m\n"
pub const sample_results = """
  time,probe,service,result
  2026-12-01T00:00:00Z,paris,api,pass
  2026-12-01T00:01:00Z,paris,api,pass
  2026-12-01T00:02:03Z,paris,api,fail
  2026-12-01T00:03:00Z,paris,api,fail
  2026-12-01T00:04:00Z,paris,api,pass
  2026-12-01T00:05:00Z,paris,api,pass
  """
pub const five_minutes = "--from 2026-12-01T00:00:00Z --to 2026-12-01T00:05:00Z"

// Has no period, so that a test can give any. The results cover `five_minutes`.
pub fn sample() -> Setup {
  Setup {}.with_checks(sample_checks).with_results(sample_results)
}

pub fn Setup.during(take self, from: Str, to: Str) -> Setup {
  Setup { ..self, period: "--from {from} --to {to}" }
}

// Puts a file on the disk, and leaves it to the test to name it.
pub fn Setup.with_file(take self, name: Str, contents: [u8]) -> Setup {
  @files.push(File { name, contents })
  self
}

// These put a file on the disk, and name it on the command line. The checks have to come first.
pub fn Setup.with_checks(take self, text: Str) -> Setup { @with_named("", "checks.csv", text) }

pub fn Setup.with_results(take self, text: Str, name: Str = "results.csv") -> Setup {
  @with_named("", name, text)
}

pub fn Setup.with_targets(take self, text: Str, name: Str = "targets.csv") -> Setup {
  @with_named("--targets", name, text)
}

pub fn Setup.with_maintenance(take self, text: Str, name: Str = "maintenance.csv") -> Setup {
  @with_named("--maintenance", name, text)
}

fn Setup.with_named(take self, option: Str, name: Str, text: Str) -> Setup {
  @named.push("{option} {name}")
  @with_file(name, text)
}

// Gives the command these results on its standard input.
pub fn Setup.with_piped_results(take self, text: Str) -> Setup {
  Setup { ..self, input: text, named: @named + ["-"] }
}

// Runs `scene` on a machine that has the files.
pub fn Setup.play(self, scene: fn()) {
  files: List<(Str, [u8])> = @files.map(file => (file.name[..], file.contents[..]))
  scenarios.run(main.main, autostart: false, files: files, scene)
}

pub fn Setup.run(self, arguments: Str = "") -> CommandResult {
  var outcome = CommandResult {}
  @play(() => {
    outcome = run_command("{@named.join(" ")} {@period} {arguments}", input: @input)
  })

  outcome
}

pub fn printed(report: Str) -> CommandResult { CommandResult { stdout: report } }

pub fn refusal(exit_code: u8, message: Str) -> CommandResult {
  CommandResult { exit_code, stderr: "outages: {message}\n" }
}
