// These tests run the real main on a simulated machine.
import server/scenarios { CommandResult, run_command, start_command }
import ./command/setup { refusal }

const checks = "probe,service,interval\nparis,api,1m\nparis,web,5m\n"
const header = "time,probe,service,result\n"
const results = """
  time,probe,service,result
  2026-12-01T00:00:00Z,paris,api,pass
  2026-12-01T00:01:00Z,paris,api,pass
  2026-12-01T00:02:03Z,paris,api,fail
  2026-12-01T00:03:00Z,paris,api,fail
  2026-12-01T00:04:00Z,paris,api,pass
  2026-12-01T00:05:00Z,paris,api,pass
  """
const five_minutes = "--from 2026-12-01T00:00:00Z --to 2026-12-01T00:05:00Z"

fn with_tool(scene: fn()) {
  scenarios.run(main, autostart: false, files: [("checks", checks), ("results", results)], scene)
}

test "a report, in which a service with no results is unknown" with scenarios {
  expected = """
    Period: 2026-12-01 00:00:00 to 2026-12-01 00:05:00 UTC (300 s)

    Service      Worst        Best  Up (s)  Down (s)  Unknown (s)
    api      40.33333%   80.66667%     121        58          121
    web       0.00000%  100.00000%       0         0          300

    Broken probes: none

    Outages of api:
      #1 lasted 58s to 5m0s, with 58s counted as down
        began 2026-12-01 00:00:00 to 2026-12-01 00:02:03
        ended 2026-12-01 00:03:01 to 2026-12-01 00:05:00
        may have begun before the period
        may have gone on after the period

    """
  with_tool(() => {
    expect run_command("checks results {five_minutes}") == CommandResult { stdout: expected }
    expect run_command("checks - {five_minutes}", input: results).stdout == expected
    expect run_command("checks results results {five_minutes}").stdout == expected
  })
}

test "without grace, a result that's three seconds late confirms nothing" with scenarios {
  with_tool(() => {
    late = "{header}2026-12-01T00:00:00Z,paris,api,pass\n2026-12-01T00:01:03Z,paris,api,pass\n"
    expect run_command("checks - {five_minutes}", input: late).stdout.contains(" 64 ")
    expect run_command("checks - {five_minutes} --grace 0s", input: late).stdout.contains(" 2 ")
  })
}

test "--flap says how long a recovery may be" with scenarios {
  with_tool(() => {
    again = "{header}2026-12-01T00:04:30Z,paris,api,fail\n"
    command = "checks results - {five_minutes}"
    expect run_command("{command} --flap 89s", input: again).stdout.contains("#1 lasted 2m28s")
    expect run_command("{command} --flap 88s", input: again).stdout.contains("#2 lasted 1s")
  })
}

test "a month runs to the start of the next" with scenarios {
  with_tool(() => {
    expect run_command("checks results --month 2028-02").stdout
      .starts_with("Period: 2028-02-01 00:00:00 to 2028-03-01 00:00:00 UTC (2505600 s)\n")
    expect run_command("checks results --month 9999-12").stdout.contains("(2678400 s)")
  })
}

test "mistakes in the options" with scenarios {
  with_tool(() => {
    for options in ["", "--from 2026-12-01T00:00:00Z", "--month 2026-12 {five_minutes}"] {
      expect run_command("checks results {options}")
        == refusal(2, "give either --month, or both --from and --to")
    }

    expect run_command("checks results --from 2026-12-01T00:00:00Z --to 2026-12-01T00:00:00Z")
      == refusal(2, "--from has to be before --to")
    expect run_command("checks results --from 2026-12-01T00:00:00Z --to 2026-12-01T00:00:00.5Z")
      == refusal(2, "--to has to be a whole second in the years 0 to 9999")
    expect run_command("checks results --month 2026-12 --grace=-1s")
      == refusal(2, "--grace has to be a length of time, such as 250ms, 30s or 1h30m (see --help)")
    expect run_command("checks results --month 2026-12 --grace 1.5s")
      == refusal(2, "--grace has to be whole seconds")
    expect run_command("checks --month 2026-12").exit_code == 2
  })
}

test "mistakes in the files print no report" with scenarios {
  with_tool(() => {
    expect run_command("checks gone --month 2026-12")
      == refusal(2, `"gone": no such file or folder`)
    expect run_command("results checks --month 2026-12")
      == refusal(1, "results:1: expected a header with the columns probe,service,interval")
    expect run_command("checks - --month 2026-12", input: "{header}2026-12-01T00:00:00Z,paris,api,")
      == refusal(1, "-:2: the result has to be pass or fail")

    scenarios.write_file("empty", "probe,service,interval\n")
    expect run_command("empty results --month 2026-12") == refusal(1, "empty: it lists no checks")
  })
}

test "damaged results give a report or a refusal" (position: u16, new_byte: u8?) with scenarios {
  var damaged = copy results.bytes
  index = Int(position) % damaged.size
  if new_byte is some(byte) { damaged[index] = byte } else { damaged.truncate(index) }
  with_tool(() => {
    scenarios.write_file("damaged", damaged)
    run = run_command("checks damaged --month 2026-12")
    expect (run.exit_code, run.stdout.is_empty(), run.stderr.is_empty()) is (0, false, true)
      | (1, true, false)
  })
}

test "a reader that goes away ends the tool with 141" with scenarios {
  with_tool(() => {
    process = start_command("checks results --month 2026-12")
    process.close_output()
    expect process.wait_for_exit(1m) == 141
  })
}

// Writes a result for each minute, where `+` is a pass, `x` a failure and `.` no result.
fn each_minute(probe: Str, service: Str, drawing: Str, hour: Int = 0) -> Text {
  var rows = ""
  for minute, mark in drawing.bytes {
    if mark == '.' { continue }
    outcome = if mark == '+' { "pass" } else { "fail" }
    at = "2026-12-01T{hour.zero_pad(2)}:{minute.zero_pad(2)}:00Z"
    rows.add("{at},{probe},{service},{outcome}\n")
  }

  rows
}

test "an outage that flaps across an edge of the period says so on both sides" with scenarios {
  rows = header + each_minute("paris", "api", "+++++++xxx+++xxx+++++++")
  with_tool(() => {
    earlier = "checks - --from 2026-12-01T00:00:00Z --to 2026-12-01T00:11:00Z"
    expect run_command(earlier, input: rows).stdout.ends_with("""
      Outages of api:
        #1 lasted 2m1s to 4m59s, with 2m1s counted as down
          began 2026-12-01 00:06:01 to 2026-12-01 00:07:00
          ended 2026-12-01 00:09:01 to 2026-12-01 00:11:00
          may have gone on after the period

      """)

    later = "checks - --from 2026-12-01T00:11:00Z --to 2026-12-01T00:22:00Z"
    expect run_command(later, input: rows).stdout.ends_with("""
      Outages of api:
        #1 lasted 2m1s to 5m0s, with 2m1s counted as down
          began 2026-12-01 00:11:00 to 2026-12-01 00:13:00
          ended 2026-12-01 00:15:01 to 2026-12-01 00:16:00
          may have begun before the period

      """)
  })
}

test "mistakes in the targets print no report" with scenarios {
  with_tool(() => {
    command = "checks results {five_minutes} --targets targets"
    expect run_command(command) == refusal(2, `"targets": no such file or folder`)

    scenarios.write_file("targets", "service,target\n")
    expect run_command(command) == refusal(1, "targets: it lists no targets")

    scenarios.write_file("targets", "service,target\napi,99\napi,98\n")
    expect run_command(command) == refusal(1, "targets:3: api already has a target")
  })
}

test "maintenance needs targets and listed services, but no rows" with scenarios {
  windows = """
    service,from,to
    api,2026-12-01T09:00:00Z,2026-12-01T09:01:00Z
    apo,2026-12-01T11:00:00Z,2026-12-01T12:00:00Z
    """
  with_tool(() => {
    scenarios.write_file("targets", "service,target\napi,99.9\n")
    judged = "checks results {five_minutes} --targets targets"
    command = "{judged} --maintenance maintenance.csv"
    expect run_command(command) == refusal(2, `"maintenance.csv": no such file or folder`)

    scenarios.write_file("maintenance.csv", windows)
    expect run_command(command) == refusal(1, `maintenance.csv:3: no check is listed for "apo"`)

    scenarios.write_file("maintenance.csv", "service,from,to\n")
    expect run_command(command) == CommandResult { stdout: run_command(judged).stdout }
    expect run_command("checks results {five_minutes} --maintenance maintenance.csv")
      == refusal(2, "--maintenance needs --targets")
  })
}

test "--brief is read as --flap is, and is in the help" with scenarios {
  with_tool(() => {
    expect run_command("checks results {five_minutes} --brief 1500ms")
      == refusal(2, "--brief has to be whole seconds")
    expect run_command("checks results {five_minutes} --brief=-1s")
      == refusal(2, "--brief has to be a length of time, such as 250ms, 30s or 1h30m (see --help)")
    expect run_command("--help").stdout.contains("--brief LENGTH      fold outages")
  })
}

// ## Headings

// Runs the command on ten minutes from 09:00. From 09:02 to 09:06, paris and tokyo fail `services`.
fn run_on_outage(services: [Str], files: [(Str, Str)], options: Str) -> CommandResult {
  var listed = "probe,service,interval\n", rows = copy header
  for service in services {
    for probe in ["paris", "tokyo"] {
      listed.add("{probe},{service},60s\n")
      rows.add(each_minute(probe, service, "++xxxxx++++", hour: 9))
    }
  }

  scenarios.write_file("listed", listed)
  for (name, text) in files { scenarios.write_file(name, text) }
  run_command("listed - {ten_minutes} {options}", input: rows)
}

const ten_minutes = "--from 2026-12-01T09:00:00Z --to 2026-12-01T09:10:00Z"
const seven_minute_plan = "service,from,to\napi,2026-12-01T09:01:00Z,2026-12-01T09:08:00Z\n"

fn run_with_targets(targets: Str) -> CommandResult {
  files = [("targets.csv", targets), ("plan.csv", seven_minute_plan)]
  run_on_outage(["api"], files, "--targets targets.csv --maintenance plan.csv")
}

test "a space after the heading allowance doesn't lift the limit" with scenarios {
  expected = """
    Period: 2026-12-01 09:00:00 to 2026-12-01 09:10:00 UTC (600 s)

    Service      Worst       Best  Up (s)  Down (s)  Unknown (s)
    api      40.16666%  59.83334%     241       241          118

    Against targets:
    Service  Verdict     Target      Worst       Best  Up (s)  Down (s)  Unknown (s)  Excused (s)  Budget (s)
    api       missed  95.00000%  50.00000%  62.29167%     240       181           59          120          24

    Broken probes: none

    Outages of api:
      #1 lasted 4m1s to 10m0s, with 4m1s counted as down
        began 2026-12-01 09:00:00 to 2026-12-01 09:02:00
        ended 2026-12-01 09:06:01 to 2026-12-01 09:10:00
        may have begun before the period
        may have gone on after the period
        1m0s of its down time is excused

    """
  with_tool(() => {
    expect run_with_targets("service,target,allowance \napi,95,2m\n")
      == CommandResult { stdout: expected }
  })
}

test "a misspelt heading allowance is a mistake" with scenarios {
  advice = "add an allowance column, which may be empty, or have no column but service,target"
  with_tool(() => {
    for heading in ["allowence", "Allowance", ""] {
      expect run_with_targets("service,target,{heading}\napi,95,2m\n")
        == refusal(1, "targets.csv:1: {advice}")
    }
  })
}

// ## Repeated options

test "every targets and maintenance file is read, each with its own header" with scenarios {
  teams = """
    service,from,to
    api,2026-12-01T09:01:00Z,2026-12-01T09:04:00Z
    web,2026-12-01T09:01:00Z,2026-12-01T09:03:00Z
    """
  files = [
    ("gold.csv", "service,owner,target,allowance\nweb,shop,95,\n"),
    ("silver.csv", "allowance,target,service\n4m,95,api\n"),
    ("network.csv", " service , from , to\n*,2026-12-01T09:03:00Z,2026-12-01T09:08:00Z\n"),
    ("teams.csv", teams),
  ]
  expected = """
    Period: 2026-12-01 09:00:00 to 2026-12-01 09:10:00 UTC (600 s)

    Service      Worst       Best  Up (s)  Down (s)  Unknown (s)
    api      40.16666%  59.83334%     241       241          118
    web      40.16666%  59.83334%     241       241          118

    Against targets:
    Service  Verdict     Target       Worst        Best  Up (s)  Down (s)  Unknown (s)  Excused (s)  Budget (s)
    api       missed  95.00000%   66.66666%   83.05556%     240        61           59          240          18
    web          met  95.00000%  100.00000%  100.00000%     180         0            0          420           9

    Broken probes: none

    Outages of api:
      #1 lasted 4m1s to 10m0s, with 4m1s counted as down
        began 2026-12-01 09:00:00 to 2026-12-01 09:02:00
        ended 2026-12-01 09:06:01 to 2026-12-01 09:10:00
        may have begun before the period
        may have gone on after the period
        3m0s of its down time is excused

    Outages of web:
      #1 lasted 4m1s to 10m0s, with 4m1s counted as down
        began 2026-12-01 09:00:00 to 2026-12-01 09:02:00
        ended 2026-12-01 09:06:01 to 2026-12-01 09:10:00
        may have begun before the period
        may have gone on after the period
        4m1s of its down time is excused

    """
  targets = "--targets gold.csv --targets silver.csv"
  maintenance = "--maintenance network.csv --maintenance teams.csv"
  with_tool(() => {
    expect run_on_outage(["api", "web"], files, "{targets} {maintenance}")
      == CommandResult { stdout: expected }
  })
}

test "a mistake in any of several files is reported in that file" with scenarios {
  files = [
    ("targets.csv", "service,target\napi,99.9\n"),
    ("more.csv", "service,target\napi,95\n"),
    ("empty.csv", "service,target\n"),
    ("plan.csv", seven_minute_plan),
  ]
  (options, expected) = each(
    (
      "--targets targets.csv --targets more.csv",
      refusal(1, "more.csv:2: api already has a target"),
    ),
    ("--targets empty.csv --targets targets.csv", refusal(1, "empty.csv: it lists no targets")),
    ("--targets targets.csv --targets empty.csv", refusal(1, "empty.csv: it lists no targets")),
    (
      "--targets targets.csv --maintenance gone.csv --maintenance plan.csv",
      refusal(2, `"gone.csv": no such file or folder`),
    ),
  )
  with_tool(() => { expect run_on_outage(["api"], files, options) == expected })
}

test "the help says which options can be repeated" with scenarios {
  with_tool(() => {
    repeated = run_command("--help").stdout.lines().filter(line => line.contains("can be repeated"))
    expect repeated.map(line => "{line.trim().cut(' ').0}") == ["--targets", "--maintenance"]
  })
}

test "other repeated options take their last value" with scenarios {
  with_tool(() => {
    last = "{five_minutes} --grace 0s --flap 0s --brief 1h"
    expect run_command("checks results {ten_minutes} --grace 1m --flap 1h --brief 0s {last}")
      == CommandResult { stdout: run_command("checks results {last}").stdout }
  })
}
