// These tests run the real main on a simulated machine.
import server/scenarios { CommandResult, run_command, start_command }
import ./command/setup { refusal }

const checks = "probe,service,interval\nparis,api,1m\nparis,web,5m\n"
const header = "time,probe,service,result\n"
const results = """
  time,probe,service,result
  2026-12-01T00:00:00Z,paris,api,pass
  2026-12-01T00:01:00Z,paris,api,pass
  2026-12-01T00:02:03Z,paris,api,fail
  2026-12-01T00:03:00Z,paris,api,fail
  2026-12-01T00:04:00Z,paris,api,pass
  2026-12-01T00:05:00Z,paris,api,pass
  """
const five_minutes = "--from 2026-12-01T00:00:00Z --to 2026-12-01T00:05:00Z"

fn with_tool(scene: fn()) {
  scenarios.run(main, autostart: false, files: [("checks", checks), ("results", results)], scene)
}

test "without grace, a result that's three seconds late confirms nothing" with scenarios {
  with_tool(() => {
    late = "{header}2026-12-01T00:00:00Z,paris,api,pass\n2026-12-01T00:01:03Z,paris,api,pass\n"
    expect run_command("checks - {five_minutes}", input: late).stdout.contains(" 64 ")
    expect run_command("checks - {five_minutes} --grace 0s", input: late).stdout.contains(" 2 ")
  })
}

test "--flap says how long a recovery may be" with scenarios {
  with_tool(() => {
    again = "{header}2026-12-01T00:04:30Z,paris,api,fail\n"
    command = "checks results - {five_minutes}"
    expect run_command("{command} --flap 89s", input: again).stdout.contains("#1 lasted 2m28s")
    expect run_command("{command} --flap 88s", input: again).stdout.contains("#2 lasted 1s")
  })
}

test "a month runs to the start of the next" with scenarios {
  with_tool(() => {
    expect run_command("checks results --month 2028-02").stdout
      .starts_with("Period: 2028-02-01 00:00:00 to 2028-03-01 00:00:00 UTC (2505600 s)\n")
    expect run_command("checks results --month 9999-12").stdout.contains("(2678400 s)")
  })
}

test "mistakes in the options" with scenarios {
  with_tool(() => {
    for options in ["", "--from 2026-12-01T00:00:00Z", "--month 2026-12 {five_minutes}"] {
      expect run_command("checks results {options}")
        == refusal(2, "give either --month, or both --from and --to")
    }

    expect run_command("checks results --from 2026-12-01T00:00:00Z --to 2026-12-01T00:00:00Z")
      == refusal(2, "--from has to be before --to")
    expect run_command("checks results --from 2026-12-01T00:00:00Z --to 2026-12-01T00:00:00.5Z")
      == refusal(2, "--to has to be a whole second in the years 0 to 9999")
    expect run_command("checks results --month 2026-12 --grace=-1s")
      == refusal(2, "--grace has to be a length of time, such as 250ms, 30s or 1h30m (see --help)")
    expect run_command("checks results --month 2026-12 --grace 1.5s")
      == refusal(2, "--grace has to be whole seconds")
    expect run_command("checks --month 2026-12").exit_code == 2
  })
}

test "a reader that goes away ends the tool with 141" with scenarios {
  with_tool(() => {
    process = start_command("checks results --month 2026-12")
    process.close_output()
    expect process.wait_for_exit(1m) == 141
  })
}

// Writes a result for each minute, where `+` is a pass, `x` a failure and `.` no result.
fn each_minute(probe: Str, service: Str, drawing: Str, hour: Int = 0) -> Text {
  var rows = ""
  for minute, mark in drawing.bytes {
    if mark == '.' { continue }
    outcome = if mark == '+' { "pass" } else { "fail" }
    at = "2026-12-01T{hour.zero_pad(2)}:{minute.zero_pad(2)}:00Z"
    rows.add("{at},{probe},{service},{outcome}\n")
  }

  rows
}

test "an outage that flaps across an edge of the period says so on both sides" with scenarios {
  rows = header + each_minute("paris", "api", "+++++++xxx+++xxx+++++++")
  with_tool(() => {
    earlier = "checks - --from 2026-12-01T00:00:00Z --to 2026-12-01T00:11:00Z"
    expect run_command(earlier, input: rows).stdout.ends_with("""
      Outages of api:
        #1 lasted 2m1s to 4m59s, with 2m1s counted as down
          began 2026-12-01 00:06:01 to 2026-12-01 00:07:00
          ended 2026-12-01 00:09:01 to 2026-12-01 00:11:00
          may have gone on after the period

      """)

    later = "checks - --from 2026-12-01T00:11:00Z --to 2026-12-01T00:22:00Z"
    expect run_command(later, input: rows).stdout.ends_with("""
      Outages of api:
        #1 lasted 2m1s to 5m0s, with 2m1s counted as down
          began 2026-12-01 00:11:00 to 2026-12-01 00:13:00
          ended 2026-12-01 00:15:01 to 2026-12-01 00:16:00
          may have begun before the period

      """)
  })
}

test "--brief is read as --flap is, and is in the help" with scenarios {
  with_tool(() => {
    expect run_command("checks results {five_minutes} --brief 1500ms")
      == refusal(2, "--brief has to be whole seconds")
    expect run_command("checks results {five_minutes} --brief=-1s")
      == refusal(2, "--brief has to be a length of time, such as 250ms, 30s or 1h30m (see --help)")
    expect run_command("--help").stdout.contains("--brief LENGTH      fold outages")
  })
}

const ten_minutes = "--from 2026-12-01T09:00:00Z --to 2026-12-01T09:10:00Z"

test "the help says which options can be repeated" with scenarios {
  with_tool(() => {
    repeated = run_command("--help").stdout.lines().filter(line => line.contains("can be repeated"))
    expect repeated.map(line => "{line.trim().cut(' ').0}") == ["--targets", "--maintenance"]
  })
}

test "other repeated options take their last value" with scenarios {
  with_tool(() => {
    last = "{five_minutes} --grace 0s --flap 0s --brief 1h"
    expect run_command("checks results {ten_minutes} --grace 1m --flap 1h --brief 0s {last}")
      == CommandResult { stdout: run_command("checks results {last}").stdout }
  })
}
