// The command line and the files. No other module reads or prints anything.
import cli
import io
import system
import time
import ./input { Input }
import ./report
import ./sheet { Columns, Mistake, Sheet }
import ./span { Length, Second, Span }

type Files = List<cli.FileOrDash> where it.size > 0

// Turns probe results into outages, and the best and worst availability that they allow.
data Options {
  checks: cli.File,             // CSV with the columns probe,service,interval
  results: Files,               // CSV with the columns time,probe,service,result
  month: time.YearMonth?,       // the month to report on, in UTC
  from: Moment?,                // or the start of another period
  to: Moment?,                  // and its end
  grace: Duration = 5s,         // how late a result may be
  flap: Duration = 5m,          // the longest recovery that doesn't end an outage
  brief: Duration = 0s,         // fold outages that were surely shorter than this into one line
  targets: List<cli.File>,      // CSV with the columns service,target and optionally allowance
  maintenance: List<cli.File>,  // CSV with the columns service,from,to
}

Options is cli.Cli {
  checks as "CHECKS",
  results as "RESULTS",
  month as "--month YYYY-MM",
  from as "--from TIME",
  to as "--to TIME",
  grace as "--grace LENGTH",
  flap as "--flap LENGTH",
  brief as "--brief LENGTH",
  targets as "--targets FILE",
  maintenance as "--maintenance FILE"
}

type Failure = bad_usage(Text) | bad_input(Text) | unreadable(Text)

// ## The options

// What the options ask for, in whole seconds.
data Settings { period: Span, grace: Length, flap_window: Length, brief_limit: Length }

fn check_options(options: Options) -> Settings {
  settings = Settings {
    period: reporting_period(options),
    grace: length_option("--grace", options.grace),
    flap_window: length_option("--flap", options.flap),
    brief_limit: length_option("--brief", options.brief),
  }

  if not options.maintenance.is_empty() and options.targets.is_empty() {
    fail Failure.bad_usage("--maintenance needs --targets")
  }

  settings
}

spec fn is_asked_for(options: Options, period: Span) -> Bool {
  match (options.month, options.from, options.to) {
    (some(month), none, none) => period.start == month.first_day().start_of_day().seconds()
      and period.end == month.last_day().start_of_day().seconds() + 86_400
    (none, some(from), some(to)) =>
      period.start * 1_000_000 == from.micros() and period.end * 1_000_000 == to.micros()
    else => false
  }
}

fn reporting_period(options: Options) -> Span {
  claim if succeeds { is_asked_for(options, result) }

  (from, to) = match (options.month, options.from, options.to) {
    (some(month), none, none) =>
      (month.first_day().start_of_day(), month.last_day().start_of_day() + 24h)
    (none, some(first), some(last)) => (first, last)
    else => fail Failure.bad_usage("give either --month, or both --from and --to")
  }

  if from >= to { fail Failure.bad_usage("--from has to be before --to") }

  Span { start: second_option("--from", from), end: second_option("--to", to) }
}

fn second_option(name: Str, moment: Moment) -> Second {
  if moment.micros() % 1_000_000 == 0 and Second.of(moment.seconds()) is some(second) {
    return second
  }

  fail Failure.bad_usage("{name} has to be a whole second in the years 0 to 9999")
}

fn length_option(name: Str, duration: Duration) -> Length {
  span.whole_seconds(duration) else fail Failure.bad_usage("{name} has to be whole seconds")
}

// ## The files

fn read_files(options: Options) -> Input {
  var gathered = Input.new()
  read_list(options.checks, "checks", input.check_columns, row => gathered.add_check(row))
  for file in options.targets {
    read_list(file, "targets", input.target_columns, row => gathered.add_target(row))
  }

  for file in options.maintenance {
    each_row(file.path(), file.text(), input.window_columns, row => gathered.add_window(row))
  }

  for file in options.results {
    each_row(file.path(), file.text(), input.result_columns, row => gathered.add_result(row))
  }

  gathered
}

// Reads a file that has to list at least one of its `items`.
fn read_list(file: cli.File, items: Str, columns: Columns, handle: fn(Sheet) fails Mistake) {
  var is_empty = true
  each_row(file.path(), file.text(), columns, row => {
    is_empty = false
    handle(row)
  })

  if is_empty { fail Failure.bad_input("{file.text()}: it lists no {items}") }
}

// Reads standard input if there's no path.
fn each_row(path: Path?, name: Str, columns: Columns, handle: fn(Sheet) fails Mistake) {
  var rows = Sheet.new(columns)
  {
    io.reader_or_stdin(path).each_line(line => if rows.add_line(line) { handle(rows) })
    rows.finish()
  } catch e {
    match e {
      Mistake(mistake) => fail Failure.bad_input("{name}:{mistake.line}: {mistake.message}")
      io.Error(error) => fail Failure.unreadable("{error}")
    }
  }
}

// ## The report

spec fn was_read(file_name: Str, expected: Columns) -> Bool {
  any each_row(_, name, columns) returned _ { name == file_name and columns == expected }
}

fn make_report(options: Options) -> Text {
  claim before Input.into_services(_, grace) { grace * 1_000_000 == options.grace.micros() }
  claim before report.write(services, period, flap_window, brief_limit) {
    (last Input.into_services returned gathered and gathered == services)
      and is_asked_for(options, period)
      and flap_window * 1_000_000 == options.flap.micros()
      and brief_limit * 1_000_000 == options.brief.micros()
  }

  claim if succeeds { last report.write returned text and text == result }

  // A report never leaves out a file that the command line names.
  claim before report.write(_) {
    was_read(options.checks.text(), input.check_columns)
      and (every file in options.targets { was_read(file.text(), input.target_columns) })
      and (every file in options.maintenance { was_read(file.text(), input.window_columns) })
      and every file in options.results { was_read(file.text(), input.result_columns) }
  }

  Settings { period, grace, flap_window, brief_limit } = check_options(options)
  services = read_files(options).into_services(grace)
  report.write(services, period, flap_window, brief_limit)
}

fn complain(exit_code: u8, message: Str) -> u8 {
  io.report(exit_code, "outages: {system.unquoted_line(message)}")
}

fn main() -> u8 {
  // What it prints is the report, and a mistake prints none.
  claim every make_report returned report_text {
    if result == 0 { io.printed() == report_text.bytes }
  }

  claim before io.with_stdout(_) { make_report returned _ }

  // It only succeeds without a report if the command line was answered, as --help is.
  claim if result == 0 { make_report returned _ or cli.report returned 0 }

  options = cli.read<Options>("outages") catch e { return cli.report(e) }
  text = make_report(options) catch failure {
    return match failure {
      :bad_input(message) => complain(1, message)
      :bad_usage(message) | :unreadable(message) => complain(2, message)
    }
  }

  io.with_stdout(add => add(text)) catch e { return complain(3, "the report is incomplete: {e}") }

  0
}
