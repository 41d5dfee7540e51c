fn each_row(text: Str, columns: Columns, handle: fn(Sheet) fails Mistake) {
  var rows = Sheet.new(columns)
  for line in text.lines() {
    if rows.add_line(line) { handle(rows) }
  }

  rows.finish()
}

fn load(checks: Str, results: Str) -> List<Service> {
  var input = Input.new()
  each_row(checks, check_columns, row => input.add_check(row))
  each_row(results, result_columns, row => input.add_result(row))
  input.into_services(5)
}

// Returns the mistake that these rows have, below good headers.
fn mistake_in(checks: Str, results: Str = "") -> Text {
  _ = load("probe,service,interval\n{checks}", "time,probe,service,result\n{results}") catch e {
    return "{e.line}: {e.message}"
  }

  "none"
}

test "columns are found by name, and times are taken to the second in UTC" {
  results = """
    result,latency,service,probe,time
    FAIL,,api, paris ,1970-01-01T01:01:00.9+01:00

    pass,12,"api",paris,1970-01-01T00:00:00Z
    """
  [service] = load("service,interval,probe\napi,1m,paris", results) else panic("one service")
  expect service.checks[0].series.fresh_for == 65
  expect service.checks[0].series.results
    == [Result { at: 0, outcome: :passed }, Result { at: 60, outcome: :failed }]
}

test "a header has to have every column" {
  message: Text = "expected a header with the columns probe,service,interval"
  expect load(each("", "probe,service", "a,api,1m"), "") fails Mistake { line: 1, message }
}

test "a column that's used can't be there twice" {
  expect load("probe,service,interval,service", "") fails Mistake {
    line: 1,
    message: "two columns are called service",
  }
}

test "columns that aren't used may share a name" {
  results = "id,time,probe,id,service,result\n1,1970-01-01T00:00:00Z,a,2,api,pass"
  [service] = load("probe,service,interval\na,api,1m", results) else panic("one service")
  expect service.checks[0].series.results == [Result { at: 0, outcome: :passed }]
}

type Column = id | note | probe | service | interval

test "other columns change nothing, and one that's used may only be there once" (
  extras: List<(Column, u8)>,
) {
  var names: List<Text> = ["probe", "service", "interval"], cells: List<Text> = ["a", "api", "1m"]
  for (column, position) in extras {
    at = Int(position) % (names.size + 1)
    names.insert(at, column.name)
    cells.insert(at, "5m")
  }

  checks = "{names.join(",")}\n{cells.join(",")}"
  results = "time,probe,service,result"
  if extras.any(((column, _)) => column is :probe | :service | :interval) {
    expect load(checks, results) fails Mistake { line: 1, .. }
  } else {
    [service] = load(checks, results) else panic("one service")
    [check] = service.checks else panic("one check")
    expect check.probe == "a" and service.name == "api" and check.series.fresh_for == 65
  }
}

test "an interval is whole seconds, with a unit" {
  expect mistake_in("a,api,{each("0s", "-1m", "1.5s", "60", "", "99999999y")}")
    == "2: the interval has to be one or more whole seconds, such as 30s or 5m"
}

test "mistakes in the checks" {
  expect mistake_in("a,api,1m\na,api,2m") == "3: the check of api by a is listed twice"
  expect mistake_in(",api,1m") == "2: the probe needs a name, with no control characters"
  expect mistake_in("a,\"x\ny\",1m") == "2: the service needs a name, with no control characters"
  expect mistake_in("a,\"api,1m") == "2: a quote isn't closed"
}

test "mistakes in the results" {
  checks = "a,api,1m"
  expect mistake_in(checks, "2026-12-01T00:00:00,a,api,pass")
    == "2: the time has to be like 2026-12-01T08:30:00Z, with Z or an offset"
  expect mistake_in(checks, "2026-12-01T00:00:00Z,a,api,pa")
    == "2: the result has to be pass or fail"
  expect mistake_in(checks, "2026-12-01T00:00:00Z,a,web,pass") == `2: no check is listed for "web"`
  expect mistake_in(checks, "2026-12-01T00:00:00Z,b,api,pass")
    == `2: "b" isn't listed as checking api`
  expect mistake_in(checks, "2026-12-01T00:00:00Z,a,api").starts_with("2: ")
}

// Returns the contracts of api and web.
fn load_contracts(targets: Str, windows: Str = "") -> List<Contract?> {
  var input = Input.new()
  each_row("probe,service,interval\na,api,1m\na,web,1m", check_columns, row => input.add_check(row))
  each_row(targets, target_columns, row => input.add_target(row))
  each_row("service,from,to\n{windows}", window_columns, row => input.add_window(row))
  input.into_services(5).map(service => service.contract)
}

fn mistake_in_targets(rows: Str) -> Text {
  _ = load_contracts("service,target,allowance\n{rows}") catch e { return "{e.line}: {e.message}" }
  "none"
}

test "a target goes to its own service, with any allowance" {
  expect load_contracts("allowance,target,service\n 4m ,99.9%,web")
    == [none, Contract { target: 99.9, allowance: 240 }]
  expect load_contracts("service,target,allowance\nweb,0,0s\napi,100, ")
    == [Contract { target: 100 }, Contract { target: 0, allowance: 0 }]
  expect load_contracts("service,target\napi,99.99999") == [Contract { target: 99.99999 }, none]
}

test "every target reads back as it's printed" (target: Target) {
  expect parse_target("{target}{each("", "%")}") == target
}

test "a target is a plain decimal from 0 to 100, with at most five places" {
  not_plain = ["", "%", "+99", "-0", "1e2", "9.9e1", ".5", "99.", "9.9.9", "99 %", "99%%", "9_9"]
  out_of_range = ["100.00001", "99999999999999999999", "99.999999", "99.900000"]
  expect mistake_in_targets("api,{each(not_plain[..] + out_of_range)},")
    == "2: the target has to be like 99.9, from 0 to 100 with at most five places"
}

test "other mistakes in the targets" {
  expect mistake_in_targets("apo,99,") == `2: no check is listed for "apo"`
  expect mistake_in_targets("*,99,") == `2: no check is listed for "*"`
  expect mistake_in_targets("api,99,\napi,99,") == "3: api already has a target"
  expect mistake_in_targets("api,99,{each("-1m", "1.5s", "60", "none", "99999999y")}")
    == "2: the allowance has to be whole seconds, such as 0s or 4h, or empty"
  expect load_contracts("service,allowance,target,allowance") fails Mistake {
    line: 1,
    message: "two columns are called allowance",
  }
}

test "a window goes to its own service, or to all, with its times taken to the second in UTC" {
  windows = """
    web,1970-01-01T01:00:01.9+01:00,1970-01-01T00:00:02.9Z
    *,1970-01-01T00:00:05Z,1970-01-01T00:00:09Z
    """
  common_windows: Frozen<List<Span>> = Frozen.of([Span { start: 5, end: 9 }])
  expect load_contracts("service,target\napi,99\nweb,98", windows) == [
    Contract { target: 99, common_windows },
    Contract { target: 98, own_windows: [Span { start: 1, end: 2 }], common_windows },
  ]
}

test "a window is kept if it's read before its service's target" {
  var input = Input.new()
  each_row("probe,service,interval\na,api,1m", check_columns, row => input.add_check(row))
  windows = "service,from,to\napi,1970-01-01T00:00:01Z,1970-01-01T00:00:02Z"
  each_row(windows, window_columns, row => input.add_window(row))
  each_row("service,target\napi,99", target_columns, row => input.add_target(row))
  expect input.into_services(5)[0].contract
    == Contract { target: 99, own_windows: [Span { start: 1, end: 2 }] }
}

// Only api has a target.
fn mistake_in_windows(rows: Str) -> Text {
  _ = load_contracts("service,target\napi,99", rows) catch e { return "{e.line}: {e.message}" }
  "none"
}

test "mistakes in the windows, whether or not the service has a target" {
  service = each("api", "web", "*")
  minute = "2026-12-01T09:00"
  expect mistake_in_windows("apo,{minute}:00Z,{minute}:01Z") == `2: no check is listed for "apo"`
  expect mistake_in_windows("{service},{minute}:01.1Z,{minute}:{each("00", "01.1", "01.9")}Z")
    == "2: from has to be in an earlier second than to"
  for times in ["{minute}:00,{minute}:01Z", "{minute}:00Z,"] {
    expect mistake_in_windows("{service},{times}")
      == "2: the time has to be like 2026-12-01T08:30:00Z, with Z or an offset"
  }
}

// ## Headings

type Slip = insert(u8, Char) | drop(u8) | capitalize(u8)

fn mistyped(word: Str, slips: [Slip]) -> Text {
  var letters = word.char_list()
  for slip in slips {
    match slip {
      :insert(at, char) => letters.insert(Int(at) % (letters.size + 1), char)
      :drop(at) => if not letters.is_empty() { letters.remove(Int(at) % letters.size) }
      :capitalize(at) => if edit letters.get(Int(at) % word.size) is some(letter) {
        letter = letter.upper_ascii()
      }
    }
  }

  letters.map(letter => "{letter}").join("")
}

test "however its heading is typed, an allowance is kept or the file is refused" (
  slips: List<Slip>,
  position: u8,
  has_owner: Bool,
) {
  var names: List<Text> = ["service", "target"], cells: List<Text> = ["api", "99"]
  if has_owner {
    names.push("owner")
    cells.push("shop")
  }

  heading = mistyped("allowance", slips)
  at = Int(position) % (names.size + 1)
  names.insert(at, `"` + heading.replace(`"`, `""`) + `"`)
  cells.insert(at, "4m")

  targets = "{names.join(",")}\n{cells.join(",")}"
  if heading.trim() == "allowance" {
    expect load_contracts(targets) == [Contract { target: 99, allowance: 240 }, none]
  } else {
    expect load_contracts(targets) fails Mistake { line: 1, .. }
  }
}

type Padding = Int where 0 <= it <= 3

// Takes the paddings in turn, for one side of a heading each.
fn padded(header: Str, paddings: [Padding; 8]) -> Text {
  blanks = paddings[..].map(padding => ["", " ", "   ", "\t"][padding])
  names = header.split(',').list()
  List.filled_by(names.size, at => "{blanks[2 * at]}{names[at]}{blanks[2 * at + 1]}").join(",")
}

test "spaces around a heading don't matter in any file" (paddings: [Padding; 8]) {
  var input = Input.new()
  checks = "{padded("probe,service,interval", paddings)}\na,api,1m"
  each_row(checks, check_columns, row => input.add_check(row))
  targets = "{padded("service,target,allowance", paddings)}\napi,99,4m"
  each_row(targets, target_columns, row => input.add_target(row))
  windows = "{padded("service,from,to", paddings)}\napi,1970-01-01T00:00:01Z,1970-01-01T00:00:02Z"
  each_row(windows, window_columns, row => input.add_window(row))
  results = "{padded("time,probe,service,result", paddings)}\n1970-01-01T00:00:00Z,a,api,pass"
  each_row(results, result_columns, row => input.add_result(row))

  [service] = input.into_services(5) else panic("one service")
  [check] = service.checks else panic("one check")
  expect check.probe == "a" and service.name == "api" and check.series.fresh_for == 65
  expect check.series.results == [Result { at: 0, outcome: :passed }]
  expect service.contract
    == Contract { target: 99, allowance: 240, own_windows: [Span { start: 1, end: 2 }] }

  // A padded heading is the same column, so it can't be there twice.
  expect load_contracts("{padded("service,target,allowance,allowance", paddings)}") fails Mistake {
    line: 1,
    message: "two columns are called allowance",
  }
}
