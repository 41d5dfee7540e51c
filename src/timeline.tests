import ./sketch { sketch }

table mark(state: State) -> Str {
  :up      => "+"
  :down    => "x"
  :unknown => "?"
}

// Returns the state of each second, in order.
pub fn states_of(line: Timeline) -> List<State> {
  line.stretches.flat_map(each => List.filled(each.span.length(), each.state))
}

// Draws the state at each of the first `seconds` seconds.
fn draw(probes: [Series], seconds: Second) -> Text {
  timeline = Timeline.new(probes, Span { start: 0, end: seconds })
  states_of(timeline).map(state => mark(state)).join("")
}

test "the seconds between a pass and a failure are unknown" {
  expect draw([sketch(3, "+..+..x..x..+..+")], 16) == "++++??xxxx??++++"
}

test "silence is unknown, before, between and after the results" {
  expect draw([sketch(3, "..+..+.....+..+..")], 17) == "??++++?????++++??"
  expect draw([], 3) == "???"
}

test "one probe covers for another that has stopped" {
  stopped = sketch(2, "+.+.......")
  working = sketch(3, "+..+..+..+")
  expect draw([stopped, working], 10) == "++++++++++"
}

test "a probe that always fails is outvoted, even if it reports first" {
  stuck = sketch(3, "x..x..x..x..")
  first = sketch(3, ".+..+..+..+.")
  other = sketch(3, "..+..+..+..+")
  expect draw([stuck, first, other], 11) == "??+++++++++"
}

test "a short outage that two probes see in turn is down" {
  early = sketch(4, "+...x...+...+")
  later = sketch(4, ".+...x...+...")
  slow = sketch(12, "+...........+")
  expect draw([early, later, slow], 10) == "++???x??++"
}

test "results outside the period vouch for its edges" {
  timeline = Timeline.new([sketch(4, "+...+...x...x")], Span { start: 2, end: 10 })
  expect timeline.totals() == Totals { up: 3, down: 2, unknown: 3 }
}

test "the longest period takes no longer than a short one" {
  period = Span { start: -62_167_219_200, end: 253_402_300_799 }
  expect Timeline.new([sketch(1, "+x")], period).totals()
    == Totals { up: 1, down: 1, unknown: period.length() - 2 }
}
