import ./model/rules { episode_around }
import ./sketch { sketch }

// With a probe that checks every second, `+` is an up second, `x` a down one and `?` unknown.
// The `margin` seconds on each side of the drawing were up.
fn outages_in(drawing: Str, flap_window: Length, margin: Length = 99) -> List<Outage> {
  line = Timeline.new([sketch(1, drawing)], Span { start: 0, end: drawing.size })
  find(line, Span { start: -margin, end: drawing.size + margin }, flap_window)
}

fn outage(
  shortest: (Int, Int),
  longest: (Int, Int),
  down: Length,
  has_flapped: Bool = false,
) -> Outage {
  Outage {
    shortest: Span { start: shortest.0, end: shortest.1 },
    longest: Span { start: longest.0, end: longest.1 },
    down,
    has_flapped,
  }
}

test "the unknown seconds around an outage are its bounds" {
  expect outages_in("++??xxx?++", 0) == [outage((4, 7), (2, 8), 3)]
}

test "unknown seconds alone aren't an outage" { expect outages_in("+???+", 5).is_empty() }

test "a recovery is joined up to the flap window, and no further" {
  expect outages_in("+x++x+", 2) == [outage((1, 5), (1, 5), 2, has_flapped: true)]
  expect outages_in("+x++x+", 1) == [outage((1, 2), (1, 2), 1), outage((4, 5), (4, 5), 1)]
}

test "a short silence inside an outage isn't flapping" {
  expect outages_in("+x??x+", 2) == [outage((1, 5), (1, 5), 2)]
}

test "outages on both sides of a long silence may be one" {
  expect outages_in("+x????x+", 2) == [outage((1, 2), (1, 7), 1), outage((6, 7), (1, 7), 1)]
}

test "a nearby unknown second may have been a flap" {
  expect outages_in("?+++?+x+", 2) == [outage((6, 7), (4, 7), 1)]
}

test "a recovery that crosses an edge of the period ends an outage only if it's long enough" {
  expect outages_in("++x++", 3, margin: 1) == [outage((2, 3), (0, 5), 1)]
  expect outages_in("++x++", 3, margin: 2) == [outage((2, 3), (2, 3), 1)]
}

table Truth   | mark: Str | was_down: Bool {
  up          | "+"       | false
  down        | "x"       | true
  unseen_up   | "?"       | false
  unseen_down | "?"       | true
}

type SmallWindow = Int where 0 <= it <= 3

test "the bounds hold whatever happened in the unknown seconds, and are tight" (
  seconds: List<Truth>,
  flap_window: SmallWindow,
) {
  if seconds.is_empty() { return }
  for found in outages_in(seconds.map(each => each.mark).join(""), flap_window) {
    inside = found.shortest.start
    actual = episode_around(seconds.map(each => each.was_down), inside, flap_window)
    expect found.longest.covers(actual) and actual.covers(found.shortest)
    expect found.down == seconds[inside..found.shortest.end].count(each => each == :down)
    expect found.has_flapped == seconds[inside..found.shortest.end].has(:up)
    expect found.shortest == episode_around(seconds.map(each => each == :down), inside, flap_window)
    expect found.longest == episode_around(seconds.map(each => each != :up), inside, flap_window)
  }
}
