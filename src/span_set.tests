fn set_of(members: [Bool]) -> SpanSet {
  var set = SpanSet.new()
  for second, is_member in members {
    if is_member { set.add(Span { start: second, end: second + 1 }) }
  }

  set
}

// There's a character for each second from 0, and `#` marks those in the set.
fn drawn(drawing: Str) -> SpanSet { set_of(drawing.bytes.map(mark => mark == '#')) }

test "spans that adjoin are joined" {
  expect drawn("###.#").spans == [Span { start: 0, end: 3 }, Span { start: 4, end: 5 }]
}

test "removing seconds can split, trim or drop a span" {
  expect drawn("#####.##.#.##").without(drawn("..#....#####.")) == drawn("##.##.#.....#")
}

test "removing agrees with going second by second" (seconds: List<(Bool, Bool)>) {
  expect set_of(seconds.map(each => each.0)).without(set_of(seconds.map(each => each.1)))
    == set_of(seconds.map(each => each.0 and not each.1))
}

test "counting agrees with going second by second" (members: [Bool; 10]) {
  for start in 0..members.size {
    for end in start + 1..=members.size {
      expect set_of(members).count_in(Span { start, end })
        == members[start..end].count(each => each)
    }
  }
}
