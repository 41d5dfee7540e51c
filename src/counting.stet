// Lemmas about counts, which know nothing of probes or services.

// If the seconds from `start` to `end` all pass a count's test, it grows by all of them. If they
// all fail it, it doesn't grow.
pub proof fn count_steady(
  from: Int,
  start: Int,
  end: Int,
  is_member: fn(Int) -> Bool,
  passes: Bool,
) {
  require from <= start <= end, every second in start..end { is_member(second) == passes }
  claim range_list(from, end).count(is_member)
    == range_list(from, start).count(is_member) + if passes { end - start } else { 0 }
  decreases end - start

  if start < end { count_steady(from, start, end - 1, is_member, passes) }
}

// If each item of `xs` that passes `f` has one in the same place in `ys` that passes `g`, then `ys`
// has at least as many.
pub proof fn count_at_most<A: Exact, B: Exact>(
  xs: [A],
  ys: [B],
  f: fn(A) -> Bool,
  g: fn(B) -> Bool,
) {
  require xs.size == ys.size,
    every i, x in xs {
      if f(x) { g(ys[i]) }
    }

  claim xs.count(f) <= ys.count(g)
}

// Likewise, if the one in `ys` may pass either of two tests.
pub proof fn count_at_most_either<A: Exact, B: Exact>(
  xs: [A],
  ys: [B],
  f: fn(A) -> Bool,
  g: fn(B) -> Bool,
  h: fn(B) -> Bool,
) {
  require xs.size == ys.size,
    every i, x in xs {
      if f(x) { g(ys[i]) or h(ys[i]) }
    }

  claim xs.count(f) <= ys.count(g) + ys.count(h)
}
