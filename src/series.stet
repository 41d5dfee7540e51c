// One probe's results for one service, and what they say about any given second.
import ./span { Length, Second, Span }

// A broken probe's failure is `discounted`. It has no vote for down, but can keep a second from
// being up. It keeps its place in the series, or the pass before it would be the latest again.
pub type Outcome = failed | passed | discounted

pub data Result { at: Second, outcome: Outcome }

// A result is fresh for `fresh_for` seconds, counting its own.
pub type Series { pub readonly fresh_for: Int, pub readonly results: List<Result> }
  where 1 <= fresh_for <= 1 << 42
  claim every i in 0..@results.size {
    every j in 0..i { @results[j].at < @results[i].at }
  }

// Takes results in any order. Of several in one second, it keeps a failure if there is one.
pub fn Series.new(interval: Length, grace: Length, take results: List<Result>) -> Series {
  require interval >= 1
  claim result.fresh_for == interval + grace

  // No result is made up, and no second loses its evidence.
  claim every one in result.results { (old results).has(one) }
  claim every given in old results {
    any one in result.results { one.at == given.at }
  }

  // A failure wins over a pass in the same second.
  claim every given in old results {
    if given.outcome == :failed { result.results.has(given) }
  }

  results.sort_by_int(each => each.at * 2 + if each.outcome is :failed { 0 } else { 1 })

  var kept = List<Result>()
  for index, each in results {
    invariant every one in kept { results[..index].has(one) }

    if kept.last() is some(last) and last.at >= each.at { continue }
    kept.push(each)
  }

  Series { fresh_for: interval + grace, results: kept }
}

// Returns how many results came in this second or before it.
pub fn Series.count_through(self, second: Int) -> Size {
  claim result <= @results.size
  claim every i in 0..@results.size { (@results[i].at <= second) == (i < result) }

  @results.partition_point(each => each.at <= second)
}

pub spec fn results_in(series: Series, start: Int, end: Int) -> [Result] {
  series.results.filter(each => start <= each.at < end)
}

pub fn Series.during(self, window: Span) -> [Result] {
  claim result == results_in(self, window.start, window.end)
  claim every each in result { window.has(each.at) and @results.has(each) }

  @results[@count_through(window.start - 1)..@count_through(window.end - 1)]
}

// What a probe says about one second, from either side of it.
pub data Reading {
  latest: Outcome?,  // its latest result, if that's still fresh
  next: Outcome?,    // its result in this second, or else its next one if that's near and on time
  is_new: Bool,      // whether it has a result in this very second
}

// Whether the probe's latest result at this second is fresh, and has this outcome.
pub spec fn says(series: Series, second: Int, outcome: Outcome) -> Bool {
  any i in 0..series.results.size {
    series.results[i].outcome == outcome
      and 0 <= second - series.results[i].at < series.fresh_for
      and (i + 1 == series.results.size or series.results[i + 1].at > second)
  }
}

// Whether the probe's first result from this second on has this outcome, and is near and on time.
// It's late if the result before it is fresh now, but goes stale before it comes.
pub spec fn says_next(series: Series, second: Int, outcome: Outcome) -> Bool {
  any i in 0..series.results.size {
    series.results[i].outcome == outcome
      and 0 <= series.results[i].at - second < series.fresh_for
      and (i == 0 or series.results[i - 1].at < second)
      and not (i > 0
        and second < series.results[i - 1].at + series.fresh_for < series.results[i].at)
  }
}

// Whether the probe gave this outcome in this very second.
pub spec fn reports(series: Series, second: Int, outcome: Outcome) -> Bool {
  any each in series.results { each.at == second and each.outcome == outcome }
}

pub fn Series.reading(self, second: Second) -> Reading {
  claim every outcome: Outcome { (result.latest == outcome) == says(self, second, outcome) }
  claim every outcome: Outcome { (result.next == outcome) == says_next(self, second, outcome) }
  claim (result.is_new and result.latest == :failed) == reports(self, second, :failed)

  count = @count_through(second)
  following = @results.get(count)
  if @results.get(count - 1) is some(latest) and second - latest.at < @fresh_for {
    if latest.at == second {
      return Reading { latest: latest.outcome, next: latest.outcome, is_new: true }
    }

    // A late result can't confirm the one before it, since a check was missed between them.
    if following is some(next) and next.at - latest.at <= @fresh_for {
      return Reading { latest: latest.outcome, next: next.outcome, is_new: false }
    }

    return Reading { latest: latest.outcome, next: none, is_new: false }
  }

  if following is some(next) and next.at - second < @fresh_for {
    return Reading { latest: none, next: next.outcome, is_new: false }
  }

  Reading { latest: none, next: none, is_new: false }
}

// Returns the next second at which the reading may differ, or `limit` if that comes first.
pub fn Series.steady_until(self, second: Second, limit: Second) -> Second {
  require second < limit
  claim second < result <= limit
  claim every later: Second {
    if second <= later < result { @reading(later) == @reading(second) }
  }

  count = @count_through(second)
  var until: Int = limit
  if @results.get(count - 1) is some(latest) {
    if latest.at == second { return second + 1 }
    stale_at = latest.at + @fresh_for
    if second < stale_at { until = min(until, stale_at) }
  }

  if @results.get(count) is some(next) {
    near_at = next.at - @fresh_for + 1
    until = min(until, if second < near_at { near_at } else { next.at })
  }

  until
}

// Returns the first second from this one on in which the latest result is fresh and has the
// outcome, or `limit` if that comes first.
pub fn Series.first_saying(self, outcome: Outcome, second: Second, limit: Second) -> Second {
  require second < limit
  claim second <= result <= limit and (result == limit or says(self, result, outcome))
  claim every earlier in second..result { not says(self, earlier, outcome) }

  if @reading(second).latest == outcome { return second }
  @during(Span { start: second, end: limit }).first_where(each => each.outcome == outcome)?.at
    else limit
}

// Discounts the failures in `spans`, which have to be in order.
pub fn Series.with_failures_discounted(self, spans: [Span]) -> Series {
  claim result.fresh_for == @fresh_for and result.results.size == @results.size
  claim every i, each in @results {
    result.results[i].at == each.at
      and (result.results[i].outcome == each.outcome
        or (result.results[i].outcome == :discounted
          and each.outcome == :failed
          and span.is_within(spans, each.at)))
  }

  // None of those failures keeps its vote.
  claim if span.are_in_order(spans) {
    every i, each in @results {
      if each.outcome == :failed and span.is_within(spans, each.at) {
        result.results[i].outcome == :discounted
      }
    }
  }

  results = @results.map(each => {
    is_discounted = each.outcome is :failed and span.is_in_any(spans, each.at)
    if is_discounted { Result { at: each.at, outcome: :discounted } } else { each }
  })

  Series { fresh_for: @fresh_for, results }
}
