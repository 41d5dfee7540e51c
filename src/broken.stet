// Finds when probes were broken, and discounts those failures. runs.stet finds the runs that
// README.md's step 2 starts from, and the sections here follow the rest of that step.
//
// `own` is always all of a probe's checks, and `failing` just those that failed in one run.
import ./broken_rule as rule
import ./runs
import ./series { Outcome, Series, results_in, says }
import ./services { OwnCheck, Service, checks_by, own_checks }
import ./span { Second, Span }
import ./watch { Watch, any_says }

// When each probe was broken, by its name.
pub type BrokenSpans = Map<Text, List<Span>>

pub fn find(services: [Service]) -> BrokenSpans {
  claim rule.follows_rule(services, result)

  var broken_spans = BrokenSpans()
  for service in services {
    for check in service.checks {
      if broken_spans.has(check.probe) { continue }
      broken_spans[check.probe] = spans_of(own_checks(services, check.probe), check.probe)
    }
  }

  broken_spans
}

// Returns when this probe was broken, in order. Each span goes from a failure to a failure.
fn spans_of(own: [OwnCheck], probe: Str) -> List<Span> {
  claim rule.are_broken_spans(own, probe, result)

  suspects = runs_failing_everything(own)
  var spans = List<Span>()
  for i, suspect in suspects {
    invariant every each in spans {
      i > 0 and each.end <= suspects[i - 1].run.end and rule.is_all_failures(own, each)
    }

    invariant every check in own {
      every each in check.series.results {
        span.is_within(spans, each.at)
          == (rule.is_broken(own, probe, each.at)
            and any done in suspects[..i] { done.run.has(each.at) })
      }
    }

    parts = discounted_parts(suspect.failing, probe, suspect.run)
    proof other_checks_change_nothing(own, probe, suspect, parts)
    spans.append(parts)
  }

  spans
}

// ## Failing everything

// A run in which the probe was failing everything, and the checks that failed in it.
data Suspect { run: Span, failing: List<OwnCheck> }

spec fn Suspect.is_of(self, own: [OwnCheck]) -> Bool {
  runs.is_run(own, @run) and rule.fails_everything(own, @run) and @failing == checks_in(own, @run)
}

// Returns the runs that leave the probe no fresh pass, and in which it failed at least two
// services. One isn't "everything", since it looks just like an outage.
fn runs_failing_everything(own: [OwnCheck]) -> List<Suspect> {
  claim every i, suspect in result {
    suspect.is_of(own) and every earlier in result[..i] { earlier.run.end <= suspect.run.start }
  }

  claim every run: Span {
    if runs.is_run(own, run) and rule.fails_everything(own, run) {
      any suspect in result { suspect.run == run }
    }
  }

  found = leaving_no_fresh_pass(own, runs.find(own))
  failing_in_each = checks_in_each(own, found)
  var suspects = List<Suspect>()
  for i, failing in take failing_in_each {
    invariant every j, suspect in suspects {
      suspect.is_of(own)
        and i > 0
        and suspect.run.end <= found[i - 1].end
        and every earlier in suspects[..j] { earlier.run.end <= suspect.run.start }
    }

    invariant every run in found[..i] {
      if rule.fails_everything(own, run) {
        any suspect in suspects { suspect.run == run }
      }
    }

    if failing.size >= 2 { suspects.push(Suspect { run: found[i], failing }) }
  }

  suspects
}

spec fn has_no_fresh_pass(own: [OwnCheck], run: Span) -> Bool {
  every check in own { not says(check.series, run.end - 1, :passed) }
}

// Leaves out the runs that end while the probe has a fresh pass, as they do if they fall between
// two passes of a slower check.
fn leaving_no_fresh_pass(own: [OwnCheck], found: [Span]) -> List<Span> {
  proved require span.are_in_order(found)
  claim span.are_in_order(result)
  claim every run: Span {
    result.has(run) == (found.has(run) and has_no_fresh_pass(own, run))
  }

  checks: List<read Series> = own.map(check => check.series)
  var passes = Watch(checks, :passed, span.last_second), kept = List<Span>()
  for i, run in found {
    invariant kept == found[..i].filter(each => has_no_fresh_pass(own, each))

    if not passes.sees(run.end - 1) { kept.push(run) }
  }

  kept
}

spec fn checks_in(own: [OwnCheck], run: Span) -> [OwnCheck] {
  own.filter(check => results_in(check.series, run.start, run.end).size > 0)
}

// Returns the checks that have a result in each of the runs. A probe may have a great many runs and
// checks, so rather than try every pair, it takes each check from one of its results to the next.
fn checks_in_each(own: [OwnCheck], found: [Span]) -> List<List<OwnCheck>> {
  proved require span.are_in_order(found)
  claim result.size == found.size
  claim every i, run in found { result[i] == checks_in(own, run) }

  var lists = List.filled(found.size, List<OwnCheck>())
  for done, check in own {
    invariant lists.size == found.size
    invariant every i, run in found { lists[i] == checks_in(own[..done], run) }

    // `next` is the first run that this check may still have a result in.
    var next: Size = 0
    while found.get(next) is some(run) {
      invariant lists.size == found.size
      invariant every i, each in found {
        lists[i] == checks_in(own[..if i < next { done + 1 } else { done }], each)
      }

      first = check.series.results.get(check.series.count_through(run.start - 1)) else break
      if first.at < run.end {
        lists[next].push(check)
        next += 1
      } else {
        // The check has no result until `first`, so skip this run and all others that end by then.
        next = found.partition_point(each => each.end <= first.at)
      }
    }
  }

  lists
}

// ## Witnesses

// Returns the other probes' checks that are witnesses of the run.
fn witnesses_of(failing: [OwnCheck], probe: Str, run: Span) -> List<read Series> {
  claim (result.size > 0) == rule.has_witness(failing, probe, run)
  claim every second: Second {
    every outcome: Outcome {
      any_says(result, second, outcome) == rule.witness_says(failing, probe, run, second, outcome)
    }
  }

  var witnesses = List<read Series>()
  for i, check in failing {
    for j, other in check.service.checks {
      invariant every second: Second {
        every outcome: Outcome {
          any_says(witnesses, second, outcome)
            == (rule.witness_says(failing[..i], probe, run, second, outcome)
              or any done in check.service.checks[..j] {
                done.probe != probe
                  and rule.is_witness(done.series, check.series, run)
                  and says(done.series, second, outcome)
              })
        }
      }

      if other.probe != probe and is_witness(other.series, check.series, run) {
        witnesses.push(other.series)
      }
    }
  }

  witnesses
}

// Whether `other` kept passing a service between this probe's first and last failures of it.
// An earlier pass that's still fresh isn't enough, or the quickest probes would be blamed for
// every real outage. Nor is a single pass, or a minority, which may be a moment's recovery.
fn is_witness(other: Series, failing: Series, run: Span) -> Bool {
  claim result == rule.is_witness(other, failing, run)

  // There's no room for two passes in the second of a lone failure, which saves a search.
  failures = failing.during(run)
  if failures.size < 2 { return false }

  results = other.during(Span { start: failures[0].at, end: failures[failures.size - 1].at + 1 })
  passes = results.count(each => each.outcome is :passed)
  passes >= 2 and passes * 2 > results.size
}

// ## Discounting

spec fn has_result_at(checks: [OwnCheck], second: Int) -> Bool {
  any check in checks {
    any each in check.series.results { each.at == second }
  }
}

// Whether the parts go from one of the run's failures to another, and hold just those that its
// witnesses don't back up.
spec fn are_discounted_parts(parts: [Span], failing: [OwnCheck], probe: Str, run: Span) -> Bool {
  span.are_in_order(parts)
    and (every part in parts {
      run.covers(part)
        and has_result_at(failing, part.start)
        and has_result_at(failing, part.end - 1)
    })
    and every check in failing {
      every each in check.series.results {
        if run.has(each.at) {
          span.is_within(parts, each.at) == rule.is_disbelieved(failing, probe, run, each.at)
        }
      }
    }
}

// Returns the parts of a run whose failures are discounted. There are none without a witness.
fn discounted_parts(failing: [OwnCheck], probe: Str, run: Span) -> List<Span> {
  claim are_discounted_parts(result, failing, probe, run)

  witnesses = witnesses_of(failing, probe, run)
  if witnesses.is_empty() { return [] }
  spans_not_backed_up(failure_seconds(failing, run), witnesses, run.end)
}

spec fn are_rising(seconds: [Second]) -> Bool {
  every i in 0..seconds.size {
    every j in 0..i { seconds[j] < seconds[i] }
  }
}

// Returns the seconds in which these checks failed during the run, in order.
fn failure_seconds(failing: [OwnCheck], run: Span) -> List<Second> {
  claim are_rising(result)
  claim every second in result { run.has(second) and has_result_at(failing, second) }
  claim every check in failing {
    every each in check.series.results {
      if run.has(each.at) { result.has(each.at) }
    }
  }

  var seconds = List<Second>()
  for check in failing {
    for each in check.series.during(run) { seconds.push(each.at) }
  }

  seconds.sort_by_int(second => second)
  seconds.dedup()
  seconds
}

spec fn is_backed_up(witnesses: [read Series], second: Int) -> Bool {
  any_says(witnesses, second, :failed) and not any_says(witnesses, second, :passed)
}

// Joins the seconds into spans, but leaves out those in which a witness is failing too and none is
// passing, since then the probe may be right.
fn spans_not_backed_up(seconds: [Second], witnesses: [read Series], end: Second) -> List<Span> {
  proved require are_rising(seconds) and every second in seconds { second < end }
  claim span.are_in_order(result)
  claim every each in result { seconds.has(each.start) and seconds.has(each.end - 1) }
  claim every second in seconds {
    span.is_within(result, second) == not is_backed_up(witnesses, second)
  }

  var spans = List<Span>(), is_discounted = false
  var passes = Watch(witnesses, :passed, end), failures = Watch(witnesses, :failed, end)
  for i, second in seconds {
    invariant if is_discounted {
      i > 0 and spans.size > 0 and spans[spans.size - 1].end == seconds[i - 1] + 1
    }

    was_discounted = is_discounted
    is_discounted = passes.sees(second) or not failures.sees(second)
    if is_discounted and was_discounted {
      spans[spans.size - 1].end = second + 1
    } else if is_discounted {
      spans.push(Span { start: second, end: second + 1 })
    }
  }

  spans
}

// Returns what each of the service's probes reported, with a broken one's failures discounted.
pub fn after_discounting(service: Service, broken_spans: BrokenSpans) -> List<Series> {
  claim every services: List<Service> {
    if services.has(service) and rule.follows_rule(services, broken_spans) {
      rule.are_after_discounting(services, service, result)
    }
  }

  service.checks.map(check => {
    spans = broken_spans.get(check.probe) else panic("every probe has an entry")
    check.series.with_failures_discounted(spans)
  })
}

// ## Why the failing checks are enough

// A check with no result in a run has no witness in it, and no failure to discount. So judging the
// run by its failing checks gives what the rule does, which goes by all of them.
proof fn other_checks_change_nothing(own: [OwnCheck], probe: Str, suspect: Suspect, parts: [Span]) {
  require suspect.is_of(own), are_discounted_parts(parts, suspect.failing, probe, suspect.run)

  spec run = suspect.run
  claim every part in parts { rule.is_all_failures(own, part) }
  claim every check in own {
    every each in check.series.results {
      if run.has(each.at) {
        span.is_within(parts, each.at) == rule.is_broken(own, probe, each.at)
      }
    }
  }

  // Runs don't overlap, so no other one can make the probe broken here.
  prove every second: Second {
    if run.has(second) {
      rule.is_broken(own, probe, second) == rule.is_disbelieved(own, probe, run, second)
    }
  }

  only_failing_checks_have_witnesses(own, probe, run)
  prove every second in run.start..run.end {
    if has_result_at(suspect.failing, second) { runs.reported(own, second, true) }
  } by {
    prove not runs.reported(own, second, false)
  }
}

proof fn only_failing_checks_have_witnesses(own: [OwnCheck], probe: Str, run: Span) {
  claim rule.has_witness(checks_in(own, run), probe, run) == rule.has_witness(own, probe, run)
  claim every second: Second {
    every outcome: Outcome {
      rule.witness_says(checks_in(own, run), probe, run, second, outcome)
        == rule.witness_says(own, probe, run, second, outcome)
    }
  }
}
