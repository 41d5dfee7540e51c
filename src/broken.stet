// Finds when probes were broken, and discounts those failures.
import ./broken_rule as rule
import ./series { Outcome, Series, results_in, says }
import ./services { OwnCheck, Service, checks_by, own_checks }
import ./span { Second, Span }
import ./runs
import ./watch { Watch, any_says }

spec fn has_no_fresh_pass(own: [OwnCheck], run: Span) -> Bool {
  every check in own { not says(check.series, run.end - 1, :passed) }
}

// Returns the probe's runs, apart from those that end while it has a fresh pass, as they do if
// they fall between two passes of a slower check.
fn suspect_runs(own: [OwnCheck]) -> List<Span> {
  claim span.are_in_order(result)
  claim every run: Span {
    result.has(run) == (runs.is_run(own, run) and has_no_fresh_pass(own, run))
  }

  checks: List<read Series> = own.map(check => check.series)
  found = runs.find(own)
  var passes = Watch(checks, :passed, span.last_second), suspects = List<Span>()
  for i, run in found {
    invariant suspects == found[..i].filter(each => has_no_fresh_pass(own, each))

    prove any_says(checks, run.end - 1, :passed) == not has_no_fresh_pass(own, run)
    if not passes.sees(run.end - 1) { suspects.push(run) }
  }

  suspects
}

spec fn checks_in(own: [OwnCheck], run: Span) -> [OwnCheck] {
  own.filter(check => results_in(check.series, run.start, run.end).size > 0)
}

// Returns the checks that have a result in each of the runs. A probe may have a great many
// runs and checks, so this skips the pairs that have nothing to do with each other.
fn checks_in_each(own: [OwnCheck], found: [Span]) -> List<List<OwnCheck>> {
  proved require span.are_in_order(found)
  claim result.size == found.size
  claim every i, run in found { result[i] == checks_in(own, run) }

  var lists = List.filled(found.size, List<OwnCheck>())
  for done, check in own {
    invariant lists.size == found.size
    invariant every i, run in found { lists[i] == checks_in(own[..done], run) }

    var next: Size = 0
    while found.get(next) is some(run) {
      invariant lists.size == found.size
      invariant every i, each in found {
        lists[i] == checks_in(own[..if i < next { done + 1 } else { done }], each)
      }

      first = check.series.results.get(check.series.count_through(run.start - 1)) else break
      if first.at < run.end {
        lists[next].push(check)
        next += 1
      } else {
        next = found.partition_point(each => each.end <= first.at)
      }
    }
  }

  lists
}

// Whether `other` kept passing a service between this probe's first and last failures of it.
// An earlier pass that's still fresh isn't enough, or the quickest probes would be blamed for
// every real outage. Nor is a single pass, or a minority, which may be a moment's recovery.
fn is_witness(other: Series, own: Series, run: Span) -> Bool {
  claim result == rule.is_witness(other, own, run)

  // There's no room for two passes in the second of a lone failure, which saves a search.
  failures = own.during(run)
  if failures.size < 2 { return false }

  results = other.during(Span { start: failures[0].at, end: failures[failures.size - 1].at + 1 })
  passes = results.count(each => each.outcome is :passed)
  passes >= 2 and passes * 2 > results.size
}

// Returns the other probes' checks that are witnesses of the run.
fn witnesses_of(own: [OwnCheck], probe: Str, run: Span) -> List<read Series> {
  claim (result.size > 0) == rule.has_witness(own, probe, run)
  claim every second: Second {
    every outcome: Outcome {
      any_says(result, second, outcome) == rule.witness_says(own, probe, run, second, outcome)
    }
  }

  var witnesses = List<read Series>()
  for i, check in own {
    for j, other in check.service.checks {
      invariant every second: Second {
        every outcome: Outcome {
          any_says(witnesses, second, outcome)
            == (rule.witness_says(own[..i], probe, run, second, outcome)
              or any done in check.service.checks[..j] {
                done.probe != probe
                  and rule.is_witness(done.series, check.series, run)
                  and says(done.series, second, outcome)
              })
        }
      }

      if other.probe != probe and is_witness(other.series, check.series, run) {
        witnesses.push(other.series)
      }
    }
  }

  witnesses
}

spec fn are_rising(seconds: [Second]) -> Bool {
  every i in 0..seconds.size {
    every j in 0..i { seconds[j] < seconds[i] }
  }
}

// Returns the seconds in which the probe reported during the run, in order.
fn seconds_of(own: [OwnCheck], run: Span) -> List<Second> {
  claim are_rising(result)
  claim every second in result {
    run.has(second) and any check in own {
      any each in check.series.results { each.at == second }
    }
  }

  claim every check in own {
    every each in check.series.results {
      if run.has(each.at) { result.has(each.at) }
    }
  }

  var seconds = List<Second>()
  for check in own {
    for each in check.series.during(run) { seconds.push(each.at) }
  }

  seconds.sort_by_int(second => second)
  seconds.dedup()
  seconds
}

spec fn is_backed_up(witnesses: [read Series], second: Int) -> Bool {
  any_says(witnesses, second, :failed) and not any_says(witnesses, second, :passed)
}

// Joins the seconds into spans, but leaves out those in which a witness is failing too and none is
// passing, since then the probe may be right.
fn discounted_spans(seconds: [Second], witnesses: [read Series], end: Second) -> List<Span> {
  proved require are_rising(seconds) and every second in seconds { second < end }
  claim span.are_in_order(result)
  claim every each in result { seconds.has(each.start) and seconds.has(each.end - 1) }
  claim every second in seconds {
    span.is_within(result, second) == not is_backed_up(witnesses, second)
  }

  var spans = List<Span>(), is_discounted = false
  var passes = Watch(witnesses, :passed, end), failures = Watch(witnesses, :failed, end)
  for i, second in seconds {
    invariant if is_discounted {
      i > 0 and spans.size > 0 and spans[spans.size - 1].end == seconds[i - 1] + 1
    }

    was_discounted = is_discounted
    is_discounted = passes.sees(second) or not failures.sees(second)
    if is_discounted and was_discounted {
      spans[spans.size - 1].end = second + 1
    } else if is_discounted {
      spans.push(Span { start: second, end: second + 1 })
    }
  }

  spans
}

proof fn only_failing_checks_have_witnesses(own: [OwnCheck], probe: Str, run: Span) {
  claim rule.has_witness(checks_in(own, run), probe, run) == rule.has_witness(own, probe, run)
  claim every second: Second {
    every outcome: Outcome {
      rule.witness_says(checks_in(own, run), probe, run, second, outcome)
        == rule.witness_says(own, probe, run, second, outcome)
    }
  }
}

// Returns the parts of a run in which the probe was broken. `failing` are the checks that failed
// in it, which are the only ones of `own` that need a look.
fn broken_parts(own: [OwnCheck], failing: [OwnCheck], probe: Str, run: Span) -> List<Span> {
  proved require runs.is_run(own, run) and has_no_fresh_pass(own, run)
  proved require failing == checks_in(own, run)
  claim span.are_in_order(result)
  claim every part in result { run.covers(part) and rule.is_all_failures(own, part) }
  claim every check in own {
    every each in check.series.results {
      if run.has(each.at) {
        span.is_within(result, each.at) == rule.is_broken(own, probe, each.at)
      }
    }
  }

  // Runs don't overlap, so no other one can make the probe broken here.
  prove every second: Second {
    if run.has(second) {
      rule.is_broken(own, probe, second)
        == (rule.fails_everything(own, run) and rule.is_disbelieved(own, probe, run, second))
    }
  }

  // One failing service isn't "everything", since it looks just like an outage.
  prove rule.fails_everything(own, run) == (failing.size >= 2)
  if failing.size < 2 { return [] }
  proof only_failing_checks_have_witnesses(own, probe, run)
  witnesses = witnesses_of(failing, probe, run)
  if witnesses.is_empty() { return [] }

  seconds = seconds_of(failing, run)
  prove every second in seconds { runs.reported(own, second, true) } by {
    prove not runs.reported(own, second, false)
  }

  prove every check in own {
    every each in check.series.results {
      if run.has(each.at) { failing.has(check) and seconds.has(each.at) }
    }
  }

  discounted_spans(seconds, witnesses, run.end)
}

// Returns when this probe was broken, in order. Each span runs from a failure to a failure.
fn spans_of(own: [OwnCheck], probe: Str) -> List<Span> {
  claim rule.are_broken_spans(own, probe, result)

  found = suspect_runs(own)
  failing = checks_in_each(own, found)
  var spans = List<Span>()
  for i, run in found {
    invariant every each in spans {
      i > 0 and each.end <= found[i - 1].end and rule.is_all_failures(own, each)
    }

    invariant every check in own {
      every each in check.series.results {
        span.is_within(spans, each.at)
          == (span.is_within(found[..i], each.at) and rule.is_broken(own, probe, each.at))
      }
    }

    spans.append(broken_parts(own, failing[i], probe, run))
  }

  spans
}

// When each probe was broken, by its name.
pub type BrokenSpans = Map<Text, List<Span>>

pub fn find(services: [Service]) -> BrokenSpans {
  claim rule.follows_rule(services, result)

  var broken_spans = BrokenSpans()
  for service in services {
    for check in service.checks {
      if broken_spans.has(check.probe) { continue }
      broken_spans[check.probe] = spans_of(own_checks(services, check.probe), check.probe)
    }
  }

  broken_spans
}

// Returns what each of the service's probes reported, with a broken one's failures discounted.
pub fn after_discounting(service: Service, broken_spans: BrokenSpans) -> List<Series> {
  claim every services: List<Service> {
    if services.has(service) and rule.follows_rule(services, broken_spans) {
      rule.are_after_discounting(services, service, result)
    }
  }

  service.checks.map(check => {
    spans = broken_spans.get(check.probe) else panic("every probe has an entry")
    check.series.with_failures_discounted(spans)
  })
}
