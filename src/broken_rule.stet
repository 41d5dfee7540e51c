// Says when a probe is broken, as README.md does. Only claims use this, and broken.stet is proved
// to follow it.
import ./runs { is_run, reported }
import ./series { Outcome, Series, results_in, says }
import ./services { Check, OwnCheck, Service, checks_by }
import ./span { Span }

pub spec fn fails_everything(own: [OwnCheck], run: Span) -> Bool {
  (every check in own { not says(check.series, run.end - 1, :passed) })
    and own.count(check => results_in(check.series, run.start, run.end).size > 0) >= 2
}

// Whether `other` kept passing between the first and last of this check's failures in the run.
pub spec fn is_witness(other: Series, failing: Series, run: Span) -> Bool {
  failures = results_in(failing, run.start, run.end)
  if failures.is_empty() { return false }
  results = results_in(other, failures[0].at, failures[failures.size - 1].at + 1)
  passes = results.count(each => each.outcome == :passed)
  passes >= 2 and passes > results.size - passes
}

pub spec fn has_witness(own: [OwnCheck], probe: Str, run: Span) -> Bool {
  any check in own {
    any other in check.service.checks {
      other.probe != probe and is_witness(other.series, check.series, run)
    }
  }
}

// Whether some witness's latest result, for a service that makes it one, is fresh and is `outcome`.
pub spec fn witness_says(
  own: [OwnCheck],
  probe: Str,
  run: Span,
  second: Int,
  outcome: Outcome,
) -> Bool {
  any check in own {
    any other in check.service.checks {
      other.probe != probe
        and is_witness(other.series, check.series, run)
        and says(other.series, second, outcome)
    }
  }
}

// Whether the run has witnesses, and they don't back the probe up in this second.
pub spec fn is_disbelieved(own: [OwnCheck], probe: Str, run: Span, second: Int) -> Bool {
  is_backed_up = witness_says(own, probe, run, second, :failed)
    and not witness_says(own, probe, run, second, :passed)
  has_witness(own, probe, run) and not is_backed_up
}

// Whether a failure that the probe reports in this second is discounted.
pub spec fn is_broken(own: [OwnCheck], probe: Str, second: Int) -> Bool {
  any run: Span {
    run.start <= second < run.end
      and is_run(own, run)
      and fails_everything(own, run)
      and is_disbelieved(own, probe, run, second)
  }
}

// Whether the span runs from a failure to a failure, and the probe reported nothing else in it.
pub spec fn is_all_failures(own: [OwnCheck], part: Span) -> Bool {
  reported(own, part.start, true)
    and reported(own, part.end - 1, true)
    and every second in part.start..part.end { not reported(own, second, false) }
}

// Whether the spans hold just those of the probe's results that are discounted.
pub spec fn are_broken_spans(own: [OwnCheck], probe: Str, spans: [Span]) -> Bool {
  span.are_in_order(spans)
    and (every part in spans { is_all_failures(own, part) })
    and every check in own {
      every each in check.series.results {
        span.is_within(spans, each.at) == is_broken(own, probe, each.at)
      }
    }
}

// Whether `after` has the check's results, with just those failures discounted.
pub spec fn is_after_discounting(services: [Service], check: Check, after: Series) -> Bool {
  own = checks_by(services, check.probe)
  after.fresh_for == check.series.fresh_for
    and after.results.size == check.series.results.size
    and every i, each in check.series.results {
      after.results[i].at == each.at
        and after.results[i].outcome
          == if each.outcome == :failed and is_broken(own, check.probe, each.at) {
            :discounted
          } else {
            each.outcome
          }
    }
}

pub spec fn are_after_discounting(services: [Service], service: Service, probes: [Series]) -> Bool {
  probes.size == service.checks.size
    and every i, check in service.checks { is_after_discounting(services, check, probes[i]) }
}

// Whether `broken_spans` says when each of the probes was broken.
pub spec fn follows_rule(services: [Service], broken_spans: Map<Text, List<Span>>) -> Bool {
  (every service in services {
    every check in service.checks { broken_spans.has(check.probe) }
  })
    and every probe, spans in broken_spans {
      are_broken_spans(checks_by(services, probe), probe, spans)
    }
}
