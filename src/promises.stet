// What must never happen, said from the side of whoever reads the report. Little of it depends on
// the details of the vote or of finding broken probes, so it should outlast a change to those.
import ./analysis { Figures, are_figures_of, is_judged }
import ./broken_rule { are_after_discounting, fails_everything, has_witness, is_broken, is_witness }
import ./contracts { Contract }
import ./counting { count_at_most, count_at_most_either }
import ./edges { is_padded }
import ./judgments { Judgment }
import ./outages { are_outages_of, bounds_hold, is_outage }
import ./runs { is_part_of_run, is_run }
import ./series { Series, reports, results_in, says, says_next }
import ./services { OwnCheck, Service, checks_by }
import ./span { Length, Second, Span }
import ./timeline { Timeline, is_timeline_of, state_at }

// ## The vote and broken probes

// A second is never up unless some probe's latest result is a fresh pass. Nor is one whose pass no
// result confirms, as in the seconds before a probe falls silent.
pub proof fn up_needs_a_pass(
  services: [Service],
  service: Service,
  probes: [Series],
  second: Second,
) {
  require are_after_discounting(services, service, probes)
  claim if state_at(probes, second) == :up {
    any check in service.checks { says(check.series, second, :passed) }
  }

  claim if state_at(probes, second) == :up {
    any check in service.checks { says_next(check.series, second, :passed) }
  }

  prove every i, check in service.checks {
    if says_next(probes[i], second, :passed) { says_next(check.series, second, :passed) }
  }
}

// A second is never up while more probes are failing than passing, whoever is discounted. That goes
// for their latest results and for their next.
pub proof fn failing_majority_is_never_up(
  services: [Service],
  service: Service,
  probes: [Series],
  second: Second,
) {
  require are_after_discounting(services, service, probes)
  claim if state_at(probes, second) == :up {
    service.checks.count(check => says(check.series, second, :failed))
      <= service.checks.count(check => says(check.series, second, :passed))
  }

  claim if state_at(probes, second) == :up {
    service.checks.count(check => says_next(check.series, second, :failed))
      <= service.checks.count(check => says_next(check.series, second, :passed))
  }

  count_at_most(
    probes,
    service.checks,
    probe => says(probe, second, :passed),
    check => says(check.series, second, :passed),
  )
  count_at_most(
    probes,
    service.checks,
    probe => says_next(probe, second, :passed),
    check => says_next(check.series, second, :passed),
  )
  count_at_most_either(
    service.checks,
    probes,
    check => says(check.series, second, :failed),
    probe => says(probe, second, :failed),
    probe => says(probe, second, :discounted),
  )
  count_at_most_either(
    service.checks,
    probes,
    check => says_next(check.series, second, :failed),
    probe => says_next(probe, second, :failed),
    probe => says_next(probe, second, :discounted),
  )
}

spec fn is_everything_failing(services: [Service], second: Int) -> Bool {
  every service in services {
    every check in service.checks { says(check.series, second, :failed) }
  }
}

// An outage of every service is still an outage. While every check's latest result is a fresh
// failure, each new failure counts, and it takes just two of them, or a service's only probe, to
// make that second down.
pub proof fn outage_of_everything_counts(
  services: [Service],
  service: Service,
  probes: [Series],
  second: Second,
) {
  require services.has(service), are_after_discounting(services, service, probes)
  require is_everything_failing(services, second)
  claim every i, check in service.checks {
    reports(probes[i], second, :failed) == reports(check.series, second, :failed)
  }

  spec failures = service.checks.count(check => reports(check.series, second, :failed))
  claim if failures >= 2 or failures == service.checks.size == 1 {
    state_at(probes, second) == :down
  }

  discounting_only_removes_failures(services, service, probes, second)
  prove every check in service.checks {
    not is_broken(checks_by(services, check.probe), check.probe, second)
  } by {
    prove every own in checks_by(services, check.probe) {
      every other in own.service.checks {
        says(other.series, second, :failed) and not says(other.series, second, :passed)
      }
    }
  }

  prove every i, check in service.checks {
    if reports(check.series, second, :failed) {
      reports(probes[i], second, :failed) and says(probes[i], second, :failed)
    }
  }

  count_at_most(
    service.checks,
    probes,
    check => reports(check.series, second, :failed),
    probe => says(probe, second, :failed),
  )
  prove probes.count(probe => says(probe, second, :passed)) == 0
  if failures == service.checks.size == 1 {
    prove says_next(probes[0], second, :failed) and not says_next(probes[0], second, :passed)
  }
}

// Discounting never turns a failing minority, or a tie, into an outage.
pub proof fn minority_declares_nothing(
  services: [Service],
  service: Service,
  probes: [Series],
  second: Second,
) {
  require are_after_discounting(services, service, probes)
  claim if state_at(probes, second) == :down {
    service.checks.count(check => says(check.series, second, :failed))
      > service.checks.count(check => says(check.series, second, :passed))
  }

  discounting_only_removes_failures(services, service, probes, second)
  count_at_most(
    probes,
    service.checks,
    probe => says(probe, second, :failed),
    check => says(check.series, second, :failed),
  )
}

// Whether the probe is in a run that fails everything and has witnesses, and they're all silent.
spec fn is_failing_unheard(own: [OwnCheck], probe: Str, second: Int) -> Bool {
  any run: Span {
    run.start <= second < run.end
      and is_run(own, run)
      and fails_everything(own, run)
      and has_witness(own, probe, run)
      and every check in own {
        every other in check.service.checks {
          if other.probe != probe and is_witness(other.series, check.series, run) {
            not says(other.series, second, :passed) and not says(other.series, second, :failed)
          }
        }
      }
  }
}

// A failure that a broken probe reports while all its witnesses are silent never counts toward a
// down second. `rest` is all the results with just those struck out, and it's down by itself.
pub proof fn silence_declares_nothing(
  services: [Service],
  service: Service,
  probes: [Series],
  rest: [Series],
  second: Second,
) {
  require are_after_discounting(services, service, probes)
  require rest.size == service.checks.size,
    every i, check in service.checks {
      rest[i].fresh_for == check.series.fresh_for
        and rest[i].results.size == check.series.results.size
        and every j, each in check.series.results {
          rest[i].results[j].at == each.at
            and rest[i].results[j].outcome
              == if each.outcome == :failed
                  and is_failing_unheard(checks_by(services, check.probe), check.probe, each.at) {
                    :discounted
                  } else {
                    each.outcome
                  }
        }
    }

  claim if state_at(probes, second) == :down {
    state_at(rest, second) == :down
      and rest.count(probe => says(probe, second, :failed))
        > rest.count(probe => says(probe, second, :passed))
  }

  prove every i, probe in probes {
    every j, each in probe.results {
      each.at == rest[i].results[j].at
        and (each.outcome == :passed) == (rest[i].results[j].outcome == :passed)
        and if each.outcome == :failed { rest[i].results[j].outcome == :failed }
    }
  }

  more_failures_stay_down(probes, rest, second)
}

spec fn passes_twice(series: Series, first: Int, last: Int) -> Bool {
  any earlier in series.results {
    any later in series.results {
      earlier.outcome == :passed
        and later.outcome == :passed
        and first <= earlier.at < later.at <= last
    }
  }
}

// Whether `other` passed twice from one of `own`'s results in the run to another.
spec fn passes_twice_during(other: Series, own: Series, run: Span) -> Bool {
  any first in own.results {
    any last in own.results {
      run.start <= first.at and last.at < run.end and passes_twice(other, first.at, last.at)
    }
  }
}

// Whether the probe is in a run of failures, during which another passed one of its services twice.
spec fn is_contradicted_twice(own: [OwnCheck], probe: Str, second: Int) -> Bool {
  any part: Span {
    part.start <= second < part.end and is_part_of_run(own, part) and any check in own {
      any other in check.service.checks {
        other.probe != probe and passes_twice_during(other.series, check.series, part)
      }
    }
  }
}

// One pass never erases an outage. A failure keeps its vote unless another probe passed a service
// twice while this one kept failing it.
pub proof fn one_pass_discounts_nothing(
  services: [Service],
  service: Service,
  probes: [Series],
  second: Second,
) {
  require are_after_discounting(services, service, probes)
  claim every i, check in service.checks {
    if reports(check.series, second, :failed) and not reports(probes[i], second, :failed) {
      is_contradicted_twice(checks_by(services, check.probe), check.probe, second)
    }
  }

  prove every other: Series {
    every own: Series {
      every run: Span {
        if is_witness(other, own, run) { passes_twice_during(other, own, run) }
      }
    }
  } by {
    witness_passes_twice(other, own, run)
  }
}

// ## Availability and outages

// Whether `was_up` could be what really happened in the period.
spec fn fits_evidence(was_up: fn(Int) -> Bool, probes: [Series], period: Span) -> Bool {
  every second in period.start..period.end {
    state_at(probes, second) == :unknown or was_up(second) == (state_at(probes, second) == :up)
  }
}

// Whether `was_down` could be what really happened, outside the period too.
spec fn always_fits_evidence(was_down: fn(Int) -> Bool, probes: [Series]) -> Bool {
  every second: Int {
    state_at(probes, second) == :unknown or was_down(second) == (state_at(probes, second) == :down)
  }
}

// Whatever happened in the unknown seconds, the real availability is between the worst and the
// best.
pub proof fn availability_holds(
  figures: Figures,
  probes: [Series],
  period: Span,
  flap_window: Length,
  was_up: fn(Int) -> Bool,
) {
  require are_figures_of(figures, probes, period, flap_window)
  require fits_evidence(was_up, probes, period)

  spec seconds = range_list(period.start, period.end)
  claim figures.availability.worst.units * seconds.size <= seconds.count(was_up) * 10_000_000
  claim figures.availability.best.units * seconds.size >= seconds.count(was_up) * 10_000_000
}

// Whatever happened in the unknown seconds, in the period or outside it, a real outage that meets a
// listed one is within its bounds, once it's cut off at the period's edges.
pub proof fn outage_bounds_hold(
  figures: Figures,
  probes: [Series],
  period: Span,
  flap_window: Length,
  was_down: fn(Int) -> Bool,
  real: Span,
) {
  require are_figures_of(figures, probes, period, flap_window)
  require always_fits_evidence(was_down, probes), is_outage(real, flap_window, was_down)
  claim every outage in figures.outages {
    if real.overlaps(outage.shortest) {
      real.covers(outage.shortest)
        and outage.longest.start <= max(real.start, period.start)
        and min(real.end, period.end) <= outage.longest.end
    }
  }

  prove every line: Timeline {
    every padded: Span {
      if is_timeline_of(line, probes, period)
          and is_padded(padded, probes, period, flap_window)
          and are_outages_of(figures.outages, line, padded, flap_window) {
        every outage in figures.outages {
          if real.overlaps(outage.shortest) {
            real.covers(outage.shortest)
              and outage.longest.start <= max(real.start, period.start)
              and min(real.end, period.end) <= outage.longest.end
          }
        }
      }
    }
  } by {
    bounds_hold(figures.outages, line, padded, flap_window, was_down, real)
  }
}

// Whatever happened in the unknown seconds, a real outage that meets a brief one was under the
// limit, and lay wholly inside the period. So no long outage is folded away.
pub proof fn brief_outages_were_brief(
  figures: Figures,
  probes: [Series],
  period: Span,
  flap_window: Length,
  limit: Length,
  was_down: fn(Int) -> Bool,
  real: Span,
) {
  require are_figures_of(figures, probes, period, flap_window)
  require always_fits_evidence(was_down, probes), is_outage(real, flap_window, was_down)
  claim every outage in figures.outages {
    if outage.is_brief(period, limit) and real.overlaps(outage.shortest) {
      real.end - real.start < limit and period.start < real.start and real.end < period.end
    }
  }

  outage_bounds_hold(figures, probes, period, flap_window, was_down, real)
}

// The down time of the listed outages and of the brief ones adds up to the service's.
pub proof fn folding_loses_no_down_time(
  figures: Figures,
  probes: [Series],
  period: Span,
  flap_window: Length,
  limit: Length,
) {
  require are_figures_of(figures, probes, period, flap_window)

  spec listed = figures.outages.filter(outage => not outage.is_brief(period, limit))
  spec brief = figures.outages.filter(outage => outage.is_brief(period, limit))
  claim listed.sum(outage => outage.down) + brief.sum(outage => outage.down) == figures.totals.down
}

// ## Targets and maintenance

spec fn reaches_target(was_up: fn(Int) -> Bool, contract: Contract, period: Span) -> Bool {
  seconds = range_list(period.start, period.end)
  counted = seconds.count(second => not contract.excuses(period, second))
  up = seconds.count(second => was_up(second) and not contract.excuses(period, second))
  up * 10_000_000 >= contract.target.units * counted
}

// Whatever happened in the unknown seconds, a service that's called met reached its target over the
// counted seconds, and one that's called missed didn't.
pub proof fn verdict_holds(
  judgment: Judgment,
  contract: Contract,
  probes: [Series],
  period: Span,
  was_up: fn(Int) -> Bool,
) {
  require is_judged(judgment, contract, probes, period), fits_evidence(was_up, probes, period)
  claim if judgment.verdict == :met { reaches_target(was_up, contract, period) }
  claim if judgment.verdict == :missed { not reaches_target(was_up, contract, period) }

  excused_time_is_never_up(judgment, contract, probes, period)
  up = range_list(period.start, period.end)
    .count(second => was_up(second) and not contract.excuses(period, second))
  prove judgment.counted.up <= up <= judgment.counted.up + judgment.counted.unknown
}

// A service is only undecided if it reached its target with every unknown second up, and didn't
// with every one down.
pub proof fn undecided_could_be_either(
  judgment: Judgment,
  contract: Contract,
  probes: [Series],
  period: Span,
) {
  require is_judged(judgment, contract, probes, period), judgment.verdict == :undecided
  claim reaches_target(second => state_at(probes, second) != :down, contract, period)
  claim not reaches_target(second => state_at(probes, second) == :up, contract, period)

  excused_time_is_never_up(judgment, contract, probes, period)
  prove judgment.counted.up + judgment.counted.unknown
    == range_list(period.start, period.end)
      .count(second => state_at(probes, second) != :down and not contract.excuses(period, second))
}

// No more is excused than the period's seconds that are in the service's windows, each counted
// once, or than its allowance. A second outside the windows is never excused.
pub proof fn excuses_are_limited(
  judgment: Judgment,
  contract: Contract,
  probes: [Series],
  period: Span,
) {
  require is_judged(judgment, contract, probes, period)
  claim every second: Second {
    if contract.excuses(period, second) {
      contract.own_windows.any(window => window.has(second))
        or contract.common_windows.any(window => window.has(second))
    }
  }

  claim judgment.excused
    <= range_list(period.start, period.end).count(second => contract.is_planned(second))
  claim if contract.allowance is some(limit) { judgment.excused <= limit }

  allowance_is_kept(contract, period, period.end)
}

// Excused time and the counted seconds add up to the period, and excusing adds no up second.
pub proof fn excused_time_is_never_up(
  judgment: Judgment,
  contract: Contract,
  probes: [Series],
  period: Span,
) {
  require is_judged(judgment, contract, probes, period)

  spec seconds = range_list(period.start, period.end)
  spec counted = judgment.counted.up + judgment.counted.down + judgment.counted.unknown
  claim counted == seconds.count(second => not contract.excuses(period, second))
  claim counted + judgment.excused == period.end - period.start
  claim judgment.counted.up <= seconds.count(second => state_at(probes, second) == :up)
}

// ## Steps toward those promises

proof fn allowance_is_kept(contract: Contract, period: Span, end: Int) {
  spec excused = range_list(period.start, end).count(second => contract.excuses(period, second))
  claim excused <= range_list(period.start, end).count(second => contract.is_planned(second))
  claim if contract.allowance is some(limit) { excused <= limit }

  decreases end - period.start

  if period.start < end { allowance_is_kept(contract, period, end - 1) }
}

proof fn discounting_only_removes_failures(
  services: [Service],
  service: Service,
  probes: [Series],
  second: Second,
) {
  require are_after_discounting(services, service, probes)
  claim every i, check in service.checks {
    says(probes[i], second, :passed) == says(check.series, second, :passed)
      and if says(probes[i], second, :failed) { says(check.series, second, :failed) }
  }
}

proof fn witness_passes_twice(other: Series, own: Series, run: Span) {
  claim if is_witness(other, own, run) { passes_twice_during(other, own, run) }

  if is_witness(other, own, run) {
    failures = results_in(own, run.start, run.end)
    first = failures[0]
    last = failures[failures.size - 1]
    prove own.results.has(first) and own.results.has(last)
    passes = results_in(other, first.at, last.at + 1).filter(each => each.outcome == :passed)
    prove other.results.has(passes[0]) and other.results.has(passes[1])
    prove passes[0].at < passes[1].at
  }
}

proof fn more_failures_stay_down(fewer: [Series], more: [Series], second: Int) {
  require fewer.size == more.size,
    every i, probe in fewer {
      probe.fresh_for == more[i].fresh_for
        and probe.results.size == more[i].results.size
        and every j, each in probe.results {
          each.at == more[i].results[j].at
            and (each.outcome == :passed) == (more[i].results[j].outcome == :passed)
            and if each.outcome == :failed { more[i].results[j].outcome == :failed }
        }
    }

  claim if state_at(fewer, second) == :down { state_at(more, second) == :down }

  count_at_most(
    fewer,
    more,
    probe => says(probe, second, :failed),
    probe => says(probe, second, :failed),
  )
  count_at_most(
    fewer,
    more,
    probe => says_next(probe, second, :failed),
    probe => says_next(probe, second, :failed),
  )
  count_at_most(
    more,
    fewer,
    probe => says(probe, second, :passed),
    probe => says(probe, second, :passed),
  )
  count_at_most(
    more,
    fewer,
    probe => says_next(probe, second, :passed),
    probe => says_next(probe, second, :passed),
  )
}
