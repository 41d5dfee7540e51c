// The vote among a service's probes, for one second.
//
// A change happens somewhere between two checks, so there are two votes: one among the probes'
// latest results and one among their next. A second is unknown unless they agree.
import ./series { Outcome, Reading }

pub type State = up | down | unknown

// Returns the outcome that more than half of the voters give. A tie has none. Nor do passes that
// are outnumbered once the discounted failures are counted too, since that may be a real outage.
fn majority(readings: [Reading], ballot: fn(Reading) -> Outcome?) -> Outcome? {
  passes = readings.count(each => ballot(each) == :passed)
  failures = readings.count(each => ballot(each) == :failed)
  if failures > passes { return :failed }
  if failures == passes { return none }

  // Half of all the probes can't be outnumbered, which usually saves a count.
  if passes * 2 >= readings.size { return :passed }
  discounted = readings.count(each => ballot(each) == :discounted)
  if passes >= failures + discounted { :passed } else { none }
}

// Whether a probe fails in this very second, and another's latest result backs it up. Probes take
// turns, so in a short outage there may be no second at which both votes fail.
fn is_failure_seconded(readings: [Reading]) -> Bool {
  readings.any(each => each.is_new and each.latest == :failed)
    and readings.count(each => each.latest == :failed) >= 2
}

pub fn decide(readings: [Reading]) -> State {
  spec passes = readings.count(each => each.latest == :passed)
  spec failures = readings.count(each => each.latest == :failed)
  spec next_passes = readings.count(each => each.next == :passed)
  spec next_failures = readings.count(each => each.next == :failed)
  spec is_seconded = failures >= 2
    and any each in readings { each.is_new and each.latest == :failed }
  spec is_disputed = failures + readings.count(each => each.latest == :discounted) > passes
    or next_failures + readings.count(each => each.next == :discounted) > next_passes
  claim (result == :up) == (passes > failures and next_passes > next_failures and not is_disputed)
  claim (result == :down) == (failures > passes and (next_failures > next_passes or is_seconded))

  // One probe can't declare an outage against the others' next results either, as it otherwise
  // could by being the first to report.
  claim if failures <= 1 and next_passes >= next_failures { result != :down }

  proof one_ballot_each(readings, each => each.latest)
  proof one_ballot_each(readings, each => each.next)
  match (majority(readings, each => each.latest), majority(readings, each => each.next)) {
    (some(:passed), some(:passed)) => :up
    (some(:failed), some(:failed)) => :down
    (some(:failed), _) if is_failure_seconded(readings) => :down
    else => :unknown
  }
}

proof fn one_ballot_each(readings: [Reading], ballot: fn(Reading) -> Outcome?) {
  claim readings.count(each => ballot(each) == :passed)
      + readings.count(each => ballot(each) == :failed)
      + readings.count(each => ballot(each) == :discounted)
    <= readings.size
}
