// Checks the analysis against what really happened, in worlds that the tests make up.
import ./broken
import ./outages
import ./series { Result, Series }
import ./services { Check, Service }
import ./span { Span }
import ./timeline { Timeline, states_of }

type Interval = Int where 1 <= it <= 6
type Offset = Int where 0 <= it <= 5

// No outage or recovery is short enough to fit between two checks.
type Lasting = Int where 7 <= it <= 20

const lead_in = 12  // Time for every probe to report, and for that result to go stale.

data Probe { interval: Interval, offset: Offset }

fn Probe.check(self, name: Str, is_passing: [Bool]) -> Check {
  var results = List<Result>()
  for at, passes in is_passing {
    if (at + @offset) % @interval != 0 { continue }
    results.push(Result { at, outcome: if passes { :passed } else { :failed } })
  }

  Check { probe: name, series: Series.new(@interval, 0, results) }
}

test "the truth is within the bounds, however many probes are broken throughout" (
  changes: [(Lasting, Lasting); 3],
  working: Probe,
  others: [(Probe, Bool); 3],
) {
  var is_up = List.filled(lead_in, true), true_outages = List<Span>()
  for (up_for, down_for) in changes {
    is_up.grow_by(up_for, true)
    true_outages.push(Span { start: is_up.size, end: is_up.size + down_for })
    is_up.grow_by(down_for, false)
  }

  is_up.grow_by(7, true)

  always_up = List.filled(is_up.size, true)
  never_up = List.filled(is_up.size, false)
  all = [is_up, always_up].map(truth => {
    var checks: List<Check> = [working.check("working", truth)]
    for at, (probe, is_broken) in others {
      checks.push(probe.check("{at}", if is_broken { never_up } else { truth }))
    }

    Service { name: "", checks }
  })

  line = Timeline.new(broken.after_discounting(all[0], broken.find(all)), Span {
    start: 0,
    end: is_up.size,
  })

  for second, state in states_of(line) {
    expect state != if is_up[second] { :down } else { :up }
  }

  found = outages.find(line, line.period, 0)
  for truth in true_outages { expect found.any(outage => truth.covers(outage.shortest)) }
  for outage in found {
    expect true_outages.any(truth => truth.covers(outage.shortest) and outage.longest.covers(truth))
  }
}

// A probe that fails everything in four rounds. Each comes as late as it may, less its `haste`.
data SlowProbe { interval: Interval, offset: Offset, haste: [u8; 3] }

fn SlowProbe.rounds(self, grace: Int) -> List<Int> {
  longest_wait = 2 * @interval + 2 * grace
  var rounds: List<Int> = [@offset]
  for haste in @haste {
    rounds.push(rounds[rounds.size - 1] + longest_wait - Int(haste) % longest_wait)
  }

  rounds
}

test "broken probes make no outage, however late their rounds are within the limit" (
  slow_probes: [SlowProbe; 3],
  grace: Offset,
) {
  period = Span { start: 0, end: 80 }
  working = Probe { interval: 1, offset: 0 }.check("working", List.filled(period.end, true))
  var checks: List<Check> = [working]
  for at, probe in slow_probes {
    results = probe.rounds(grace).map(second => Result { at: second, outcome: :failed })
    checks.push(Check { probe: "{at}", series: Series.new(probe.interval, grace, results) })
  }

  service = Service { name: "", checks }
  found = broken.find([service, service])
  expect Timeline.new(broken.after_discounting(service, found), period).totals().down == 0
  for at, probe in slow_probes {
    expect found["{at}"] == [Span { start: probe.offset, end: probe.rounds(grace)[3] + 1 }]
  }
}
