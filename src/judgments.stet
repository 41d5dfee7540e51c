// Judges a service against its target, over the seconds that aren't excused.
import ./availability { Availability, hundred_percent }
import ./contracts { Contract, Target }
import ./span { Length }
import ./span_set { SpanSet }
import ./timeline { Timeline, Totals }

pub type Verdict = excused | met | missed | undecided

pub data Judgment {
  target: Target,
  verdict: Verdict,
  counted: Totals,
  availability: Availability?,  // none if no second is counted
  excused: Length,
  budget: Length,
  excused_down: SpanSet,
  counted_unknown: SpanSet,
}

pub fn Judgment.new(line: Timeline, contract: Contract) -> Judgment {
  excused = contract.excused(line.period)
  down = line.seconds(:down)
  counted_down = down.without(excused)
  counted_unknown = line.seconds(:unknown).without(excused)
  counted = Totals {
    up: line.seconds(:up).without(excused).count_in(line.period),
    down: counted_down.count_in(line.period),
    unknown: counted_unknown.count_in(line.period),
  }

  whole = counted.up + counted.down + counted.unknown
  Judgment {
    target: contract.target,
    verdict: decide(counted, contract.target),
    counted,
    availability: if whole == 0 { none } else { Availability(counted) },
    excused: excused.count_in(line.period),
    budget: budget_for(whole, contract.target),
    excused_down: down.without(counted_down),
    counted_unknown,
  }
}

// Returns how many of an undecided service's unknown seconds must have been up to meet the target.
pub fn Judgment.shortfall(self) -> Int { @counted.down + @counted.unknown - @budget }

// Returns the most seconds of `whole` that could be down with the target still reached.
fn budget_for(whole: Length, target: Target) -> Length {
  whole.mul_div(hundred_percent - target.units, hundred_percent, :floor)
    else panic("a budget is at most the whole")
}

fn decide(counted: Totals, target: Target) -> Verdict {
  whole = counted.up + counted.down + counted.unknown
  if whole == 0 { return :excused }
  budget = budget_for(whole, target)
  if counted.down + counted.unknown <= budget { return :met }
  if counted.down > budget { :missed } else { :undecided }
}
