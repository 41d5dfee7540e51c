// Judges a service against its target, over the seconds that aren't excused.
import ./availability { Availability, hundred_percent }
import ./contracts { Contract, Target }
import ./span { Length, Span }
import ./span_set { SpanSet }
import ./timeline { Timeline, Totals }
import ./vote { State }

pub type Verdict = excused | met | missed | undecided

pub data Judgment {
  target: Target,
  verdict: Verdict,
  counted: Totals,
  availability: Availability?,  // none if no second is counted
  excused: Length,
  budget: Length,
  excused_down: SpanSet,
  counted_unknown: SpanSet,
}

// Whether `up` seconds of `whole` are at least the target's share, with no rounding.
pub spec fn reaches(up: Int, whole: Int, target: Target) -> Bool {
  up * 10_000_000 >= target.units * whole
}

spec fn verdict_on(counted: Totals, target: Target) -> Verdict {
  whole = counted.up + counted.down + counted.unknown
  if whole == 0 { return :excused }
  if reaches(counted.up, whole, target) { return :met }
  if reaches(counted.up + counted.unknown, whole, target) { :undecided } else { :missed }
}

spec fn is_budget(budget: Int, whole: Int, target: Target) -> Bool {
  reaches(whole - budget, whole, target) and not reaches(whole - budget - 1, whole, target)
}

spec fn Judgment.follows_from_counts(self) -> Bool {
  whole = @counted.up + @counted.down + @counted.unknown
  @verdict == verdict_on(@counted, @target)
    and is_budget(@budget, whole, @target)
    and if @availability is some(shares) { shares.is_rounded_from(@counted) } else { whole == 0 }
}

// Whether this is the judgment for the period, if `is_at` says which state each second has.
pub spec fn is_judgment_of(
  judgment: Judgment,
  contract: Contract,
  period: Span,
  is_at: fn(Int, State) -> Bool,
) -> Bool {
  seconds = range_list(period.start, period.end)
  judgment.target == contract.target
    and judgment.follows_from_counts()
    and judgment.excused == seconds.count(at => contract.excuses(period, at))
    and judgment.counted.up
      == seconds.count(at => is_at(at, :up) and not contract.excuses(period, at))
    and judgment.counted.down
      == seconds.count(at => is_at(at, :down) and not contract.excuses(period, at))
    and judgment.counted.unknown
      == seconds.count(at => is_at(at, :unknown) and not contract.excuses(period, at))
    and every at in period.start..period.end {
      judgment.excused_down.has(at) == (is_at(at, :down) and contract.excuses(period, at))
        and judgment.counted_unknown.has(at)
          == (is_at(at, :unknown) and not contract.excuses(period, at))
    }
}

pub fn Judgment.new(line: Timeline, contract: Contract) -> Judgment {
  claim is_judgment_of(result, contract, line.period, (at, state) => line.is_at(at, state))

  excused = contract.excused(line.period)
  down = line.seconds(:down)
  counted_down = down.without(excused)
  counted_unknown = line.seconds(:unknown).without(excused)
  counted = Totals {
    up: line.seconds(:up).without(excused).count_in(line.period),
    down: counted_down.count_in(line.period),
    unknown: counted_unknown.count_in(line.period),
  }

  whole = counted.up + counted.down + counted.unknown
  Judgment {
    target: contract.target,
    verdict: decide(counted, contract.target),
    counted,
    availability: if whole == 0 { none } else { Availability(counted) },
    excused: excused.count_in(line.period),
    budget: budget_for(whole, contract.target),
    excused_down: down.without(counted_down),
    counted_unknown,
  }
}

// Returns how many of an undecided service's unknown seconds must have been up to meet the target.
pub fn Judgment.shortfall(self) -> Int {
  spec whole = @counted.up + @counted.down + @counted.unknown
  claim if @follows_from_counts() and @verdict == :undecided {
    1 <= result <= @counted.unknown
      and reaches(@counted.up + result, whole, @target)
      and not reaches(@counted.up + result - 1, whole, @target)
  }

  @counted.down + @counted.unknown - @budget
}

// Returns the most seconds of `whole` that could be down with the target still reached.
fn budget_for(whole: Length, target: Target) -> Length {
  claim is_budget(result, whole, target)

  whole.mul_div(hundred_percent - target.units, hundred_percent, :floor)
    else panic("a budget is at most the whole")
}

fn decide(counted: Totals, target: Target) -> Verdict {
  claim result == verdict_on(counted, target)

  whole = counted.up + counted.down + counted.unknown
  if whole == 0 { return :excused }
  budget = budget_for(whole, target)
  if counted.down + counted.unknown <= budget { return :met }
  if counted.down > budget { :missed } else { :undecided }
}
