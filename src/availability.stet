// The range of uptime figures that the evidence allows.
import ./timeline { Totals }

// Five places are enough to show one second of a month.
pub type Percent = Decimal(5)
pub const hundred_percent = 10_000_000  // In a Percent's units.

pub data Availability { worst: Percent, best: Percent }

// Whether the worst is the share of up seconds rounded down, and the best is the share that weren't
// down, rounded up.
pub spec fn Availability.is_rounded_from(self, totals: Totals) -> Bool {
  period = totals.up + totals.down + totals.unknown
  0 <= totals.up * 10_000_000 - @worst.units * period < period
    and 0 <= @best.units * period - (period - totals.down) * 10_000_000 < period
}

// Rounds outward, so that the true figure is never outside the range.
pub fn Availability.new(totals: Totals) -> Availability {
  require totals.up + totals.down + totals.unknown > 0
  claim result.is_rounded_from(totals)

  // The figure that can be promised is never a perfect one, unless every second was up.
  claim (result.worst == 100) == (totals.down == 0 and totals.unknown == 0)

  whole = totals.up + totals.down + totals.unknown
  Availability {
    worst: share(totals.up, whole, :floor),
    best: share(totals.up + totals.unknown, whole, :ceiling),
  }
}

fn share(part: Int, whole: Int, rounding: Round) -> Percent {
  Percent.units(
    hundred_percent.mul_div(part, whole, rounding) else panic("a share is at most 100%")
  )
}

expect Availability(Totals { up: 1, down: 1, unknown: 1 })
  == Availability { worst: 33.33333, best: 66.66667 }

expect Availability(Totals { up: 0, down: 0, unknown: 9 }) == Availability { worst: 0, best: 100 }
expect Availability(Totals { up: 2_678_399, down: 1, unknown: 0 }).best < 100
