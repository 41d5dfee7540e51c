// Time is counted in whole seconds, so that every total is exact.

pub const first_second = -62_167_219_200  // The start of the year 0.
pub const last_second = 253_402_300_800   // The end of 9999.

// A second, counted from 1970 in UTC.
pub type Second = Int where first_second <= it <= last_second

// A number of seconds. The range has room for any Duration that isn't negative.
pub type Length = Int where 0 <= it <= 1 << 41

// The seconds from `start` up to, but not including, `end`.
pub data Span { start: Second, end: Second } where start < end

pub fn Span.length(self) -> Length { @end - @start }

pub fn Span.covers(self, other: Span) -> Bool { @start <= other.start and other.end <= @end }

pub fn Span.overlaps(self, other: Span) -> Bool { @start < other.end and other.start < @end }

pub fn Span.has(self, second: Second) -> Bool { @start <= second < @end }

pub spec fn are_in_order(spans: [Span]) -> Bool {
  every i in 0..spans.size {
    every j in 0..i { spans[j].end <= spans[i].start }
  }
}

pub spec fn is_within(spans: [Span], second: Int) -> Bool {
  any each in spans { each.start <= second < each.end }
}

// The spans have to be in order.
pub fn is_in_any(spans: [Span], second: Second) -> Bool {
  claim if are_in_order(spans) { result == is_within(spans, second) }

  spans.get(spans.partition_point(each => each.end <= second)) is some(found) and found.has(second)
}

// Returns none if the duration is negative or has a fraction of a second.
pub fn whole_seconds(duration: Duration) -> Length? {
  if duration.micros() % 1_000_000 == 0 { Length.of(duration.seconds()) } else { none }
}
