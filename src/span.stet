// Time is counted in whole seconds, so that every total is exact.

// A second, counted from 1970 in UTC. The range is that of a timestamp: the years 0 to 9999.
pub type Second = Int where -62_167_219_200 <= it <= 253_402_300_799

// A number of seconds. The range has room for any Duration that isn't negative.
pub type Length = Int where 0 <= it <= 1 << 41

// The seconds from `start` up to, but not including, `end`.
pub data Span { start: Second, end: Second } where start < end

pub fn Span.length(self) -> Length { @end - @start }

pub fn Span.covers(self, other: Span) -> Bool { @start <= other.start and other.end <= @end }
