// Lets a test draw a probe's results, with a character for each second from 0.
import ./series { Result, Series }

// `+` is a pass, `x` is a failure, `-` is a discounted one, and anything else is a second with no
// result.
pub fn sketch(interval: Int, drawing: Str) -> Series {
  var results = List<Result>()
  for at, mark in drawing.bytes {
    if mark == '+' { results.push(Result { at, outcome: :passed }) }
    if mark == 'x' { results.push(Result { at, outcome: :failed }) }
    if mark == '-' { results.push(Result { at, outcome: :discounted }) }
  }

  Series.new(interval, 0, results)
}
