// Tells whether any of many checks is passing, or failing, without a search of each every time.
import ./series { Outcome, Series, says }
import ./span { Second }

pub spec fn any_says(checks: [read Series], second: Int, outcome: Outcome) -> Bool {
  any check in checks { says(check, second, outcome) }
}

// There's no need to look at the check with this index before `due`.
data Entry { due: Second, index: Size }

fn is_sooner(one: Entry, other: Entry) -> Bool { one.due < other.due }

// Looks for one outcome in the seconds from `now` up to `end`, which are asked about in order.
pub type Watch {
  pub readonly checks: [read Series],
  pub readonly outcome: Outcome,
  pub readonly now: Second,
  pub readonly end: Second,
  queue: Heap<Entry>,
}
  claim is_heap(@queue.items(), is_sooner)
  claim every entry in @queue.items() { entry.index < @checks.size }
  claim every index, check in @checks {
    any entry in @queue.items() {
      entry.index == index and every second in @now..entry.due { not says(check, second, @outcome) }
    }
  }

pub fn Watch.new(checks: [read Series], outcome: Outcome, end: Second) -> Watch {
  claim result.checks == checks and result.outcome == outcome
  claim result.now == span.first_second and result.end == end

  now = span.first_second
  entries = List.filled_by(checks.size, index => Entry { due: now, index })
  Watch { checks, outcome, now, end, queue: Heap.of(entries, is_sooner) }
}

// Returns whether some check's latest result is fresh and has the outcome. A check that has it
// stays first in the queue, and one that doesn't is put off until its next such result.
pub fn Watch.sees(edit self, second: Second) -> Bool {
  proved require @now <= second < @end
  claim result == any_says(@checks, second, @outcome) and @now == second

  @now = second
  while @queue.peek() is some(first) and first.due <= second {
    index = first.index
    due = @checks[index].first_saying(@outcome, second, @end)
    if due == second { return true }
    @queue.replace_first(Entry { due, index }, is_sooner)
  }

  false
}
