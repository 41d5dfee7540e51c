const passing = Reading { latest: :passed, next: :passed, is_new: false }
const failing = Reading { latest: :failed, next: :failed, is_new: false }
const just_failed = Reading { latest: :failed, next: :failed, is_new: true }
const about_to_fail = Reading { latest: :passed, next: :failed, is_new: false }
const recovering = Reading { latest: :failed, next: :passed, is_new: false }
const about_to_start = Reading { latest: none, next: :passed, is_new: false }
const broken = Reading { latest: :discounted, next: :discounted, is_new: false }
const about_to_break = Reading { latest: :passed, next: :discounted, is_new: false }
const about_to_mend = Reading { latest: :discounted, next: :passed, is_new: false }
const silent = Reading { latest: none, next: none, is_new: false }

test "the majority decides" {
  expect decide([passing, passing, just_failed]) == :up
  expect decide([passing, failing, failing]) == :down
}

test "a tie is unknown" { expect decide([passing, just_failed]) == :unknown }

test "silent probes don't vote" {
  expect decide([silent, silent, passing]) == :up
  expect decide([silent, silent, failing]) == :down
  expect decide([silent, about_to_start]) == :unknown
  expect decide([]) == :unknown
}

test "a second is unknown while the majority is changing" {
  expect decide([about_to_fail, about_to_fail, passing]) == :unknown
  expect decide([recovering, recovering, failing]) == :unknown
}

test "a new failure that another probe backs up is down" {
  expect decide([recovering, just_failed, passing]) == :down
}

test "a failing probe declares nothing by reporting first" {
  expect decide([just_failed, about_to_start, about_to_start]) == :unknown
}

test "passes that are outnumbered in either vote, counting broken probes, are unknown" {
  expect decide([passing, broken, each(broken, about_to_break, about_to_mend)]) == :unknown
  expect decide([passing, passing, failing, broken, broken]) == :unknown
}

test "broken probes that only make a tie leave it up" {
  expect decide([passing, broken]) == :up
  expect decide([passing, passing, broken, each(broken, failing)]) == :up
}

test "broken probes make no second down" {
  expect decide([broken, broken]) == :unknown
  expect decide([passing, just_failed, broken, broken]) == :unknown
}
