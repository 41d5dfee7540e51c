const passing = Reading { latest: :passed, next: :passed, is_new: false }
const failing = Reading { latest: :failed, next: :failed, is_new: false }
const just_failed = Reading { latest: :failed, next: :failed, is_new: true }
const about_to_fail = Reading { latest: :passed, next: :failed, is_new: false }
const recovering = Reading { latest: :failed, next: :passed, is_new: false }
const about_to_start = Reading { latest: none, next: :passed, is_new: false }
const silent = Reading { latest: none, next: none, is_new: false }

test "the majority decides" {
  expect decide([passing, passing, just_failed]) == :up
  expect decide([passing, failing, failing]) == :down
}

test "a tie is unknown" { expect decide([passing, just_failed]) == :unknown }

test "silent probes don't vote" {
  expect decide([silent, silent, passing]) == :up
  expect decide([silent, silent, failing]) == :down
  expect decide([silent, about_to_start]) == :unknown
  expect decide([]) == :unknown
}

test "a second is unknown while the majority is changing" {
  expect decide([about_to_fail, about_to_fail, passing]) == :unknown
  expect decide([recovering, recovering, failing]) == :unknown
}

test "a new failure that another probe backs up is down" {
  expect decide([recovering, just_failed, passing]) == :down
}

test "a failing probe declares nothing by reporting first" {
  expect decide([just_failed, about_to_start, about_to_start]) == :unknown
}
