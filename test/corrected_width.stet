// Puts a wrong width right after five million rows, and times that against an empty filter.
import growing_filter { Filter, Settings, Status }
import /tests/fixtures { low_half_hasher, member_sample, with_rows }

const settings = Settings { error_target: 0.001, max_bytes: 100_000_000 }

fn expect_report(filter: Filter<Int>, status: Status, estimate: Str) {
  if filter.status() != status { panic("the status should be {status.name}") }
  if filter.estimated_error_rate().to_fixed(5) != estimate {
    panic("the estimate should be {estimate}")
  }

  if filter.layer_count() != 9 or filter.memory_bytes() != 16_417_984 { panic("the size is wrong") }
}

// The best of several rounds, so that a busy machine doesn't count.
fn time_new_hashers(edit filter: Filter<Int>) -> Duration {
  hasher = low_half_hasher(width: 32)
  var best = 1h
  for _ in 0..20 {
    start = Clock.monotonic()
    for _ in 0..5000 { filter.set_hasher(hasher, member_sample) }
    best = min(best, Clock.monotonic() - start)
  }

  best
}

fn main() {
  var filter = with_rows(low_half_hasher(width: 64), settings, 0, 5_000_000)
  expect_report(filter, :target_holds, "0.00033")

  filter.set_hasher(low_half_hasher(width: 32), member_sample)
  expect_report(filter, :target_missed, "0.00149")
  if filter.room() != 0 { panic("there should be no room") }

  var empty = Filter.new(low_half_hasher(width: 64), settings)
  small = time_new_hashers(edit empty)
  large = time_new_hashers(edit filter)
  Console.print("small: {small}, large: {large}")
  if large > small * 4 { panic("a large filter took longer") }
}
