// Puts a wrong width right after five million rows, and times that against an empty filter.
import growing_filter { Filter, Hasher, Settings, Status }
import xxh

const settings = Settings { error_target: 0.001, max_bytes: 100_000_000 }
const sample = -1

fn low_bits(row: Int) -> u64 { xxh.xxh64("member{row}@example.com") & 0xffff_ffff }

fn stated(width: Int) -> Hasher<Int> { Hasher("xxh64, low half", low_bits, sample, width) }

fn expect_report(filter: Filter<Int>, status: Status, estimate: Str) {
  if filter.status() != status { panic("the status should be {status.name}") }
  if filter.estimated_error_rate().to_fixed(5) != estimate {
    panic("the estimate should be {estimate}")
  }

  if filter.layer_count() != 9 or filter.memory_bytes() != 16_417_984 { panic("the size is wrong") }
}

// The best of several rounds, so that a busy machine doesn't count.
fn time_new_hashers(edit filter: Filter<Int>) -> Duration {
  hasher = stated(32)
  var best = 1h
  for _ in 0..20 {
    start = Clock.monotonic()
    for _ in 0..5000 { filter.set_hasher(hasher, sample) }
    best = min(best, Clock.monotonic() - start)
  }

  best
}

fn main() {
  var filter = Filter.new(stated(64), settings)
  for row in 0..5_000_000 { _ = filter.add(row) }
  expect_report(filter, :target_holds, "0.00033")

  filter.set_hasher(stated(32), sample)
  expect_report(filter, :target_missed, "0.00149")
  if filter.room() != 0 { panic("there should be no room") }

  var empty = Filter.new(stated(64), settings)
  small = time_new_hashers(edit empty)
  large = time_new_hashers(edit filter)
  Console.print("small: {small}, large: {large}")
  if large > small * 4 { panic("a large filter took longer") }
}
