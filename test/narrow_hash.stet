// Runs ten million rows through a 32-bit hash, which is more than it can tell apart at this target.
import growing_filter { Filter, Hasher, Settings }
import xxh

const settings = Settings { error_target: 0.001, max_bytes: 100_000_000 }
const new_rows = 1_000_000

fn low_bits(row: Int) -> u64 { xxh.xxh64("member{row}@example.com") & 0xffff_ffff }

fn expect_report(filter: Filter<Int>, status: growing_filter.Status, low: F64, high: F64) {
  var mistakes = 0
  for row in -new_rows..0 { mistakes += Int(filter.check(row) == :probably_seen) }
  rate = F64(mistakes) / F64(new_rows)
  estimate = filter.estimated_error_rate()
  Console.print("{filter.status().name}, estimated {estimate}, measured {rate}")

  if filter.status() != status { panic("the status should be {status.name}") }
  if not (low <= estimate <= high) { panic("the estimate should be from {low} to {high}") }
  if (rate - estimate).abs() > 4.0 * (estimate / F64(new_rows)).sqrt() {
    panic("the estimate is over four standard deviations from the count")
  }
}

fn main() {
  var filter = Filter.new(Hasher("xxh64, low half", low_bits, sample: -1, width: 32), settings)
  for row in 0..1_000_000 { _ = filter.add(row) }
  expect_report(filter, :target_holds, 0.00048, 0.00053)

  for row in 1_000_000..10_000_000 { _ = filter.add(row) }
  expect_report(filter, :target_missed, 0.0026, 0.0028)
  if filter.memory_bytes() != 32_867_584 { panic("the width changed how the filter grew") }
}
