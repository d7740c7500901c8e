// Runs ten million rows through a 32-bit hash, which is more than it can tell apart at this target.
import growing_filter { Filter, Settings, Status }
import /tests/fixtures { add_rows, count_seen, low_half_hasher, with_rows }

const settings = Settings { error_target: 0.001, max_bytes: 100_000_000 }
const new_rows = 1_000_000

fn expect_report(filter: Filter<Int>, status: Status, low: F64, high: F64) {
  rate = F64(count_seen(filter, -new_rows, 0)) / F64(new_rows)
  estimate = filter.estimated_error_rate()
  Console.print("{filter.status().name}, estimated {estimate}, measured {rate}")

  if filter.status() != status { panic("the status should be {status.name}") }
  if not (low <= estimate <= high) { panic("the estimate should be from {low} to {high}") }
  if (rate - estimate).abs() > 4.0 * (estimate / F64(new_rows)).sqrt() {
    panic("the estimate is over four standard deviations from the count")
  }
}

fn main() {
  var filter = with_rows(low_half_hasher(), settings, 0, 1_000_000)
  expect_report(filter, :target_holds, 0.00048, 0.00053)

  add_rows(edit filter, 1_000_000, 10_000_000)
  expect_report(filter, :target_missed, 0.0026, 0.0028)
  if filter.memory_bytes() != 32_867_584 { panic("the width changed how the filter grew") }
}
