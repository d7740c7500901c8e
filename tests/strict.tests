// Targets so strict that nearly every error is a new item with an added one's 64-bit hash.
import growing_filter { Settings }
import ./helpers { add_rows, of_members }

test "a nearly empty layer has room, and each row adds one hash's worth of errors" {
  settings = Settings {
    error_target: 1e-15,
    max_bytes: 1_000_000_000,
    initial_capacity: 10_000_000,
  }

  var filter = of_members(settings)
  expect 16_000 <= filter.room() <= 18_446 and filter.ceiling_for(1) is not none

  add_rows(edit filter, 0, 1)
  expect filter.status() == :target_holds and 5.2e-20 <= filter.estimated_error_rate() <= 5.7e-20
  add_rows(edit filter, 1, 10_000)
  expect filter.status() == :target_holds and 5.2e-16 <= filter.estimated_error_rate() <= 5.7e-16
}
