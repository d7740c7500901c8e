// Setting a filter's ceiling in place.
import growing_filter { Filter }
import sim
import ./fixtures { add_rows, count_seen, fill_up }
import ./helpers { cramped, empty, filled, of_members, roomy, usual, usual_under }

test "the ceiling can come down to the memory in use, and no further" {
  var filter = of_members(usual, 0, 1_000_000)
  before = filter.save()
  for max_bytes in [4_080_703, 0, -1, Int.min_value()] {
    expect filter.set_ceiling(max_bytes) fails :below_memory_in_use
    expect filter.save() == before
  }

  filter.set_ceiling(4_080_704)
  for each_one in [Filter.restore(filter.hasher(), filter.save()), filter] {
    expect each_one.settings() == usual_under(4_080_704)
    expect each_one.status() == :target_holds and 399_000 <= each_one.room() <= 409_000
  }
}

test "the status follows the ceiling at once" {
  var filter = empty(cramped)
  _ = fill_up(edit filter, 0)

  filter.set_ceiling(Int.max_value())
  expect filter.status() == :target_holds
  filter.set_ceiling(filter.memory_bytes())
  expect filter.status() == :ceiling_reached
}

test "a ceiling that's raised in time takes no memory, and might as well have always been there" {
  var filter = filled(cramped, 0, 500)
  expect sim.bytes_allocated(() => filter.set_ceiling(roomy.max_bytes)) == 0
  add_rows(edit filter, 500, 5000)
  expect filter.save() == filled(roomy, 0, 5000).save()
}

test "raising the ceiling doesn't take back the errors of an overfilled layer" {
  var filter = of_members(usual_under(1_000_000), 0, 450_000)
  expect filter.status() == :ceiling_reached
  expect filter.estimated_error_rate().to_fixed(4) == "0.0019" and filter.room() == 0
  expect filter.ceiling_for(1) is none

  filter.set_ceiling(100_000_000)
  expect filter.status() == :target_missed and count_seen(filter, 0, 450_000) == 450_000
  expect filter.room() == 0
}
