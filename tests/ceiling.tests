// The memory ceiling: using it up, and moving it.
import growing_filter { Filter, Settings }
import sim
import ./fixtures { add_rows, count_seen, fill_up }
import ./helpers {
  cramped, empty, filled, measured_error_rate, of_members, roomy, usual, usual_under,
}

// # Cutting a layer to what's left, once a doubled one won't fit

test "a ceiling that's just short of a doubled layer is used up" {
  var filter = of_members(usual_under(1_900_000), 0, 640_000)
  expect filter.status() == :target_holds and measured_error_rate(filter) < 0.001
  add_rows(edit filter, 640_000, 800_000)
  expect filter.status() == :ceiling_reached and 1_881_000 <= filter.memory_bytes() <= 1_900_000
}

test "a ceiling of 8 MB, just short of a doubled layer, holds 2,600,000 rows within the target" {
  expect of_members(usual_under(8_000_000), 0, 2_600_000).status() == :target_holds
}

test "any ceiling is used to its last bit, within one shard's part of the target" (extra: u16) {
  max_bytes = 1000 + Int(extra)
  var filter = empty(Settings { ..roomy, error_target: 1e-6, max_bytes })
  _ = fill_up(edit filter, 0)
  expect filter.status() == :ceiling_reached and 0 <= max_bytes - filter.memory_bytes() <= 4096
  expect filter.estimated_error_rate() < 1e-6 / 2.0
}

test "a byte more than the last bit opens a layer" {
  (memory, last_bit) = each((32_192, 4096), (996_288, 10_063))
  extra = each(0, 1)
  var filter = empty(Settings { ..usual, max_bytes: memory + last_bit + extra })
  _ = fill_up(edit filter, 0)
  expect (filter.memory_bytes() > memory) == (extra == 1)
}

test "fifty small raises each bring the target back" {
  set_time_limit(120s)
  var filter = of_members(Settings { ..usual, max_bytes: 1_000_000, shards: 1 }), count = 0
  for _ in 0..50 {
    count = fill_up(edit filter, count)
    expect filter.status() == :ceiling_reached
    filter.set_ceiling(filter.settings().max_bytes + 100_000)
    expect filter.status() == :target_holds and filter.room() > 0
  }

  expect count_seen(filter, 0, count) == count and measured_error_rate(filter) < 0.001
}

test "after a cut layer, a large raise finishes its level and goes back to doubling" {
  var filter = filled(usual_under(50_000), 0, 14_000)
  filter.set_ceiling(usual.max_bytes)
  add_rows(edit filter, 14_000, 100_000)
  whole = filled(usual, 0, 100_000)
  expect filter.layer_count() == whole.layer_count() + 1
  expect filter.memory_bytes() == whole.memory_bytes() + 64
}

// # Setting the ceiling in place

test "the ceiling can come down to the memory in use, and no further" {
  var filter = of_members(usual, 0, 1_000_000)
  before = filter.save()
  for max_bytes in [4_080_703, 0, -1, Int.min_value()] {
    expect filter.set_ceiling(max_bytes) fails :below_memory_in_use
    expect filter.save() == before
  }

  filter.set_ceiling(4_080_704)
  for each_one in [Filter.restore(filter.hasher(), filter.save()), filter] {
    expect each_one.settings() == usual_under(4_080_704)
    expect each_one.status() == :target_holds and 399_000 <= each_one.room() <= 409_000
  }
}

test "the status follows the ceiling at once" {
  var filter = empty(cramped)
  _ = fill_up(edit filter, 0)

  filter.set_ceiling(Int.max_value())
  expect filter.status() == :target_holds
  filter.set_ceiling(filter.memory_bytes())
  expect filter.status() == :ceiling_reached
}

test "a ceiling that's raised in time takes no memory, and might as well have always been there" {
  var filter = filled(cramped, 0, 500)
  expect sim.bytes_allocated(() => filter.set_ceiling(roomy.max_bytes)) == 0
  add_rows(edit filter, 500, 5000)
  expect filter.save() == filled(roomy, 0, 5000).save()
}

test "raising the ceiling doesn't take back the errors of an overfilled layer" {
  var filter = of_members(usual_under(1_000_000), 0, 450_000)
  expect filter.status() == :ceiling_reached
  expect filter.estimated_error_rate().to_fixed(4) == "0.0019" and filter.room() == 0
  expect filter.ceiling_for(1) is none

  filter.set_ceiling(100_000_000)
  expect filter.status() == :target_missed and count_seen(filter, 0, 450_000) == 450_000
  expect filter.room() == 0
}
