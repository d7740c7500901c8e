// Growing into what's left of the ceiling, once a doubled layer won't fit.
import growing_filter { Filter, Settings }
import ./fixtures { add_rows, count_seen, fill_up }
import ./helpers { empty, filled, measured_error_rate, of_members, roomy, usual, usual_under }

// The version before cut layers saved this, with 8,500 rows in 23,488 of its 45,000 bytes.
const half_used: [u8] = embed "half_used.bin"

test "a ceiling that's just short of a doubled layer is used up" {
  var filter = of_members(usual_under(1_900_000), 0, 640_000)
  expect filter.status() == :target_holds and measured_error_rate(filter) < 0.001
  add_rows(edit filter, 640_000, 800_000)
  expect filter.status() == :ceiling_reached and 1_881_000 <= filter.memory_bytes() <= 1_900_000
}

test "so is a larger one" {
  expect of_members(usual_under(8_000_000), 0, 2_600_000).status() == :target_holds
}

test "any ceiling is used to its last bit, within one shard's part of the target" (extra: u16) {
  max_bytes = 1000 + Int(extra)
  var filter = empty(Settings { ..roomy, error_target: 1e-6, max_bytes })
  _ = fill_up(edit filter, 0)
  expect filter.status() == :ceiling_reached and 0 <= max_bytes - filter.memory_bytes() <= 4096
  expect filter.estimated_error_rate() < 1e-6 / 2.0
}

test "a byte more than the last bit opens a layer" {
  (memory, last_bit) = each((32_192, 4096), (996_288, 10_063))
  extra = each(0, 1)
  var filter = empty(Settings { ..usual, max_bytes: memory + last_bit + extra })
  _ = fill_up(edit filter, 0)
  expect (filter.memory_bytes() > memory) == (extra == 1)
}

test "fifty small raises each bring the target back" {
  set_time_limit(120s)
  var filter = of_members(Settings { ..usual, max_bytes: 1_000_000, shards: 1 }), count = 0
  for _ in 0..50 {
    count = fill_up(edit filter, count)
    expect filter.status() == :ceiling_reached
    filter.set_ceiling(filter.settings().max_bytes + 100_000)
    expect filter.status() == :target_holds and filter.room() > 0
  }

  expect count_seen(filter, 0, count) == count and measured_error_rate(filter) < 0.001
}

test "after a cut layer, a large raise finishes its level and goes back to doubling" {
  var filter = filled(usual_under(50_000), 0, 14_000)
  filter.set_ceiling(usual.max_bytes)
  add_rows(edit filter, 14_000, 100_000)
  whole = filled(usual, 0, 100_000)
  expect filter.layer_count() == whole.layer_count() + 1
  expect filter.memory_bytes() == whole.memory_bytes() + 64
}

test "a filter that was saved with its ceiling half used grows into the rest" {
  var filter = Filter.restore(of_members(usual).hasher(), half_used)
  expect filter.memory_bytes() == 23_488 and filter.save() == half_used
  expect count_seen(filter, 0, 8500) == 8500 and filter.status() == :target_holds
  add_rows(edit filter, 8500, 14_000)
  expect filter.status() == :target_holds
}

test "a filter with a cut layer is saved under a new tag, and carries on when it's restored" {
  settings = usual_under(50_000)
  saved = filled(settings, 0, 14_000).save()
  expect saved.starts_with("GMF4")

  var restored = Filter.restore(empty(settings).hasher(), saved)
  add_rows(edit restored, 14_000, 20_000)
  expect restored.save() == filled(settings, 0, 20_000).save()
}
