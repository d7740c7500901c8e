import growing_filter { Filter, Hasher, Settings }
import ./fixtures { count_seen, hash_text, identity_hasher }
import ./helpers { cramped, empty, filled, measured_error_rate, roomy }

test "an item is new until it's added" {
  var filter = Filter.new(Hasher("xxh64", hash_text, sample: "sample", width: 64), roomy)
  item = each("", "ann@example.com")
  expect filter.check(item) == :definitely_new
  expect filter.add(item) == :definitely_new
  expect filter.check(item) == :probably_seen
  expect filter.add(item) == :probably_seen
  expect filter.check("bob@example.com") == :definitely_new
}

test "a filter grows to hundreds of times its first size, forgets nothing, and meets its target" {
  error_target = each(0.5, 0.01, 0.001)
  filter = filled(Settings { ..roomy, error_target, shards: 1 }, 0, 50_000)
  expect filter.layer_count() >= 8
  expect count_seen(filter, 0, 50_000) == 50_000
  expect measured_error_rate(filter) <= error_target
}

test "a layer that fits exactly is opened, and one that's a byte too large isn't" {
  three_layers = filled(cramped, 0, 2000).memory_bytes()
  expect filled(Settings { ..roomy, max_bytes: three_layers }, 0, 2000).layer_count() == 3
  expect filled(Settings { ..roomy, max_bytes: three_layers - 1 }, 0, 2000).layer_count() == 2
}

test "items are still accepted far past the ceiling" {
  filter = filled(cramped, 0, 50_000)
  expect count_seen(filter, 0, 50_000) == 50_000
  expect filter.memory_bytes() <= cramped.max_bytes
}

test "any settings are refused or work" (settings: Settings, max_bytes: u16, items: List<Int>) {
  var filter = empty(Settings { ..settings, max_bytes }) catch _ { return }
  for item in items { _ = filter.add(item) }
  expect items.all(item => filter.check(item) == :probably_seen)
  expect filter.memory_bytes() <= max_bytes
}

test "the first layer holds about its initial capacity" {
  error_target = each(0.5, 0.01, 0.001, 1e-9)
  var filter = empty(Settings { ..roomy, error_target, initial_capacity: 2000 }), count = 0
  while filter.layer_count() == 1 {
    _ = filter.add(count)
    count += 1
  }

  expect 2000 <= count <= 4000
}

test "at a target of 0.001, an item takes 3 to 7 bytes once a few layers have filled" {
  var filter = filled(Settings { ..roomy, error_target: 0.001, initial_capacity: 1000 }, 0, 20_000)
  for count in 20_000..100_000 {
    expect 3 <= (F64(filter.memory_bytes()) / F64(count)).round() <= 7
    _ = filter.add(count)
  }
}

test "when a new filter has several things wrong, the first of them is named" {
  var settings = Settings { error_target: 5.0, max_bytes: 0, initial_capacity: 0, shards: 0 }
  expect Filter.new(identity_hasher(width: 0), settings) fails :bad_hash_width
  expect empty(settings) fails :bad_error_target
  settings.error_target = 0.001
  expect empty(settings) fails :bad_initial_capacity
  settings.initial_capacity = 10_000
  expect empty(settings) fails :bad_shards
  settings.shards = 2
  expect empty(settings) fails :ceiling_too_low
}
