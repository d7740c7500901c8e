// The estimate and the status, beside the errors that a filter really makes.
import growing_filter { Settings }
import ./fixtures { add_rows, count_seen }
import ./helpers {
  HashScale, cramped, empty, filled, hash_bound, hash_bound_at, measured_error_rate, of_members,
  one_hash, roomy,
}

test "an empty filter makes no errors" {
  filter = empty(roomy)
  expect filter.estimated_error_rate() == 0.0 and filter.status() == :target_holds
}

test "the estimate matches the errors that are made, before and after the ceiling" {
  filter = filled(each(roomy, cramped), 0, each(500, 2000, 50_000))
  estimate = filter.estimated_error_rate()
  deviation = (estimate * (1.0 - estimate) / 100_000.0).sqrt()
  expect (measured_error_rate(filter) - estimate).abs() <= 4.0 * deviation
}

// Each of the twins takes what the other lacks, so their errors are far from independent.
test "the estimate is low in a tiny merged filter that's far past its ceiling" {
  settings = Settings { error_target: 0.9, max_bytes: 208, initial_capacity: 1, shards: 1 }
  var filter = of_members(settings, 0, 29)
  filter.merge(of_members(settings, 29, 87))
  add_rows(edit filter, 0, 10_000)
  expect filter.status() == :ceiling_reached
    and filter.estimated_error_rate().to_fixed(3) == "0.926"
  expect count_seen(filter, 1_000_000, 1_040_000) == 40_000
}

test "the estimate is low in a tiny filter that was once overfilled, even with no merge" {
  settings = Settings { error_target: 0.9, max_bytes: 176, initial_capacity: 100, shards: 1 }
  var filter = of_members(settings, 29_121, 29_452)
  filter.set_ceiling(4272)
  add_rows(edit filter, 30_877, 35_944)
  expect filter.layer_count() == 5 and filter.memory_bytes() == 3792
  expect filter.status() == :target_holds and filter.estimated_error_rate().to_fixed(3) == "0.493"
  expect count_seen(filter, 1_000_000, 1_100_000) == 52_280
}

test "the target holds until the moment that a filter with more room would grow" {
  var small = empty(cramped), large = empty(roomy), n = 0
  while small.status() == :target_holds {
    expect small.add(n) == large.add(n)
    expect small.memory_bytes() == large.memory_bytes()
    n += 1
  }

  expect large.add(n) == :definitely_new and large.memory_bytes() > cramped.max_bytes
  for later in n..n + 5000 {
    expect small.status() == :ceiling_reached
    _ = small.add(later)
  }

  expect measured_error_rate(small) > cramped.error_target
}

test "a target that equal hashes alone would break is reported as missed" {
  // One in 10^16 is the chance of matching one of 1,845 hashes, and the layers may use half of it.
  settings = Settings { ..roomy, error_target: 1e-16 }
  expect filled(settings, 0, 900).status() == :target_holds
  expect filled(settings, 0, 1850).status() == :target_missed
}

test "at a very strict target, each row adds one hash's worth of errors" {
  var filter = of_members(hash_bound, 0, 1)
  expect filter.status() == :target_holds and 5.2e-20 <= filter.estimated_error_rate() <= 5.7e-20
  add_rows(edit filter, 1, 10_000)
  expect filter.status() == :target_holds and 5.2e-16 <= filter.estimated_error_rate() <= 5.7e-16
}

test "the estimate and the status follow the count of hashes, however few there are" (
  scale: HashScale,
  fraction: u8,
  sparseness: u8,
  first_item: u32,
) {
  var filter = empty(hash_bound_at(scale, fraction, sparseness))
  allowed_hashes = filter.settings().error_target / one_hash
  for count in 1..=(2 << scale) + 1 {
    _ = filter.add(Int(first_item) + count)
    expect (filter.estimated_error_rate() / one_hash / F64(count)).is_near(1.0, 0.03)
    if filter.status() == :target_holds {
      expect F64(count) <= allowed_hashes
    } else {
      expect F64(count) > allowed_hashes - 0.3 * allowed_hashes.sqrt()
    }
  }
}
