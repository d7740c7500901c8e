// Targets so strict that nearly every error is a new item with an added one's 64-bit hash.
import growing_filter { Settings }
import ./fixtures { add_rows }
import ./helpers { empty, of_members }

test "a nearly empty layer has room, and each row adds one hash's worth of errors" {
  settings = Settings {
    error_target: 1e-15,
    max_bytes: 1_000_000_000,
    initial_capacity: 10_000_000,
  }

  var filter = of_members(settings)
  expect 16_000 <= filter.room() <= 18_446 and filter.ceiling_for(1) is not none

  add_rows(edit filter, 0, 1)
  expect filter.status() == :target_holds and 5.2e-20 <= filter.estimated_error_rate() <= 5.7e-20
  add_rows(edit filter, 1, 10_000)
  expect filter.status() == :target_holds and 5.2e-16 <= filter.estimated_error_rate() <= 5.7e-16
}

type Scale = Int where 0 <= it <= 12

// The layer stays so empty that it mistakes nothing else, so the true rate is known at every step.
test "the estimate, the status and the room follow the count of hashes, however few there are" (
  scale: Scale,
  fraction: u8,
  sparseness: u8,
  first_item: u32,
) {
  one_hash = F64(1).ldexp(-64)
  allowed_hashes = (1.0 + F64(fraction) / 256.0).ldexp(scale)
  var filter = empty(Settings {
    error_target: allowed_hashes * one_hash,
    max_bytes: 1 << 30,
    initial_capacity: (200 + Int(sparseness)) << scale,
  })

  room = filter.room()
  expect allowed_hashes * 0.98 - 1.5 * allowed_hashes.sqrt() - 5.0 <= F64(room) <= allowed_hashes

  for count in 1..=(2 << scale) + 1 {
    _ = filter.add(Int(first_item) + count)
    expect (filter.estimated_error_rate() / one_hash / F64(count)).is_near(1.0, 0.03)
    if filter.status() == :target_holds {
      expect F64(count) <= allowed_hashes
    } else {
      expect count > room and F64(count) > allowed_hashes - 0.3 * allowed_hashes.sqrt()
    }
  }
}
