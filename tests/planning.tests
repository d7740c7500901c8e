// The ceiling that's needed for so many more items.
import growing_filter { Filter, Settings }
import ./fixtures { add_rows, identity_hasher }
import ./helpers { empty, filled, of_members, roomy, usual, usual_under }

fn room_under(filter: Filter<Int>, max_bytes: Int) -> Int {
  var moved = copy filter
  moved.set_ceiling(max_bytes)
  moved.room()
}

// This ceiling has room for some items, so the answer for that many can't be much higher.
fn expect_answer_near_or_under(filter: Filter<Int>, max_bytes: Int) {
  items = room_under(filter, max_bytes)
  needed = filter.ceiling_for(items) else panic("{max_bytes} bytes would do")
  expect room_under(filter, needed) >= items and needed <= max_bytes + max_bytes / 50 + 4096
}

test "no items need just the memory in use" {
  items = each(0, -1, Int.min_value())
  expect of_members(usual).ceiling_for(items) == 32_192
  filter = filled(roomy, 0, 5000)
  expect filter.ceiling_for(items) == filter.memory_bytes()
}

test "an empty filter knows the ceiling for five million rows" {
  filter = of_members(usual_under(1_000_000))
  needed = filter.ceiling_for(5_000_000) else panic("some ceiling would do")
  expect needed <= 16_000_000 and room_under(filter, needed) >= 5_000_000
}

test "no ceiling gets past the 2 TiB layer" {
  expect empty(usual).ceiling_for(each(1 << 42, Int.max_value())) is none
}

type Halvings = Int where 1 <= it <= 60
type Width = Int where 8 <= it <= 64
type Scale = Int where 0 <= it <= 28

test "the ceiling that's needed gives the room, and no much lower one does" (
  halvings: Halvings,
  width: Width,
  counts: [u8; 4],
  extra: u16,
  scale: Scale,
) {
  filter = after_merges(halvings, width, counts)
  expect_answer_near_or_under(filter, filter.memory_bytes() + (Int(extra) << scale))
}

test "the ceiling that's needed is near the lowest for a crowded layer that equal hashes end" {
  filter = after_merges(halvings: 2, width: 43, counts: [46, 131, 129, 127])
  expect_answer_near_or_under(filter, filter.memory_bytes() + (7508 << 28))
}

fn after_merges(halvings: Halvings, width: Width, counts: [u8; 4]) -> Filter<Int> {
  hasher = identity_hasher(width)
  settings = Settings { ..roomy, error_target: F64(1.9).ldexp(-halvings), max_bytes: 12_000 }
  var filter = Filter.new(hasher, Settings { ..settings, max_bytes: 48_000 })
  for shard, count in counts {
    var other = Filter.new(hasher, settings)
    for n in 0..5 * Int(count) { _ = other.add(shard * 10_000 + n) }
    filter.merge(other)
  }

  filter
}

// `ceiling_for` relies on this.
test "a higher ceiling never has less room, even where equal hashes spend the target" {
  for target in 100..130 {
    filter = empty(Settings { ..usual, error_target: F64(target) * 2e-16 })
    var room = 0
    for max_bytes in 1_000_000..8_000_000 by 100_000 {
      expect room <= room_under(filter, max_bytes) <= room_under(filter, Int.max_value())
      room = room_under(filter, max_bytes)
    }

    expect_answer_near_or_under(filter, 8_000_000)
  }
}

test "the room and the ceiling that's needed are exact figures, before and after some rows" {
  var filter = of_members(usual_under(1_000_000))
  expect filter.room() == 350_455 and filter.ceiling_for(5_000_000) == 15_053_912
  add_rows(edit filter, 0, 100_000)
  expect filter.room() == 250_770 and filter.ceiling_for(1_000_000) == 3_255_384
}

// This is README.md's way of raising the ceiling.
test "asking for as many rows again as have been added takes few raises and few layers" {
  batch_size = 10_000
  var filter = of_members(usual_under(1_000_000)), raises = 0
  for added in 0..1_000_000 by batch_size {
    if filter.room() < batch_size {
      filter.set_ceiling(filter.ceiling_for(added) else panic("some ceiling would do"))
      raises += 1
    }

    add_rows(edit filter, added, added + batch_size)
  }

  expect raises == 2 and filter.status() == :target_holds
  expect filter.layer_count() == 7 and filter.memory_bytes() == 4_066_848
}
