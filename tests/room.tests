// The room that a filter reports, beside the items that it then really takes.
import growing_filter { Filter, Settings }
import random
import ./fixtures { identity_hasher, identity_sample, low_half_hasher }
import ./helpers {
  HashScale, empty, filled, hash_bound, hash_bound_at, of_members, one_hash, roomy, usual,
  usual_under,
}

// Adds random items until the target is lost, and holds the room to the count that kept it.
fn expect_true_room(edit filter: Filter<Int>, edit rng: random.Rng) {
  room = filter.room()
  hash_count = 1 << min(filter.hasher().width, 62)
  var count = 0
  while count < room {
    count += Int(filter.add(rng.below(hash_count)) == :definitely_new)
  }

  if room > 0 { expect filter.status() == :target_holds }

  while filter.status() == :target_holds {
    count += Int(filter.add(rng.below(hash_count)) == :definitely_new)
  }

  expect filter.room() == 0
  if filter.status() == :ceiling_reached { expect room >= count - count / 50 - 1000 }
}

test "an empty filter's room counts the layers that aren't open yet" {
  expect 344_000 <= of_members(usual_under(1_000_000)).room() <= 355_000
}

test "a narrow hash ends the room before the ceiling does" {
  filter = Filter.new(low_half_hasher(), usual)
  expect 2_700_000 <= filter.room() <= 2_885_000 and filter.ceiling_for(5_000_000) is none
}

test "small first layers don't end the room early, when the errors come near the target" {
  (initial_capacity, max_bytes, least, fits) =
    each((100, 8_500_000, 2_583_811, 2_637_562), (1, 9_500_000, 2_848_805, 2_907_964))
  filter = Filter.new(low_half_hasher(), Settings { ..usual, max_bytes, initial_capacity })
  expect least <= filter.room() <= fits and filter.ceiling_for(2_500_000) is not none
}

test "the room is a little under what fits, at loose and strict targets" {
  error_target = each(0.9, 0.1, 0.001, 1e-9)
  initial_capacity = each(1, 5000)
  settings = Settings { error_target, max_bytes: 200_000, initial_capacity, shards: 1 }
  var filter = filled(settings, 0, each(0, 9000)), rng = random.new(1)
  expect_true_room(edit filter, edit rng)
}

test "the room counts what merges have spent" {
  var filter = empty(Settings { ..roomy, shards: 1 }), rng = random.new(1)
  for shard in 0..3 {
    filter.merge(filled(filter.settings(), shard * 700, (shard + 1) * 700))
  }

  expect 0 < filter.room() < empty(filter.settings()).room() / 100
  expect_true_room(edit filter, edit rng)
  expect filter.status() == :target_missed
}

type Halvings = Int where 1 <= it <= 60
type Width = Int where 8 <= it <= 64
type Count = Int where 0 <= it <= 2000

test "the room is true after any merges, overfilling and raises, at any width" (
  halvings: Halvings,
  width: Width,
  initial_capacity: u8,
  counts: [Count; 3],
  raises: [u16; 2],
  seed: u64,
) {
  hasher = identity_hasher(width)
  settings = Settings {
    error_target: F64(1.9).ldexp(-halvings),
    max_bytes: 10_000,
    initial_capacity: Int(initial_capacity) + 1,
  }

  var filter = Filter.new(hasher, Settings { ..settings, max_bytes: 30_000 })
  var rng = random.new(seed)
  for count in counts {
    var other = Filter.new(hasher, settings)
    for _ in 0..count { _ = other.add(rng.below(1 << min(width, 62))) }
    filter.merge(other)
  }

  for raise in raises {
    filter.set_ceiling(filter.memory_bytes() + Int(raise) / 4)
    expect_true_room(edit filter, edit rng)
  }
}

type Capacity = Int where 1 <= it <= 300
type Shards = Int where 1 <= it <= 2

// The width changes no bits. So this fills a filter to its ceiling, and then finds the narrowest
// hash with which the target would have held all the way.
test "the room is close to what fits, even if the errors at the ceiling are near the target" (
  halvings: Halvings,
  initial_capacity: Capacity,
  shards: Shards,
  extra: u16,
) {
  set_time_limit(120s)
  error_target = F64(0.02).ldexp(-halvings / 2)
  settings = Settings {
    error_target,
    max_bytes: 100_000 + 2 * Int(extra),
    initial_capacity,
    shards,
  }

  var full = empty(settings), fits = 0, next = 0
  while full.status() == :target_holds {
    // Asking less often is quicker, and this many can't pass the ceiling by much.
    for item in next..next + 100 { fits += Int(full.add(item) == :definitely_new) }
    next += 100
  }

  var unused = empty(settings)
  for width in reverse 1..=64 {
    hasher = identity_hasher(width)
    full.set_hasher(hasher, identity_sample)
    if full.estimated_error_rate() > 0.95 * error_target { break }

    unused.set_hasher(hasher, identity_sample)
    expect fits - fits / 50 - 1000 <= unused.room() <= fits
  }
}

test "the room under the highest ceiling ends at the 2 TiB layer" {
  room = empty(Settings { ..usual, max_bytes: Int.max_value() }).room()
  expect 1 << 39 < room < 1 << 41
}

// # At loose targets, where a filter can make many errors and still say that its target holds

test "the room after overfilling and a raise can all be added, and is most of what fits" {
  set_time_limit(120s)
  (error_target, rows, max_bytes, fits) =
    each((0.9, 1_050_000, 100_000_000, 335_816), (0.6, 650_000, 320_000, 149_886))
  settings = Settings { error_target, max_bytes: 160_096, initial_capacity: 200_000, shards: 1 }
  var filter = of_members(settings, 0, rows)
  filter.set_ceiling(max_bytes)
  room = filter.room()
  expect 9 * fits <= 10 * room and room <= fits

  add_new_rows(edit filter, rows, room)
  expect filter.status() == :target_holds
}

fn add_new_rows(edit filter: Filter<Int>, first_row: Int, count: Int) {
  var row = first_row, left = count
  while left > 0 {
    left -= Int(filter.add(row) == :definitely_new)
    row += 1
  }
}

type Share = Int where 50 <= it <= 98
type RootOfShards = Int where 1 <= it <= 3
type Tenths = Int where 0 <= it <= 40

fn loose(percent: Share, capacity: u16, root_of_shards: RootOfShards) -> Settings {
  Settings {
    error_target: F64(percent) / 100.0,
    max_bytes: 1 << 30,
    initial_capacity: 1 + Int(capacity) / 8,
    shards: root_of_shards * root_of_shards,
  }
}

// Raises the ceiling, and adds all the room, in one go or by asking again halfway.
fn expect_room_to_fit(edit filter: Filter<Int>, raise: u16, asks_twice: Bool) {
  filter.set_ceiling(filter.memory_bytes() + Int(raise))
  if asks_twice { add_new_rows(edit filter, 1 << 40, filter.room() / 2) }

  room = filter.room()
  add_new_rows(edit filter, 1 << 41, room)
  if room > 0 { expect filter.status() == :target_holds }
}

test "the room fits however near its target an overfilled filter is" (
  percent: Share,
  capacity: u16,
  root_of_shards: RootOfShards,
  nearness: Tenths,
  raise: u16,
  asks_twice: Bool,
) {
  set_time_limit(120s)
  settings = loose(percent, capacity, root_of_shards)
  var filter = empty(settings), next = 0
  filter.set_ceiling(filter.memory_bytes())

  // This leaves from a tenth to a 100,000th of the target.
  errors = settings.error_target * (1.0 - F64(10).pow(-1.0 - F64(nearness) / 10.0))
  while filter.estimated_error_rate() < errors {
    _ = filter.add(next)
    next += 1
  }

  expect_room_to_fit(edit filter, 65_535 - raise, asks_twice)
}

test "the room fits however much of a loose target merges have spent" (
  percent: Share,
  capacity: u16,
  sizes: [Tenths; 12],
  raise: u16,
  asks_twice: Bool,
) {
  set_time_limit(120s)
  settings = loose(percent, capacity, root_of_shards: 1)
  var filter = empty(settings)
  for shard, size in sizes {
    var merged = copy filter
    first = shard << 20
    merged.merge(filled(settings, first, first + settings.initial_capacity * size / 10))
    if merged.status() == :target_holds { filter = merged }
  }

  expect_room_to_fit(edit filter, 65_535 - raise, asks_twice)
}

// # At targets so strict that equal 64-bit hashes end the room

test "an empty filter has room for thousands at a very strict target" {
  filter = of_members(hash_bound)
  expect 16_000 <= filter.room() <= 18_446 and filter.ceiling_for(1) is not none
}

test "the room follows the count of hashes, however few there are" (
  scale: HashScale,
  fraction: u8,
  sparseness: u8,
  first_item: u32,
) {
  var filter = empty(hash_bound_at(scale, fraction, sparseness))
  allowed_hashes = filter.settings().error_target / one_hash
  room = filter.room()
  expect allowed_hashes * 0.98 - 1.5 * allowed_hashes.sqrt() - 5.0 <= F64(room) <= allowed_hashes

  for count in 1..=room {
    _ = filter.add(Int(first_item) + count)
    expect filter.status() == :target_holds
  }
}
