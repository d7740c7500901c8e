// The room at loose targets, where a filter can make many errors and still say that its target
// holds.
import growing_filter { Filter, Settings }
import ./helpers { empty, filled, of_members }

test "the room after overfilling and a raise can all be added, and is most of what fits" {
  set_time_limit(120s)
  (error_target, rows, max_bytes, fits) =
    each((0.9, 1_050_000, 100_000_000, 335_816), (0.6, 650_000, 320_000, 149_886))
  settings = Settings { error_target, max_bytes: 160_096, initial_capacity: 200_000, shards: 1 }
  var filter = of_members(settings, 0, rows)
  filter.set_ceiling(max_bytes)
  room = filter.room()
  expect 9 * fits <= 10 * room and room <= fits

  add_new_rows(edit filter, rows, room)
  expect filter.status() == :target_holds
}

fn add_new_rows(edit filter: Filter<Int>, first_row: Int, count: Int) {
  var row = first_row, left = count
  while left > 0 {
    left -= Int(filter.add(row) == :definitely_new)
    row += 1
  }
}

type Share = Int where 50 <= it <= 98
type Shards = Int where 1 <= it <= 3
type Tenths = Int where 0 <= it <= 40

fn loose(percent: Share, capacity: u16, shards: Shards) -> Settings {
  Settings {
    error_target: F64(percent) / 100.0,
    max_bytes: 1 << 30,
    initial_capacity: 1 + Int(capacity) / 8,
    shards: shards * shards,
  }
}

// Raises the ceiling, and adds all the room, in one go or by asking again halfway.
fn expect_room_to_fit(edit filter: Filter<Int>, raise: u16, asks_twice: Bool) {
  filter.set_ceiling(filter.memory_bytes() + Int(raise))
  if asks_twice { add_new_rows(edit filter, 1 << 40, filter.room() / 2) }

  room = filter.room()
  add_new_rows(edit filter, 1 << 41, room)
  if room > 0 { expect filter.status() == :target_holds }
}

test "the room fits however near its target an overfilled filter is" (
  percent: Share,
  capacity: u16,
  shards: Shards,
  nearness: Tenths,
  raise: u16,
  asks_twice: Bool,
) {
  set_time_limit(120s)
  settings = loose(percent, capacity, shards)
  var filter = empty(settings), next = 0
  filter.set_ceiling(filter.memory_bytes())

  // This leaves from a tenth to a 100,000th of the target.
  errors = settings.error_target * (1.0 - F64(10).pow(-1.0 - F64(nearness) / 10.0))
  while filter.estimated_error_rate() < errors {
    _ = filter.add(next)
    next += 1
  }

  expect_room_to_fit(edit filter, 65_535 - raise, asks_twice)
}

test "and however much of it merges have spent" (
  percent: Share,
  capacity: u16,
  sizes: [Tenths; 12],
  raise: u16,
  asks_twice: Bool,
) {
  set_time_limit(120s)
  settings = loose(percent, capacity, shards: 1)
  var filter = empty(settings)
  for shard, size in sizes {
    var merged = copy filter
    first = shard << 20
    merged.merge(filled(settings, first, first + settings.initial_capacity * size / 10))
    if merged.status() == :target_holds { filter = merged }
  }

  expect_room_to_fit(edit filter, 65_535 - raise, asks_twice)
}
