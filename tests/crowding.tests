// The room at loose targets, where a filter can make many errors and still say that its target
// holds.
import growing_filter { Filter, Settings }
import ./helpers { of_members }

test "the room after overfilling and a raise can all be added, and is most of what fits" {
  set_time_limit(120s)
  (error_target, rows, max_bytes, fits) =
    each((0.9, 1_050_000, 100_000_000, 335_816), (0.6, 650_000, 320_000, 149_886))
  settings = Settings { error_target, max_bytes: 160_096, initial_capacity: 200_000, shards: 1 }
  var filter = of_members(settings, 0, rows)
  filter.set_ceiling(max_bytes)
  room = filter.room()
  expect 9 * fits <= 10 * room and room <= fits

  add_new_rows(edit filter, rows, room)
  expect filter.status() == :target_holds
}

fn add_new_rows(edit filter: Filter<Int>, first_row: Int, count: Int) {
  var row = first_row, left = count
  while left > 0 {
    left -= Int(filter.add(row) == :definitely_new)
    row += 1
  }
}
