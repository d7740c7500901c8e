// What the status says of a filter that has an overfilled layer, and no room to open another.
import growing_filter { Filter, Settings }
import ./helpers { add_rows, of_members, squeeze_in, usual }

fn under(max_bytes: Int, shards: Int = usual.shards) -> Filter<Int> {
  of_members(Settings { ..usual, max_bytes, shards })
}

fn with_doubled_ceiling(rows: Int) -> Filter<Int> {
  var small = under(1_000_000), large = under(2_100_000)
  add_rows(edit small, 0, rows)
  large.merge(small)
  large
}

test "after doubling the ceiling, the target holds until the new layer fills" {
  var filter = with_doubled_ceiling(360_000)
  add_rows(edit filter, 360_000, 360_001)
  expect filter.status() == :target_holds and filter.memory_bytes() == 2_024_448
  add_rows(edit filter, 360_001, 690_000)
  expect filter.status() == :target_holds and filter.memory_bytes() == 2_024_448
  add_rows(edit filter, 690_000, 750_000)
  expect filter.status() == :ceiling_reached and filter.memory_bytes() == 2_100_000
}

test "doubling the ceiling doesn't help once the errors are over the target" {
  var filter = with_doubled_ceiling(450_000)
  expect filter.status() == :target_missed and filter.estimated_error_rate().to_fixed(4) == "0.0019"
  expect filter.add(450_000) == :definitely_new and filter.status() == :ceiling_reached
}

test "twelve shards in the room for four reach the ceiling" {
  var filter = under(170_000, shards: 12)
  for shard in 0..12 {
    var other = under(170_000, shards: 12)
    add_rows(edit other, shard * 10_000, (shard + 1) * 10_000)
    squeeze_in(edit filter, other, sample: -1)
  }

  expect filter.status() == :ceiling_reached
}

test "a merge that had to overfill a layer keeps the target while another has room" {
  // There's room for two layers, and no twin of either.
  var filter = under(100_000), other = under(100_000)
  add_rows(edit filter, 0, 12_000)
  add_rows(edit other, 12_000, 14_000)
  squeeze_in(edit filter, other, sample: -1)
  expect filter.layer_count() == 2 and filter.status() == :target_holds

  // The first layer is now well past its share, which is a sixteenth of the target.
  expect filter.estimated_error_rate() > usual.error_target / 10.0

  add_rows(edit filter, 14_000, 40_000)
  expect filter.status() == :ceiling_reached
}
