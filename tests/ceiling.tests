// What the status says of a filter that has an overfilled layer, and no room to open another.
import growing_filter { Filter, Settings }
import ./fixtures { add_rows, member_sample }
import ./helpers { of_members, squeeze_in, usual, usual_under }

fn with_doubled_ceiling(rows: Int) -> Filter<Int> {
  var large = of_members(usual_under(2_100_000))
  large.merge(of_members(usual_under(1_000_000), 0, rows))
  large
}

test "after doubling the ceiling, the target holds until the new layer fills" {
  var filter = with_doubled_ceiling(360_000)
  add_rows(edit filter, 360_000, 360_001)
  expect filter.status() == :target_holds and filter.memory_bytes() == 2_024_448
  add_rows(edit filter, 360_001, 690_000)
  expect filter.status() == :target_holds and filter.memory_bytes() == 2_024_448
  add_rows(edit filter, 690_000, 750_000)
  expect filter.status() == :ceiling_reached and filter.memory_bytes() == 2_100_000
}

test "doubling the ceiling doesn't help once the errors are over the target" {
  var filter = with_doubled_ceiling(450_000)
  expect filter.status() == :target_missed and filter.estimated_error_rate().to_fixed(4) == "0.0019"
  expect filter.add(450_000) == :definitely_new and filter.status() == :ceiling_reached
}

test "twelve shards in the room for four reach the ceiling" {
  settings = Settings { ..usual, max_bytes: 170_000, shards: 12 }
  var filter = of_members(settings)
  for shard in 0..12 {
    other = of_members(settings, shard * 10_000, (shard + 1) * 10_000)
    squeeze_in(edit filter, other, member_sample)
  }

  expect filter.status() == :ceiling_reached
}

test "a merge that had to overfill a layer keeps the target while another has room" {
  // There's room for two layers, and no twin of either.
  var filter = of_members(usual_under(100_000), 0, 12_000)
  other = of_members(usual_under(100_000), 12_000, 14_000)
  squeeze_in(edit filter, other, member_sample)
  expect filter.layer_count() == 2 and filter.status() == :target_holds

  // The first layer is now well past its share, which is a sixteenth of the target.
  expect filter.estimated_error_rate() > usual.error_target / 10.0

  add_rows(edit filter, 14_000, 40_000)
  expect filter.status() == :ceiling_reached
}
