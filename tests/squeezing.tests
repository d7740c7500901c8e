// Merges that have no room to keep every layer, and how many errors they cost.
import growing_filter { Filter, Settings }
import ./helpers { empty, filled, measured_error_rate, roomy }

const strict = Settings { ..roomy, error_target: 1e-9, initial_capacity: 500 }

// This many items nearly fill the first layer.
const shard_size = 500

fn with_room_for(layer_count: Int) -> Filter<Int> {
  empty(Settings { ..strict, max_bytes: layer_count * empty(strict).memory_bytes() })
}

fn merge_shards(edit filter: Filter<Int>, count: Int) {
  for shard in 0..count {
    filter.merge(filled(strict, shard * shard_size, (shard + 1) * shard_size))
  }
}

test "twelve shards in the room for four aren't piled into one layer" {
  var filter = with_room_for(4)
  merge_shards(edit filter, 12)
  expect filter.status() == :ceiling_reached and measured_error_rate(filter) < 0.05
}

test "making room for a larger filter doesn't pile the others into one layer" {
  var filter = with_room_for(14)
  merge_shards(edit filter, 14)
  filter.merge(filled(strict, 100_000, 100_000 + 6 * shard_size))
  expect filter.status() == :ceiling_reached and measured_error_rate(filter) < 0.05
}
