// Merges that have no room to keep every layer and aren't refused, and how many errors they cost.
import growing_filter { Filter, Settings }
import ./helpers { empty, filled, measured_error_rate, roomy, squeeze_in }

const strict = Settings { ..roomy, error_target: 1e-9, initial_capacity: 500 }

// This many items nearly fill the first layer.
const shard_size = 500

fn with_room_for(layer_count: Int) -> Filter<Int> {
  empty(Settings { ..strict, max_bytes: layer_count * empty(strict).memory_bytes() })
}

fn merge_shards(edit filter: Filter<Int>, count: Int) {
  for shard in 0..count {
    squeeze_in(edit filter, filled(strict, shard * shard_size, (shard + 1) * shard_size))
  }
}

test "twelve shards in the room for four aren't piled into one layer" {
  var filter = with_room_for(4)
  merge_shards(edit filter, 12)
  expect filter.status() == :ceiling_reached and measured_error_rate(filter) < 0.05
}

test "making room for a larger filter doesn't pile the others into one layer" {
  var filter = with_room_for(14)
  merge_shards(edit filter, 14)
  squeeze_in(edit filter, filled(strict, 100_000, 100_000 + 6 * shard_size))
  expect filter.status() == :ceiling_reached and measured_error_rate(filter) < 0.05
}

// The error rate of so many layers, if each had the items of `load` shards. The estimates come from
// the bits, and vary between layers with the same load, so this allows twice as much.
fn allowed_errors(layer_count: Int, load: Int) -> F64 {
  var one_layer = with_room_for(1)
  merge_shards(edit one_layer, load)
  2.0 * F64(layer_count) * one_layer.estimated_error_rate() + strict.error_target
}

test "shards that arrive at the ceiling cost no more errors than an even split would" {
  room = each(2..=7)
  count = each(room + 1..=4 * room)
  var filter = with_room_for(room)
  merge_shards(edit filter, count)
  expect filter.estimated_error_rate() <= allowed_errors(room, count.ceil_div(room))
}

test "making room for larger layers costs no more errors than combining in rounds of pairs would" {
  room = each(7..=20)
  larger = filled(strict, 100_000, 100_000 + each(2, 6) * shard_size)
  var filter = with_room_for(room)
  merge_shards(edit filter, room)
  squeeze_in(edit filter, larger)

  // The larger filter's first layer is one more shard, and its others are kept as they are.
  small_layers = filter.layer_count() - (larger.layer_count() - 1)
  var load = 1
  while load * small_layers < room + 1 { load *= 2 }
  expect filter.estimated_error_rate() <= allowed_errors(small_layers, load)
}
