// Hashes of fewer than 64 bits. Each item here is its own hash, and is drawn at random. So checking
// every item of a width gives a filter's error rate exactly.
import growing_filter { Filter, Settings }
import random
import ./fixtures { count_seen, identity_hasher }
import ./helpers { cramped, filled, of_members, roomy, usual }

fn true_rate(filter: Filter<Int>) -> F64 {
  hash_count = 1 << filter.hasher().width
  F64(count_seen(filter, 0, hash_count)) / F64(hash_count)
}

fn add_random(edit filter: Filter<Int>, count: Int, edit rng: random.Rng) {
  for _ in 0..count { _ = filter.add(rng.below(1 << filter.hasher().width)) }
}

test "a width from 1 to 64 is accepted, and no other" {
  saved = filled(roomy, 0, 5).save()
  for width in 1..=64 {
    expect Filter.new(identity_hasher(width), roomy).status() == :target_holds
    expect count_seen(Filter.restore(identity_hasher(width), saved), 0, 5) == 5
  }

  for width in [0, 65, -1, Int.min_value(), Int.max_value()] {
    expect Filter.new(identity_hasher(width), roomy) fails :bad_hash_width
    expect Filter.restore(identity_hasher(width), saved) fails :bad_hash_width
  }
}

test "a merge of hashers that differ only in their width is refused, and changes nothing" {
  (ours, theirs) = each((64, 32), (32, 64), (63, 64))
  var filter = Filter.new(identity_hasher(ours), roomy)
  var other = Filter.new(identity_hasher(theirs), roomy)
  _ = filter.add(1)
  _ = other.add(2)
  before = filter.save()
  expect filter.merge(other) fails :different_hash
  expect filter.save() == before
}

test "the width changes neither the bits, the growth, nor which targets are accepted" {
  settings = each(roomy, cramped, Settings { ..roomy, error_target: 1e-19 })
  var filter = Filter.new(identity_hasher(each(1, 8, 32, 63)), settings)
  for n in 0..3000 { _ = filter.add(n) }
  expect filter.save() == filled(settings, 0, 3000).save()
}

test "a restore puts a wrong width right" {
  saved = filled(roomy, 0, 3000).save()
  narrow = Filter.restore(identity_hasher(16), saved)
  expect narrow.status() == :target_missed

  wide = Filter.restore(identity_hasher(64), narrow.save())
  expect wide.status() == :target_holds
  expect wide.estimated_error_rate() == filled(roomy, 0, 3000).estimated_error_rate()
}

test "a million rows with a 64-bit hash take 7 layers, and make 0.000274 errors" {
  filter = of_members(usual, 0, 1_000_000)
  expect filter.layer_count() == 7 and filter.memory_bytes() == 4_080_704
  expect filter.estimated_error_rate().to_fixed(6) == "0.000274"
}

test "at every width, the target holds for as long as it's said to, and not much longer" {
  width = each(1..=16)
  error_target = each(0.9, 0.49, 0.1, 0.01, 0.001)
  settings = Settings { ..roomy, error_target, initial_capacity: each(1, 1000), shards: 1 }
  var rng = random.new(u64(width))
  var filter = Filter.new(identity_hasher(width), settings), items = List<Int>()
  while filter.status() == :target_holds and items.size < 4 << width {
    items.push(rng.below(1 << width))
    _ = filter.add(items[items.size - 1])
  }

  var before = Filter.new(identity_hasher(width), settings)
  for item in items[..items.size - 1] { _ = before.add(item) }
  expect true_rate(before) <= error_target

  // The status allows for chance, and adds up rates that partly overlap.
  chance = 4.0 * (error_target / F64(1 << width)).sqrt()
  expect true_rate(filter) >= error_target * (1.0 - error_target / 2.0) - chance
}

test "the estimate matches a narrow hash's errors, in sparse, grown and overfilled layers" {
  settings = each(
    roomy,
    cramped,
    Settings { ..roomy, initial_capacity: 100_000 },
    Settings { ..roomy, error_target: 0.9, shards: 1 },
  )

  var filter = Filter.new(identity_hasher(16), settings), rng = random.new(1)
  add_random(edit filter, each(30, 1000, 20_000, 200_000), edit rng)
  rate = true_rate(filter)
  chance = 4.0 * rate.sqrt() / 256.0
  expect (filter.estimated_error_rate() - rate).abs() <= 0.03 * rate + chance
}

test "equal hashes are counted across the filters of a merge" {
  // Each shard has about 0.6% of the hashes, and the target is 1%.
  var filter = Filter.new(identity_hasher(18), Settings { ..roomy, shards: 100 })
  var rng = random.new(1)
  var other = copy filter
  add_random(edit filter, 1600, edit rng)
  add_random(edit other, 1600, edit rng)
  expect filter.status() == :target_holds and other.status() == :target_holds

  filter.merge(other)
  expect filter.status() == :target_missed and true_rate(filter) > roomy.error_target
}
