// Merging filters: with room for both, to raise a ceiling, short of room, and when they're unalike.
// src/merging.tests checks a merge against a slow model.
import growing_filter { Filter, Hasher, MergeError, Settings }
import ./fixtures { add_rows, count_seen, fill_up, identity, identity_sample, member_sample }
import ./helpers {
  cramped, empty, filled, measured_error_rate, of_members, roomy, usual, usual_under,
}

// # With room for both filters

test "as many filters as there are shards meet the target once merged, and as they grow on" {
  shards = each(2, 5)
  settings = Settings { ..roomy, shards }
  var filter = empty(settings)
  for shard in 0..shards {
    filter.merge(filled(settings, shard * 6000, (shard + 1) * 6000))
  }

  expect count_seen(filter, 0, shards * 6000) == shards * 6000
  expect filter.status() == :target_holds

  for n in 100_000..130_000 { _ = filter.add(n) }
  expect filter.status() == :target_holds and measured_error_rate(filter) <= roomy.error_target
}

test "merging too many filters is reported" {
  var filter = empty(roomy)
  for shard in 0..8 {
    filter.merge(filled(roomy, shard * 3000, (shard + 1) * 3000))
  }

  expect filter.status() == :target_missed and measured_error_rate(filter) > roomy.error_target
  expect count_seen(filter, 0, 24_000) == 24_000
}

test "merging one growing filter again and again can lose the target, and that's reported" {
  settings = Settings { ..roomy, initial_capacity: 1000 }
  var filter = empty(settings), worker = empty(settings)
  for round in 0..60 {
    for n in 0..1000 { _ = filter.add(round * 1000 + n) }
    for n in 0..10 { _ = worker.add(100_000 + round * 10 + n) }
    filter.merge(worker)
  }

  expect count_seen(filter, 0, 60_000) == 60_000 and count_seen(filter, 100_000, 100_600) == 600
  expect filter.status() == :target_missed and measured_error_rate(filter) > roomy.error_target
}

test "small filters merge into one layer" {
  var filter = empty(roomy)
  for shard in 0..20 { filter.merge(filled(roomy, shard * 5, (shard + 1) * 5)) }
  expect filter.save() == filled(roomy, 0, 100).save()
}

test "a stream of small filters fills each layer before it takes another" {
  settings = Settings { ..roomy, initial_capacity: 3000 }
  var filter = empty(settings)
  for start in 0..15_000 by 5 { filter.merge(filled(settings, start, start + 5)) }
  expect filter.layer_count() <= 15_000 / settings.initial_capacity
}

test "merging the same filter again, or an earlier copy, changes nothing" {
  settings = each(roomy, cramped)
  other = filled(settings, 5000, 8000)
  var filter = filled(settings, 0, 2000)
  filter.merge(other)
  before = filter.save()
  filter.merge(other)
  filter.merge(filled(settings, 0, 1000))
  expect filter.save() == before
}

test "the room that a merge brings is used before another layer is opened" {
  var filter = filled(roomy, 0, 90)
  filter.merge(filled(roomy, 100, 190))
  for n in 200..280 { _ = filter.add(n) }
  expect filter.layer_count() == 2
}

// The estimate takes the layers' errors to be independent. Going by that alone, this filter was
// said to meet its target of 90% while it mistook more new items than that for seen ones.
test "the target holds for as long as it's said to, even after too many merges" {
  settings = Settings { ..roomy, error_target: 0.9, initial_capacity: 1000, shards: 1 }
  var filter = empty(settings), next = 200_000_000
  loop {
    var merged = copy filter
    merged.merge(filled(settings, next, next + 5200))
    next += 5200
    if merged.status() != :target_holds { break }
    filter = merged
  }

  loop {
    var grown = copy filter
    for n in next..next + 1300 { _ = grown.add(n) }
    next += 1300
    if grown.status() != :target_holds { break }
    filter = grown
  }

  expect measured_error_rate(filter) <= settings.error_target
}

test "too many merges aren't blamed on a ceiling that has more than its last bit left" {
  var filter = empty(Settings { ..usual, shards: 1 })
  for shard in 0..12 {
    var other = empty(Settings { ..usual, shards: 1, max_bytes: 32_192 })
    _ = fill_up(edit other, shard * 100_000)
    filter.merge(other)
  }

  filter.set_ceiling(filter.memory_bytes() + 5000)
  expect filter.status() == :target_missed
}

// # Into an empty filter with a higher ceiling
//
// Before there was `set_ceiling`, this was the only way to raise one, so users' programs may still
// do it. ceiling.tests has the direct way.

test "a full filter that's merged into an empty one carries on under that one's ceiling" {
  var small = empty(cramped)
  count = fill_up(edit small, 0)

  var large = empty(roomy)
  large.merge(small)
  expect large.status() == :target_holds and large.save() == filled(roomy, 0, count).save()
}

test "a merge into a higher ceiling restores the target, even if a few more items came in first" {
  var small = empty(cramped)
  count = fill_up(edit small, 0, batch_size: 50)

  var large = empty(roomy)
  large.merge(small)
  expect large.status() == :target_holds

  for n in count..30_000 { _ = large.add(n) }
  expect large.status() == :target_holds and measured_error_rate(large) <= roomy.error_target
}

test "a merge into a higher ceiling doesn't hide errors that are already over the target" {
  var large = empty(roomy)
  large.merge(filled(cramped, 0, 2500))
  expect large.status() == :target_missed and measured_error_rate(large) > roomy.error_target
}

fn merged_into_twice_the_ceiling(rows: Int) -> Filter<Int> {
  var large = of_members(usual_under(2_100_000))
  large.merge(of_members(usual_under(1_000_000), 0, rows))
  large
}

test "after a merge into twice the ceiling, the target holds until the new layer fills" {
  var filter = merged_into_twice_the_ceiling(360_000)
  add_rows(edit filter, 360_000, 360_001)
  expect filter.status() == :target_holds and filter.memory_bytes() == 2_024_448
  add_rows(edit filter, 360_001, 690_000)
  expect filter.status() == :target_holds and filter.memory_bytes() == 2_024_448
  add_rows(edit filter, 690_000, 750_000)
  expect filter.status() == :ceiling_reached and filter.memory_bytes() == 2_100_000
}

test "a merge into twice the ceiling doesn't help once the errors are over the target" {
  var filter = merged_into_twice_the_ceiling(450_000)
  expect filter.status() == :target_missed and filter.estimated_error_rate().to_fixed(4) == "0.0019"
  expect filter.add(450_000) == :definitely_new and filter.status() == :ceiling_reached
}

// # Short of room, while the target holds
//
// A merge is refused if it would overfill a layer.

fn expect_refusal(edit filter: Filter<Int>, other: Filter<Int>) {
  before = filter.save()
  expect filter.merge(other) fails :ceiling_too_low
  expect filter.save() == before and filter.status() == :target_holds
}

test "a merge that would overfill a layer is refused, until the ceiling has room for both" {
  set_time_limit(120s)
  var filter = of_members(usual_under(6_063_968), 0, 1_500_000)
  other = of_members(usual_under(6_063_968), 1_500_000, 2_000_000)
  expect_refusal(edit filter, other)

  expect filter.memory_bytes() + other.memory_bytes() == 8_088_416
  filter.set_ceiling(8_088_416)
  filter.merge(other)
  expect count_seen(filter, 0, 2_000_000) == 2_000_000 and filter.layer_count() == 14
  expect filter.status() == :target_holds and filter.estimated_error_rate().to_fixed(5) == "0.00054"

  merged = filter.save()
  filter.merge(other)
  expect filter.save() == merged
}

test "a merge of equal settings is refused, even a byte short of room for both" {
  var filter = of_members(usual_under(1_900_000), 0, 640_000)
  other = of_members(usual_under(1_900_000), 640_000, 1_280_000)
  expect_refusal(edit filter, other)
  filter.set_ceiling(3_799_999)
  expect_refusal(edit filter, other)

  filter.set_ceiling(3_800_000)
  filter.merge(other)
  expect count_seen(filter, 0, 1_280_000) == 1_280_000 and filter.status() == :target_holds
}

test "cut layers of different sizes need room for both, and a refusal changes nothing" {
  var filter = filled(usual_under(60_000), 0, 15_000)
  other = filled(usual_under(50_000), 15_000, 30_000)
  before = filter.save()
  expect filter.merge(other) fails :ceiling_too_low
  expect filter.save() == before

  filter.set_ceiling(filter.memory_bytes() + other.memory_bytes())
  filter.merge(other)
  expect count_seen(filter, 0, 30_000) == 30_000 and filter.status() == :target_holds
}

test "a merge that overfills nothing doesn't need room for both" {
  var filter = of_members(usual_under(32_192), 0, 3000)
  filter.merge(of_members(usual_under(32_192), 3000, 6000))
  expect filter.layer_count() == 1 and filter.status() == :target_holds
  expect count_seen(filter, 0, 6000) == 6000
}

test "a merge that brings nothing new needs no spare memory, and changes nothing" {
  settings = usual_under(1_900_000)
  var filter = of_members(settings, 0, 640_000)
  expect filter.memory_bytes() == settings.max_bytes

  before = filter.save()
  same = Filter.restore(filter.hasher(), before)
  for other in [of_members(settings), same, of_members(settings, 0, 100_000)] {
    filter.merge(other)
    expect filter.save() == before
  }
}

test "with no spare memory, a full first layer can be merged with one row but not with 3,000" {
  settings = usual_under(482_176)
  var filter = of_members(settings, 0, 100_000)
  expect filter.merge(of_members(settings, 100_000, 103_000)) fails :ceiling_too_low

  filter.merge(of_members(settings, 100_000, 100_001))
  expect filter.layer_count() == 4 and filter.status() == :target_holds
}

test "a merge that's refused for lack of room says what ceiling always does" {
  expect "{MergeError.ceiling_too_low}".ends_with(
    "a ceiling of both filters' memory together always does"
  )
}

// # Short of room, with the target already lost
//
// A merge goes ahead, and shares the extra errors among the layers.

test "a filter that has reached its ceiling takes a merge without room for both" {
  var filter = of_members(usual_under(1_900_000), 0, 800_000)
  expect filter.status() == :ceiling_reached
  filter.merge(of_members(usual_under(1_900_000), 800_000, 1_440_000))
  expect count_seen(filter, 0, 1_440_000) == 1_440_000 and filter.status() == :ceiling_reached
}

test "a merge that's short of room goes ahead once too many merges have lost the target" {
  settings = Settings { ..usual, shards: 1 }
  var filter = of_members(settings)
  for shard in 0..12 {
    filter.merge(of_members(settings, shard * 30_000, (shard + 1) * 30_000))
  }

  expect filter.status() == :target_missed
  expect filter.layer_count() == 24 and filter.memory_bytes() == 1_158_144

  filter.set_ceiling(1_188_144)
  expect filter.status() == :target_missed

  filter.merge(of_members(settings, 360_000, 390_000))
  expect count_seen(filter, 0, 390_000) == 390_000 and filter.layer_count() == 24
  expect filter.status() == :ceiling_reached
  expect filter.estimated_error_rate().to_fixed(4) == "0.0308"
}

// Merges as a filter does once its target is lost, which may overfill a layer. With a hash that's
// said to be one bit wide, the first item loses it. The true width is put back afterward, so the
// status then shows what the merge did.
fn merge_with_target_lost(
  edit filter: Filter<Int>,
  other: Filter<Int>,
  sample: Int = identity_sample,
) {
  stated = filter.hasher()
  narrow = Hasher(stated.name, stated.hash, sample, width: 1)
  filter.set_hasher(narrow, sample)
  filter.merge(Filter.restore(narrow, other.save()))
  filter.set_hasher(stated, sample)
}

test "with the target lost, a merge keeps every item, and the ceiling is reported" {
  (ours, theirs) = each((400, 900), (900, 400), (900, 900))
  settings = Settings { ..roomy, max_bytes: 2600 }  // Three layers fit, but no twin of any.
  var filter = filled(settings, 0, ours)
  merge_with_target_lost(edit filter, filled(settings, ours, ours + theirs))
  expect count_seen(filter, 0, ours + theirs) == ours + theirs
  expect filter.memory_bytes() <= settings.max_bytes and filter.status() == :ceiling_reached
}

test "with the target lost, equal settings merge however far each filter has grown" (
  extra: u16,
  ours: u16,
  theirs: u16,
) {
  settings = Settings { ..roomy, max_bytes: 1000 + Int(extra) / 2 }
  (middle, end) = (Int(ours) / 4, Int(ours) / 4 + Int(theirs) / 4)
  var filter = filled(settings, 0, middle)
  merge_with_target_lost(edit filter, filled(settings, middle, end))
  expect count_seen(filter, 0, end) == end
}

test "with the target lost, cut layers merge, and their errors are within it if both fit" {
  var filter = of_members(usual_under(1_900_000), 0, 640_000)
  other = of_members(usual_under(1_900_000), 640_000, 1_280_000)
  (max_bytes, status) = each((1_900_000, "ceiling_reached"), (4_000_000, "target_holds"))
  filter.set_ceiling(max_bytes)
  merge_with_target_lost(edit filter, other, member_sample)
  expect count_seen(filter, 0, 1_280_000) == 1_280_000 and filter.status().name == status
}

test "with the target lost, twelve shards in the room for four reach the ceiling" {
  settings = Settings { ..usual, max_bytes: 170_000, shards: 12 }
  var filter = of_members(settings)
  for shard in 0..12 {
    other = of_members(settings, shard * 10_000, (shard + 1) * 10_000)
    merge_with_target_lost(edit filter, other, member_sample)
  }

  expect filter.status() == :ceiling_reached
}

test "with the target lost, a merge can overfill a layer and leave the errors within it" {
  // There's room for two layers, and no twin of either.
  var filter = of_members(usual_under(100_000), 0, 12_000)
  other = of_members(usual_under(100_000), 12_000, 14_000)
  merge_with_target_lost(edit filter, other, member_sample)
  expect filter.layer_count() == 2 and filter.status() == :target_holds

  // The first layer is now well past its share, which is a sixteenth of the target.
  expect filter.estimated_error_rate() > usual.error_target / 10.0

  add_rows(edit filter, 14_000, 40_000)
  expect filter.status() == :ceiling_reached
}

const strict = Settings { ..roomy, error_target: 1e-9, initial_capacity: 500 }

// This many items nearly fill the first layer.
const shard_size = 500

fn with_room_for(layer_count: Int) -> Filter<Int> {
  empty(Settings { ..strict, max_bytes: layer_count * empty(strict).memory_bytes() })
}

fn merge_shards_with_target_lost(edit filter: Filter<Int>, count: Int) {
  for shard in 0..count {
    merge_with_target_lost(
      edit filter,
      filled(strict, shard * shard_size, (shard + 1) * shard_size),
    )
  }
}

test "with the target lost, twelve shards in the room for four aren't piled into one layer" {
  var filter = with_room_for(4)
  merge_shards_with_target_lost(edit filter, 12)
  expect filter.status() == :ceiling_reached and measured_error_rate(filter) < 0.05
}

test "with the target lost, making room for a larger filter doesn't pile up the others" {
  var filter = with_room_for(14)
  merge_shards_with_target_lost(edit filter, 14)
  merge_with_target_lost(edit filter, filled(strict, 100_000, 100_000 + 6 * shard_size))
  expect filter.status() == :ceiling_reached and measured_error_rate(filter) < 0.05
}

// The error rate of so many layers, if each had the items of `load` shards. The estimates come from
// the bits, and vary between layers with the same load, so this allows twice as much.
fn allowed_errors(layer_count: Int, load: Int) -> F64 {
  var one_layer = with_room_for(1)
  merge_shards_with_target_lost(edit one_layer, load)
  2.0 * F64(layer_count) * one_layer.estimated_error_rate() + strict.error_target
}

test "with the target lost, shards at the ceiling cost no more errors than an even split would" {
  room = each(2..=7)
  count = each(room + 1..=4 * room)
  var filter = with_room_for(room)
  merge_shards_with_target_lost(edit filter, count)
  expect filter.estimated_error_rate() <= allowed_errors(room, count.ceil_div(room))
}

test "with the target lost, making room costs no more errors than rounds of pairs would" {
  room = each(7..=20)
  larger = filled(strict, 100_000, 100_000 + each(2, 6) * shard_size)
  var filter = with_room_for(room)
  merge_shards_with_target_lost(edit filter, room)
  merge_with_target_lost(edit filter, larger)

  // The larger filter's first layer is one more shard, and its others are kept as they are.
  small_layers = filter.layer_count() - (larger.layer_count() - 1)
  var load = 1
  while load * small_layers < room + 1 { load *= 2 }
  expect filter.estimated_error_rate() <= allowed_errors(small_layers, load)
}

// # Filters that can't be merged
//
// hashers.tests and widths.tests have more ways for two hashers to differ.

// It agrees with `identity` on the sample, so only comparing the functions tells them apart.
fn doubled(n: Int) -> u64 { u64.wrap(n) *% 2 }

test "a merge with another hash is refused, even under the same name" {
  other = each(
    Hasher("other", identity, sample: 0, width: 64),
    Hasher("identity", doubled, sample: 0, width: 64),
  )
  var filter = empty(roomy)
  expect filter.merge(Filter.new(other, roomy)) fails :different_hash
}

test "a merge with other settings, or with a filter that can't fit, is refused" {
  var filter = filled(cramped, 0, 50)
  settings = each(
    Settings { ..cramped, error_target: 0.02 },
    Settings { ..cramped, initial_capacity: 99 },
    Settings { ..cramped, shards: 3 },
  )

  expect filter.merge(empty(settings)) fails :different_settings
  expect filter.merge(filled(roomy, 0, 5000)) fails :ceiling_too_low
  expect filter.save() == filled(cramped, 0, 50).save()
}

test "when a merge has several things wrong, the first of them is named" {
  var filter = empty(cramped)
  settings = Settings { ..roomy, error_target: 0.02 }
  renamed = Hasher("other", identity, sample: 0, width: 64)
  expect filter.merge(Filter.new(renamed, settings)) fails :different_hash

  too_large = filled(settings, 0, 5000)
  expect too_large.memory_bytes() > cramped.max_bytes
  expect filter.merge(too_large) fails :different_settings
}
