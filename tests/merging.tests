import growing_filter { Filter, Hasher, Settings }
import ./fixtures { count_seen, fill_up, identity }
import ./helpers {
  cramped, empty, filled, measured_error_rate, of_members, roomy, squeeze_in, usual, usual_under,
}

test "as many filters as there are shards meet the target once merged, and as they grow on" {
  shards = each(2, 5)
  settings = Settings { ..roomy, shards }
  var filter = empty(settings)
  for shard in 0..shards {
    filter.merge(filled(settings, shard * 6000, (shard + 1) * 6000))
  }

  expect count_seen(filter, 0, shards * 6000) == shards * 6000
  expect filter.status() == :target_holds

  for n in 100_000..130_000 { _ = filter.add(n) }
  expect filter.status() == :target_holds and measured_error_rate(filter) <= roomy.error_target
}

test "merging too many filters is reported" {
  var filter = empty(roomy)
  for shard in 0..8 {
    filter.merge(filled(roomy, shard * 3000, (shard + 1) * 3000))
  }

  expect filter.status() == :target_missed and measured_error_rate(filter) > roomy.error_target
  expect count_seen(filter, 0, 24_000) == 24_000
}

test "merging one growing filter again and again can lose the target, and that's reported" {
  settings = Settings { ..roomy, initial_capacity: 1000 }
  var filter = empty(settings), worker = empty(settings)
  for round in 0..60 {
    for n in 0..1000 { _ = filter.add(round * 1000 + n) }
    for n in 0..10 { _ = worker.add(100_000 + round * 10 + n) }
    filter.merge(worker)
  }

  expect count_seen(filter, 0, 60_000) == 60_000 and count_seen(filter, 100_000, 100_600) == 600
  expect filter.status() == :target_missed and measured_error_rate(filter) > roomy.error_target
}

test "small filters merge into one layer" {
  var filter = empty(roomy)
  for shard in 0..20 { filter.merge(filled(roomy, shard * 5, (shard + 1) * 5)) }
  expect filter.save() == filled(roomy, 0, 100).save()
}

test "a stream of small filters fills each layer before it takes another" {
  settings = Settings { ..roomy, initial_capacity: 3000 }
  var filter = empty(settings)
  for start in 0..15_000 by 5 { filter.merge(filled(settings, start, start + 5)) }
  expect filter.layer_count() <= 15_000 / settings.initial_capacity
}

test "merging the same filter again, or an earlier copy, changes nothing" {
  settings = each(roomy, cramped)
  other = filled(settings, 5000, 8000)
  var filter = filled(settings, 0, 2000)
  filter.merge(other)
  before = filter.save()
  filter.merge(other)
  filter.merge(filled(settings, 0, 1000))
  expect filter.save() == before
}

test "the room that a merge brings is used before another layer is opened" {
  var filter = filled(roomy, 0, 90)
  filter.merge(filled(roomy, 100, 190))
  for n in 200..280 { _ = filter.add(n) }
  expect filter.layer_count() == 2
}

test "a merge at the ceiling keeps every item, and reports that the target is lost" {
  (ours, theirs) = each((400, 900), (900, 400), (900, 900))
  settings = Settings { ..roomy, max_bytes: 2600 }  // Three layers fit, but no twin of any.
  var filter = filled(settings, 0, ours)
  squeeze_in(edit filter, filled(settings, ours, ours + theirs))
  expect count_seen(filter, 0, ours + theirs) == ours + theirs
  expect filter.memory_bytes() <= settings.max_bytes and filter.status() == :ceiling_reached
}

test "merging into an empty filter raises the ceiling" {
  var small = empty(cramped)
  count = fill_up(edit small, 0)

  var large = empty(roomy)
  large.merge(small)
  expect large.status() == :target_holds and large.save() == filled(roomy, 0, count).save()
}

test "raising the ceiling restores the target, even if a few more items came in first" {
  var small = empty(cramped)
  count = fill_up(edit small, 0, batch_size: 50)

  var large = empty(roomy)
  large.merge(small)
  expect large.status() == :target_holds

  for n in count..30_000 { _ = large.add(n) }
  expect large.status() == :target_holds and measured_error_rate(large) <= roomy.error_target
}

test "raising the ceiling doesn't hide errors that are already over the target" {
  var large = empty(roomy)
  large.merge(filled(cramped, 0, 2500))
  expect large.status() == :target_missed and measured_error_rate(large) > roomy.error_target
}

// It agrees with `identity` on the sample, so only comparing the functions tells them apart.
fn doubled(n: Int) -> u64 { u64.wrap(n) *% 2 }

test "another hash is refused, even under the same name" {
  other = each(
    Hasher("other", identity, sample: 0, width: 64),
    Hasher("identity", doubled, sample: 0, width: 64),
  )
  var filter = empty(roomy)
  expect filter.merge(Filter.new(other, roomy)) fails :different_hash
}

test "other settings, and a filter that can't fit, are refused" {
  var filter = filled(cramped, 0, 50)
  settings = each(
    Settings { ..cramped, error_target: 0.02 },
    Settings { ..cramped, initial_capacity: 99 },
    Settings { ..cramped, shards: 3 },
  )

  expect filter.merge(empty(settings)) fails :different_settings
  expect filter.merge(filled(roomy, 0, 5000)) fails :ceiling_too_low
  expect filter.save() == filled(cramped, 0, 50).save()
}

// The estimate takes the layers' errors to be independent. Going by that alone, this filter was
// said to meet its target of 90% while it mistook more new items than that for seen ones.
test "the target holds for as long as it's said to, even after too many merges" {
  settings = Settings { ..roomy, error_target: 0.9, initial_capacity: 1000, shards: 1 }
  var filter = empty(settings), next = 200_000_000
  loop {
    var merged = copy filter
    merged.merge(filled(settings, next, next + 5200))
    next += 5200
    if merged.status() != :target_holds { break }
    filter = merged
  }

  loop {
    var grown = copy filter
    for n in next..next + 1300 { _ = grown.add(n) }
    next += 1300
    if grown.status() != :target_holds { break }
    filter = grown
  }

  expect measured_error_rate(filter) <= settings.error_target
}

test "a merge that's short of room goes ahead once too many merges have lost the target" {
  settings = Settings { ..usual, shards: 1 }
  var filter = of_members(settings)
  for shard in 0..12 {
    filter.merge(of_members(settings, shard * 30_000, (shard + 1) * 30_000))
  }

  expect filter.status() == :target_missed
  expect filter.layer_count() == 24 and filter.memory_bytes() == 1_158_144

  filter.set_ceiling(1_188_144)
  expect filter.status() == :target_missed

  filter.merge(of_members(settings, 360_000, 390_000))
  expect count_seen(filter, 0, 390_000) == 390_000 and filter.layer_count() == 24
  expect filter.status() == :ceiling_reached
  expect filter.estimated_error_rate().to_fixed(4) == "0.0308"
}

test "a merge that brings nothing new needs no spare memory, and changes nothing" {
  settings = usual_under(1_900_000)
  var filter = of_members(settings, 0, 640_000)
  expect filter.memory_bytes() == settings.max_bytes

  before = filter.save()
  same = Filter.restore(filter.hasher(), before)
  for other in [of_members(settings), same, of_members(settings, 0, 100_000)] {
    filter.merge(other)
    expect filter.save() == before
  }
}

test "with no spare memory, a full first layer can be merged with one row but not with 3,000" {
  settings = usual_under(482_176)
  var filter = of_members(settings, 0, 100_000)
  expect filter.merge(of_members(settings, 100_000, 103_000)) fails :ceiling_too_low

  filter.merge(of_members(settings, 100_000, 100_001))
  expect filter.layer_count() == 4 and filter.status() == :target_holds
}

test "when a merge has several things wrong, the first of them is named" {
  var filter = empty(cramped)
  settings = Settings { ..roomy, error_target: 0.02 }
  renamed = Hasher("other", identity, sample: 0, width: 64)
  expect filter.merge(Filter.new(renamed, settings)) fails :different_hash

  too_large = filled(settings, 0, 5000)
  expect too_large.memory_bytes() > cramped.max_bytes
  expect filter.merge(too_large) fails :different_settings
}
