// The package's promises, in terms of the calls that its users make. This file is only here for its
// proofs, which hold whatever hash the filter was given.
import ./growing_filter { Filter, Hasher, Settings }

// So what the other promises say of `sample_hash` is about the user's own hash and sample.
pub fn a_hasher_is_as_asked(
  name: Str,
  take hash: fn(Int) -> u64,
  sample: Int,
  width: Int,
) -> Hasher<Int> {
  claim result.name == name and identical(result.hash, hash) and result.sample_hash == hash(sample)
  claim result.width == width

  Hasher(name, hash, sample, width)
}

pub fn a_new_filter_is_empty(hasher: Hasher<Int>, settings: Settings, item: Int) -> Filter<Int> {
  claim if succeeds {
    result.check(item) == :definitely_new and result.status() != :ceiling_reached
  }

  Filter.new(hasher, settings)
}

// The ceiling and the target that the other promises speak of are the ones that the user gave.
pub fn a_new_filter_is_as_asked(hasher: Hasher<Int>, settings: Settings) -> Filter<Int> {
  claim if succeeds {
    identical(result.settings(), settings) and identical(result.hasher(), hasher)
  }

  claim if not (1 <= hasher.width <= 64) { fails }

  Filter.new(hasher, settings)
}

pub fn adding_and_merging_keep_the_settings_and_hasher(
  edit filter: Filter<Int>,
  item: Int,
  other: Filter<Int>,
) {
  claim identical(filter.settings(), (old filter).settings())
  claim identical(filter.hasher(), (old filter).hasher())

  _ = filter.add(item)
  filter.merge(other)
}

pub fn moving_the_ceiling_changes_nothing_else(
  edit filter: Filter<Int>,
  max_bytes: Int,
  item: Int,
) {
  spec before = old filter
  claim succeeds == (max_bytes >= before.memory_bytes())
  claim if succeeds {
    identical(filter.settings(), Settings { ..before.settings(), max_bytes })
  } else {
    identical(filter, before)
  }

  claim filter.check(item) == before.check(item) and identical(filter.hasher(), before.hasher())
  claim filter.memory_bytes() == before.memory_bytes() <= filter.settings().max_bytes

  filter.set_ceiling(max_bytes)
}

pub fn the_ceiling_that_is_needed_can_be_set(edit filter: Filter<Int>, items: Int) {
  claim succeeds
  claim if items <= 0 { filter.settings().max_bytes == filter.memory_bytes() }

  if filter.ceiling_for(items) is some(max_bytes) { filter.set_ceiling(max_bytes) }
}

pub fn a_new_hasher_changes_nothing_else(
  edit filter: Filter<Int>,
  hasher: Hasher<Int>,
  sample: Int,
  item: Int,
) {
  spec before = old filter
  spec ours = before.hasher()
  claim succeeds
    == (1 <= hasher.width <= 64
      and hasher.hash == ours.hash
      and hasher.sample_hash == ours.hash(sample))
  claim if succeeds { hasher == filter.hasher() }
  claim if fails or hasher == ours { identical(filter, before) }

  claim filter.check(item) == before.check(item) and identical(filter.settings(), before.settings())
  claim filter.memory_bytes() == before.memory_bytes()
    and filter.layer_count() == before.layer_count()

  filter.set_hasher(hasher, sample)
}

// Adding, merging and moving the ceiling keep the hasher, so this goes for later saves too.
pub fn a_new_hasher_restores_what_is_saved(
  edit filter: Filter<Int>,
  hasher: Hasher<Int>,
  sample: Int,
) -> Filter<Int>? {
  claim succeeds
  claim if succeeds
      and result is some(restored)
      and identical(hasher.hash, (old filter).hasher().hash) {
    identical(restored, filter)
  }

  filter.set_hasher(hasher, sample) catch _ { return none }
  Filter.restore(hasher, filter.save())
}

pub fn added_item_stays_seen(edit filter: Filter<Int>, item: Int, later: [Int]) {
  claim filter.check(item) == :probably_seen

  _ = filter.add(item)
  for other in later { _ = filter.add(other) }
}

pub fn adding_a_seen_item_changes_nothing(edit filter: Filter<Int>, item: Int) {
  claim identical(filter, old filter)

  if filter.check(item) == :probably_seen { _ = filter.add(item) }
}

pub fn add_answers_as_check_does(edit filter: Filter<Int>, item: Int) -> Bool {
  claim result

  before = filter.check(item)
  filter.add(item) == before
}

// A filter that gave up early, or never grew, would drop rows that the user had the memory to keep.
// This is about every filter, whatever it has been through.
//
// That includes a restored one that's nothing but 63/64 of its last level, which is one of over
// 1 TiB. It skips the rest and has no next level, so with such a cut the claim would be false above
// 63/64 of 1 TiB. That's 63 << 34 bytes, or 1,008 GiB.
pub fn the_ceiling_is_never_reached_early(filter: Filter<Int>) -> Bool {
  spec most_bytes = if filter.has_cut_last_level() { 63 << 34 } else { 1 << 40 }
  claim if result {
    3 * filter.memory_bytes() > filter.settings().max_bytes or filter.memory_bytes() > most_bytes
  }

  spec unused = filter.settings().max_bytes - filter.memory_bytes()
  claim if result and filter.is_within_target() and filter.memory_bytes() <= most_bytes {
    unused <= 4096 or 100 * unused <= filter.settings().max_bytes
  }

  filter.status() == :ceiling_reached
}

// A user who has been told that the target is lost isn't told otherwise by adding more.
//
// The claim leaves one way out, which is for the errors to fall as an item is added. Ruling that
// out takes `ln` and `sqrt`, which no proof here follows, so src/stack.tests checks it.
pub fn the_ceiling_stays_reached(edit filter: Filter<Int>, item: Int) {
  claim if (old filter).status() == :ceiling_reached and filter.status() != :ceiling_reached {
    not (old filter).is_within_target() and filter.is_within_target()
  }

  claim if (old filter).is_full_for_good() { filter.status() == :ceiling_reached }

  _ = filter.add(item)
}

pub fn restoring_gives_what_was_saved(filter: Filter<Int>) -> Filter<Int> {
  claim succeeds and identical(result, filter)

  Filter.restore(filter.hasher(), filter.save())
}

pub fn restoring_with_another_hash_is_refused(filter: Filter<Int>, hasher: Hasher<Int>) {
  spec ours = filter.hasher()
  claim succeeds
    == (hasher.name == ours.name
      and hasher.sample_hash == ours.sample_hash
      and 1 <= hasher.width <= 64)

  _ = Filter.restore(hasher, filter.save())
}

// This holds for any bytes, so a filter from before samples were saved gets this hasher's.
pub fn a_restored_filter_has_the_given_hasher(hasher: Hasher<Int>, saved: [u8]) -> Filter<Int> {
  claim if succeeds { identical(result.hasher(), hasher) }
  claim if not (1 <= hasher.width <= 64) { fails }

  Filter.restore(hasher, saved)
}

pub fn a_refused_merge_changes_nothing(edit filter: Filter<Int>, other: Filter<Int>) {
  claim if fails { identical(filter, old filter) }

  filter.merge(other)
}

pub fn merging_loses_nothing(edit filter: Filter<Int>, other: Filter<Int>, item: Int) {
  proved require identical(filter.hasher(), other.hasher())
  claim if (old filter).check(item) == :probably_seen { filter.check(item) == :probably_seen }
  claim if succeeds and other.check(item) == :probably_seen { filter.check(item) == :probably_seen }

  filter.merge(other)
}

// Filters with other hashers or settings are refused, and the rest merge whenever both fit.
pub fn merging_with_room_to_spare(edit filter: Filter<Int>, other: Filter<Int>) {
  spec settings = (old filter).settings()
  spec ours = (old filter).hasher()
  spec theirs = other.hasher()
  spec is_alike = theirs.hash == ours.hash
    and theirs.name == ours.name
    and theirs.sample_hash == ours.sample_hash
    and theirs.width == ours.width
    and other.settings().has_same_plan(settings)
  spec both = (old filter).memory_bytes() + other.memory_bytes()
  claim if not is_alike { fails } else if both <= settings.max_bytes { succeeds }

  // The limits are those of the_ceiling_is_never_reached_early: 1,008 GiB, or else 1 TiB.
  spec is_cut = (old filter).has_cut_last_level() or other.has_cut_last_level()
  spec most_bytes = if is_cut { 63 << 34 } else { 1 << 40 }
  claim if 3 * both <= settings.max_bytes and both <= most_bytes {
    filter.status() != :ceiling_reached
  }

  filter.merge(other)
}
