// A Bloom filter that grows, for when nobody knows how many items will come.
//
// It records each item as a few bits, and opens a larger, stricter layer whenever the current one
// fills, so that its share of wrong answers stays under a target.

pub module

// These cover the whole package, but not the user's hash.
must not panic
must terminate

import splitmix
import ./src/forecast { Forecast }
import ./src/plan { HashWidth }
import ./src/saving
import ./src/stack { Stack }

// error_target and max_bytes, and optionally initial_capacity and shards.
pub type Settings = plan.Settings
pub type SettingsError = plan.SettingsError
pub type RestoreError = saving.RestoreError
pub type MergeError = stack.MergeError
pub type CeilingError = stack.CeilingError

// :definitely_new or :probably_seen.
pub type Answer = stack.Answer

// :target_holds, or else why it doesn't:
// - :ceiling_reached means that every layer is full and max_bytes is used up. Or else a layer was
//   overfilled, the errors are over the target, and a layer twice the largest wouldn't fit.
// - :target_missed means that the layers' error rates add up to more than the target anyway. More
//   filters were merged than `shards` allowed for, one of them was overfilled under a lower
//   ceiling, or the hash is too narrow for so many items at this target.
pub type Status = stack.Status

// The user's hash. Items with the same hash can't be told apart, so a wider one makes fewer errors.
//
// With any other hash, a filter's bits would have added items reported as new. The name and the
// sample's hash are saved with the filter to catch that, and both have to match in a restore or a
// merge.
pub type Hasher<Item> {
  pub readonly name: Text,
  pub readonly hash: fn(Item) -> u64,
  pub readonly sample_hash: u64,
  pub readonly width: Int,
}

// The sample is any item that you'll always give. Only its hash is kept, so it may be a borrow.
//
// The hash has to spread items as if at random, as xxh64 does. A checksum such as a CRC doesn't,
// and neither the estimate nor the status would show the items that it loses.
//
// The width is how many bits the hash has, such as 64 for xxh64, or 32 for its low half. It's taken
// on trust, and a filter refuses one that isn't from 1 to 64.
pub fn Hasher.new(name: Str, take hash: fn(Item) -> u64, sample: Item, width: Int) -> Hasher<Item> {
  Hasher { name, hash, sample_hash: hash(sample), width }
}

pub type HasherError = bad_hash_width | different_hash

HasherError is Shown {
  fn text(self) -> Text {
    match self {
      :bad_hash_width => SettingsError.bad_hash_width.text()
      :different_hash =>
        "the hasher has another function than the filter's, or another sample than this"
    }
  }
}

pub type Filter<Item> { hash: fn(Item) -> u64, sample_hash: u64, width: HashWidth, stack: Stack }

pub fn Filter.new(hasher: Hasher<Item>, settings: Settings) -> Filter<Item> fails SettingsError {
  width = HashWidth.of(hasher.width) else fail :bad_hash_width
  Filter.of(hasher, width, Stack(hasher.name, settings))
}

// Says whether an item has been added, without adding it.
pub fn Filter.check(self, item: Item) -> Answer { @stack.check(@key_of(item)) }

// Records an item, and returns what `check` would have said just before. It never refuses one.
pub fn Filter.add(edit self, item: Item) -> Answer { @stack.add(@key_of(item)) }

// Adds all of the other filter's items. It needs the same hasher and settings, apart from
// max_bytes. This filter keeps its own ceiling, and is unchanged if the call fails.
//
// While this filter's target holds, a merge that would overfill a layer for lack of room fails with
// :ceiling_too_low. A ceiling of both filters' memory together always does.
pub fn Filter.merge(edit self, other: Filter<Item>) fails MergeError {
  if other.hash != @hash or other.sample_hash != @sample_hash or other.width != @width {
    fail :different_hash
  }

  @stack.merge(other.stack, @width)
}

// Changes max_bytes to any figure from `memory_bytes()` upward. The filter is unchanged if the call
// fails.
pub fn Filter.set_ceiling(edit self, max_bytes: Int) fails CeilingError {
  @stack.set_ceiling(max_bytes)
}

// Takes this hasher's name, sample and width, for everything from now on. The filter is unchanged
// if the call fails.
//
// The function has to be the one that set the bits, or added items would be reported as new. Two
// can be == and still hash differently, so the filter also tries its own on the hasher's sample.
// That has to be given again here, since a hasher doesn't keep it.
pub fn Filter.set_hasher(edit self, hasher: Hasher<Item>, sample: Item) fails HasherError {
  width = HashWidth.of(hasher.width) else fail :bad_hash_width
  if hasher.hash != @hash or hasher.sample_hash != @hash(sample) { fail :different_hash }

  @stack.set_hash_name(hasher.name)
  @sample_hash = hasher.sample_hash
  @width = width
}

// Says whether the error target still holds. The filter goes on working either way.
pub fn Filter.status(self) -> Status {
  // Whatever the filter has been through, its user isn't told to stop while it can go on.
  claim if @has_room() and @is_within_target() {
    result == :target_holds
  } else {
    (result == :ceiling_reached) == @stack.should_blame_ceiling(@is_within_target())
  }

  claim if result != :ceiling_reached { (result == :target_holds) == @is_within_target() }

  @stack.status(@width)
}

// How many more items can be reported as new with the status still :target_holds afterward. It's 0
// under any other status, and is for added items and not merged ones.
//
// It errs low, by at most 2% plus 1,000 items if the ceiling is what ends it. It can be lower still
// if the errors would by then be over 10%, or within a twentieth of the target.
pub fn Filter.room(self) -> Int { Forecast(@stack, @width).room_under(@settings().max_bytes) }

// The ceiling that `set_ceiling` needs for `room` to be at least so many items, which may be lower
// than the present one. It's none if no ceiling would give that room.
pub fn Filter.ceiling_for(self, items: Int) -> Int? { Forecast(@stack, @width).ceiling_for(items) }

// The chance, from 0 to 1, that a new item would now be mistaken for a seen one.
pub fn Filter.estimated_error_rate(self) -> F64 { @stack.error_rate(@width).estimate }

// The memory that the layers take, which is never more than max_bytes.
pub fn Filter.memory_bytes(self) -> Int {
  claim result == @stack.size_in_bytes() and result <= @settings().max_bytes

  @stack.memory_bytes()
}

pub fn Filter.layer_count(self) -> Int { @stack.layers.size }

pub fn Filter.settings(self) -> Settings { @stack.settings }

pub fn Filter.hasher(self) -> Hasher<Item> {
  Hasher { name: @stack.hash_name, hash: @hash, sample_hash: @sample_hash, width: @width }
}

// Returns the filter and its settings as bytes, which are the same on every platform.
pub fn Filter.save(self) -> List<u8> { saving.save(@stack, @sample_hash) }

// Reads what `save` returned. The filter carries on as if it had never stopped. The width isn't
// saved, so one that was stated wrongly can be put right here.
pub fn Filter.restore(hasher: Hasher<Item>, saved: [u8]) -> Filter<Item> fails RestoreError {
  width = HashWidth.of(hasher.width) else fail :bad_hash_width
  Filter.of(hasher, width, saving.restore(saved, hasher.name, hasher.sample_hash))
}

fn Filter.of(hasher: Hasher<Item>, width: HashWidth, take stack: Stack) -> Filter<Item> {
  Filter { hash: hasher.hash, sample_hash: hasher.sample_hash, width, stack }
}

// Mixing lets a hash with patterns in it, such as a row number, work as well as any other.
fn Filter.key_of(self, item: Item) -> u64 { splitmix.mix(@hash(item)) }

// Whether some layer can take another item without being overfilled.
pub spec fn Filter.has_room(self) -> Bool { @stack.has_layer_with_room() }

// Whether the estimate, and the sum of the layers' rates, both meet the target.
pub spec fn Filter.is_within_target(self) -> Bool {
  target = @settings().error_target
  @estimated_error_rate() <= target and @stack.error_rate(@width).at_most() <= target
}

// Whether every layer is full, and there's no other to open under this ceiling.
pub spec fn Filter.is_full_for_good(self) -> Bool { @stack.is_full_for_good() }

// Whether it has a layer that was cut to fit the ceiling, and would have been over 1 TiB whole.
pub spec fn Filter.has_cut_last_level(self) -> Bool { @stack.has_cut_last_level() }
