// Turns a user's settings into the shape of each layer.
//
// Each layer has twice the memory of the one before, and 7/8 of its errors. The first gets 1/8 of
// the target, so the shares add up to less than the target however many layers there are.

import ./layer { Shape, full_weight, max_probe_weight, max_word_count }

const tightening = 0.875

// Even one word would have outgrown max_word_count after more doublings than this.
const max_level = 38

// A layer gets enough probes that each may pass at least this often when it's full. That leaves
// about half of its bits set, which takes the least memory.
const best_pass_rate = 1.0 / 16.0

// How many probes a word can take, on average, before it passes that often.
const probes_per_word = 10.0

// A layer with this many words for each probe has room for an item, even in the worst case.
const spare_words_per_probe = 4

// The mean weight that gives so many words that room. It's 9% under what best_pass_rate gives.
const least_weight_limit = max_probe_weight.ceil_div(spare_words_per_probe)

// Two items have the same 64-bit hash this often, so no filter can do better.
pub const collision_rate = F64(1).ldexp(-64)

// How many bits the user's hash has.
pub type HashWidth = Int where 1 <= it <= 64

pub data Settings {
  // The largest share of new items that may be mistaken for seen ones, such as 0.001.
  error_target: F64,
  // The memory ceiling. Memory is only taken as layers are opened.
  max_bytes: Int,
  // About how many items the first layer holds.
  initial_capacity: Int = 10_000,
  // How many filters, this one included, can be merged into one that still meets the target. A
  // filter that has grown since it was last merged may count again.
  shards: Int = 2,
}

pub table SettingsError | message: Str {
  bad_error_target      | "error_target must be below 1, and at least 2^-64"
  bad_initial_capacity  | "initial_capacity must be at least 1"
  bad_shards            | "shards must be at least 1"
  ceiling_too_low       | "the first layer doesn't fit: raise max_bytes, or lower initial_capacity"
  bad_hash_width        | "the hasher's width must be from 1 to 64 bits"
}

SettingsError is Shown {
  fn text(self) -> Text { @message }
}

internal fn Settings.is_valid(self) -> Bool {
  collision_rate <= @error_target < 1.0 and @initial_capacity >= 1 and @shards >= 1
}

// Checks the settings, and returns the shape of the layer that a filter starts with.
internal fn Settings.first_shape(self) -> Shape fails SettingsError {
  claim succeeds
    == (@is_valid() and @shape(0) is some(first) and first.memory_bytes() <= @max_bytes)
  claim if succeeds { result == @shape(0) and result.memory_bytes() <= @max_bytes }

  if not (collision_rate <= @error_target < 1.0) { fail :bad_error_target }
  if @initial_capacity < 1 { fail :bad_initial_capacity }
  if @shards < 1 { fail :bad_shards }

  first = @shape(0) else fail :ceiling_too_low
  if first.memory_bytes() > @max_bytes { fail :ceiling_too_low }
  first
}

// Returns none for a layer that's too large to exist. The ceiling plays no part, so filters with
// different ceilings have layers of the same shapes.
//
// No proof can follow `pow`, so the probes and the limit are held to ranges that leave room for an
// item. Valid settings never reach their ends, which plan.tests checks against the bare formulas.
internal fn Settings.shape(self, level: Size) -> Shape? {
  claim never panics
  claim terminates
  claim (result is not none)
    == (@first_word_count() is some(first)
      and level <= max_level
      and first << level <= max_word_count)
  claim if result is some(shape) {
    shape.level == level
      and shape.has_room_for_an_item()
      and @first_word_count() is some(first)
      and shape.word_count == first << level
  }

  first_words = try @first_word_count()
  if level > max_level or first_words > max_word_count >> level { return none }
  word_count = first_words << level

  share = @error_share(level)
  probe_count = probes_for(share, most: u8(min(word_count / spare_words_per_probe, 255)))
  pass_rate = share.pow(1.0 / F64(probe_count))
  limit = (pass_rate * F64(full_weight)).to_int_clamped(least_weight_limit, full_weight)
  Shape { level, word_count, probe_count, mean_weight_limit: u32(limit) }
}

fn Settings.first_word_count(self) -> Int? {
  words_per_probe = F64(@initial_capacity) / probes_per_word + F64(spare_words_per_probe)
  probe_count = probes_for(@error_share(0), most: 255)
  (words_per_probe * F64(probe_count)).ceil().to_int(spare_words_per_probe, max_word_count)
}

fn Settings.error_share(self, level: Size) -> F64 {
  @error_target / F64(@shards) * (1.0 - tightening) * tightening.powi(level)
}

fn probes_for(error_share: F64, most: u8) -> u8 {
  require most >= 1
  claim 1 <= result <= most

  for count in 1..most {
    if best_pass_rate.powi(count) <= error_share { return count }
  }

  most
}

// Whether they differ in nothing but their ceilings.
pub spec fn Settings.has_same_plan(self, other: Settings) -> Bool {
  @error_target == other.error_target
    and @initial_capacity == other.initial_capacity
    and @shards == other.shards
}
