// Turns a user's settings into the shape of each layer.
//
// Each layer has twice the memory of the one before, and 7/8 of its errors. The first gets 1/8 of
// the target, so the shares add up to less than the target however many layers there are.
//
// A layer that won't fit whole is cut to the memory that's left, and its share is cut in
// proportion. If the ceiling is then raised, the rest of that level comes before the next. So a
// level spends no more than its share, however many pieces it comes in.

import ./layer { Shape, full_weight, max_probe_weight, max_word_count, overhead_bytes }

const tightening = 0.875

// Even one word would have outgrown max_word_count after more doublings than this.
const max_level = 38

// A layer gets enough probes that each may pass at least this often when it's full. That leaves
// about half of its bits set, which takes the least memory.
const best_pass_rate = 1.0 / 16.0

// How many probes a word can take, on average, before it passes that often.
const probes_per_word = 10.0

// A layer with this many words for each probe has room for an item, even in the worst case.
const spare_words_per_probe = 4

// The mean weight that gives so many words that room. It's 9% under what best_pass_rate gives.
const least_weight_limit = max_probe_weight.ceil_div(spare_words_per_probe)

// Every layer slows every call, so none is cut to fit this many bytes, or a hundredth of the
// ceiling.
const ignored_bytes = 4096

const least_cut_words = (ignored_bytes - overhead_bytes) / 8

// Two items have the same 64-bit hash this often, so no filter can do better.
pub const collision_rate = F64(1).ldexp(-64)

// How many bits the user's hash has.
pub type HashWidth = Int where 1 <= it <= 64

pub data Settings {
  // The largest share of new items that may be mistaken for seen ones, such as 0.001.
  error_target: F64,
  // The memory ceiling. Memory is only taken as layers are opened.
  max_bytes: Int,
  // About how many items the first layer holds.
  initial_capacity: Int = 10_000,
  // How many filters, this one included, can be merged into one that still meets the target. A
  // filter that has grown since it was last merged may count again.
  shards: Int = 2,
}

pub table SettingsError | message: Str {
  bad_error_target      | "error_target must be below 1, and at least 2^-64"
  bad_initial_capacity  | "initial_capacity must be at least 1"
  bad_shards            | "shards must be at least 1"
  ceiling_too_low       | "the first layer doesn't fit: raise max_bytes, or lower initial_capacity"
  bad_hash_width        | "the hasher's width must be from 1 to 64 bits"
}

SettingsError is Shown {
  fn text(self) -> Text { @message }
}

internal fn Settings.is_valid(self) -> Bool {
  collision_rate <= @error_target < 1.0 and @initial_capacity >= 1 and @shards >= 1
}

// Checks the settings, and returns the shape of the layer that a filter starts with.
internal fn Settings.first_shape(self) -> Shape fails SettingsError {
  claim succeeds
    == (@is_valid() and @shape(0) is some(first) and first.memory_bytes() <= @max_bytes)
  claim if succeeds { result == @shape(0) and result.memory_bytes() <= @max_bytes }

  if not (collision_rate <= @error_target < 1.0) { fail :bad_error_target }
  if @initial_capacity < 1 { fail :bad_initial_capacity }
  if @shards < 1 { fail :bad_shards }

  first = @shape(0) else fail :ceiling_too_low
  if first.memory_bytes() > @max_bytes { fail :ceiling_too_low }
  first
}

// The shape of a level's whole layer, or none if that's too large to exist. The ceiling plays no
// part, so filters with different ceilings have whole layers of the same shapes.
//
// No proof can follow `pow`, so the probes and the limit are held to ranges that leave room for an
// item. Valid settings never reach their ends, which plan.tests checks against the bare formulas.
internal fn Settings.shape(self, level: Size) -> Shape? {
  claim never panics
  claim terminates
  claim (result is not none)
    == (@first_word_count() is some(first)
      and level <= max_level
      and first << level <= max_word_count)
  claim if result is some(shape) {
    shape.level == level
      and shape.has_room_for_an_item()
      and @first_word_count() is some(first)
      and shape.word_count == first << level
  }

  word_count = try @word_count(level)
  share = @error_share(level)
  probe_count = probes_for(share, most: u8(min(word_count / spare_words_per_probe, 255)))
  pass_rate = share.pow(1.0 / F64(probe_count))
  limit = (pass_rate * F64(full_weight)).to_int_clamped(least_weight_limit, full_weight)
  Shape { level, word_count, probe_count, mean_weight_limit: u32(limit) }
}

// How far a filter has grown, which is all that its next layer depends on.
pub data Growth {
  // The highest level that it has a layer of, and the words of all its layers at that level.
  level: Size,
  level_words: Int,
  memory_bytes: Int,
} where 0 <= level_words <= memory_bytes

internal fn Growth.with_layer(self, shape: Shape) -> Growth {
  require shape.memory_bytes() <= Int.max_value() - @memory_bytes

  earlier_words = if shape.level == @level { @level_words } else { 0 }
  Growth {
    level: shape.level,
    level_words: earlier_words + shape.word_count,
    memory_bytes: @memory_bytes + shape.memory_bytes(),
  }
}

// The layer to open once the others are full, or none if that's as far as the filter can grow.
internal fn Settings.next_shape(self, growth: Growth) -> Shape? {
  require growth.memory_bytes <= @max_bytes
  claim (result is not none) == @can_grow(growth.level, growth.level_words, growth.memory_bytes)
  claim if result is some(shape) {
    @allows(shape)
      and shape.has_room_for_an_item()
      and growth.memory_bytes + shape.memory_bytes() <= @max_bytes
  }

  // After a whole level comes a layer of twice its words, or one that takes all that's left.
  claim if result is some(shape)
      and @shape(growth.level) is some(whole)
      and growth.level_words >= whole.word_count {
    shape.word_count == min(2 * whole.word_count, (@max_bytes - growth.memory_bytes - 64) / 8)
  }

  // A sliver of a level would have too small a share to hold many items.
  whole_words = try @word_count(growth.level)
  rest = whole_words - growth.level_words
  (level, wanted_words) = if rest >= max(least_cut_words, whole_words / 64) {
    (growth.level, rest)
  } else {
    (growth.level + 1, 2 * whole_words)
  }

  spare_bytes = @max_bytes - growth.memory_bytes
  word_count = min(wanted_words, (spare_bytes - overhead_bytes) / 8)
  if word_count < wanted_words and spare_bytes <= @ignorable_bytes() { return none }
  cut(try @shape(level), word_count)
}

fn Settings.ignorable_bytes(self) -> Int { max(ignored_bytes, @max_bytes / 100) }

// Whether a filter with these settings could have opened such a layer, under some ceiling.
internal fn Settings.allows(self, shape: Shape) -> Bool {
  claim never panics
  claim terminates

  whole = @shape(shape.level) else return false
  can_cut(whole, shape.word_count) and cut(whole, shape.word_count) == shape
}

fn can_cut(whole: Shape, word_count: Int) -> Bool {
  word_count == whole.word_count or least_cut_words <= word_count < whole.word_count
}

// It keeps the whole layer's probes, so that it's as quick, and more memory always holds more
// items.
//
// The limit has to leave room for an item. That only raises it for the very smallest cuts at
// targets of about a half or more, which are then full after an item or two.
fn cut(whole: Shape, word_count: Int) -> Shape {
  require can_cut(whole, word_count), whole.has_room_for_an_item()
  claim result.level == whole.level and result.word_count == word_count
  claim result.has_room_for_an_item()

  if word_count == whole.word_count { return whole }
  fraction = F64(word_count) / F64(whole.word_count)
  limit = F64(whole.mean_weight_limit) * fraction.pow(1.0 / F64(whole.probe_count))
  least = (Int(whole.probe_count) * max_probe_weight).ceil_div(word_count)
  Shape { ..whole, word_count, mean_weight_limit: u32(limit.to_int_clamped(least, full_weight)) }
}

fn Settings.word_count(self, level: Size) -> Int? {
  claim if result is some(word_count) { spare_words_per_probe <= word_count <= max_word_count }

  first_words = try @first_word_count()
  if level > max_level or first_words > max_word_count >> level { return none }
  first_words << level
}

fn Settings.first_word_count(self) -> Int? {
  words_per_probe = F64(@initial_capacity) / probes_per_word + F64(spare_words_per_probe)
  probe_count = probes_for(@error_share(0), most: 255)
  (words_per_probe * F64(probe_count)).ceil().to_int(spare_words_per_probe, max_word_count)
}

fn Settings.error_share(self, level: Size) -> F64 {
  @error_target / F64(@shards) * (1.0 - tightening) * tightening.powi(level)
}

fn probes_for(error_share: F64, most: u8) -> u8 {
  require most >= 1
  claim 1 <= result <= most

  for count in 1..most {
    if best_pass_rate.powi(count) <= error_share { return count }
  }

  most
}

// Whether a filter that has grown this far has another layer to open. That's the rest of its top
// level, or else the next level, if it fits or more than the ceiling's last bit is left.
pub spec fn Settings.can_grow(self, level: Size, level_words: Int, memory_bytes: Int) -> Bool {
  whole = @shape(level) else return false

  // No layer is cut to under 4,096 bytes, which is 504 words beside its record's 64 bytes.
  rest = whole.word_count - level_words
  wanted = if rest >= 504 and rest >= whole.word_count / 64 { rest } else { 2 * whole.word_count }
  spare = @max_bytes - memory_bytes
  wanted <= 1 << 38 and (8 * wanted + 64 <= spare or (spare > 4096 and 100 * spare > @max_bytes))
}

// Whether they differ in nothing but their ceilings.
pub spec fn Settings.has_same_plan(self, other: Settings) -> Bool {
  @error_target == other.error_target
    and @initial_capacity == other.initial_capacity
    and @shards == other.shards
}
