// A filter's layers, and when it opens another. It sees only keys, and so isn't generic.

part merging

import bytes { Bytes }
import ./draft { Draft }
import ./errors { ErrorRate }
import ./layer { Bits, Layer, Shape, bytes_of, max_word_count, overhead_bytes, shapes_of }
import ./plan { Growth, HashWidth, Settings, SettingsError }
import ./twins { Twin, are_distinct, best_twin, is_harmless_weight, twins_to_combine }

pub type Answer = definitely_new | probably_seen

pub type Status = target_holds | ceiling_reached | target_missed

pub table CeilingError | message: Str {
  below_memory_in_use  | "the ceiling can't be lower than the memory that the filter already takes"
}

CeilingError is Shown {
  fn text(self) -> Text { @message }
}

pub type Stack {
  pub readonly hash_name: Text,
  pub readonly settings: Settings,
  pub readonly layers: List<Layer>,
} where layers.size >= 1
  claim @layers.sum(layer => layer.shape.memory_bytes()) <= @settings.max_bytes
  claim @settings.is_valid()
  claim every layer in @layers { @settings.allows(layer.shape) }

// Reading one tests its claims.
pub Stack is Bytes { is_saved = true }

pub fn Stack.new(hash_name: Str, settings: Settings) -> Stack fails SettingsError {
  claim succeeds == (settings.first_shape() succeeds)
  claim if succeeds {
    identical(result.settings, settings)
      and result.keeps_to_shares()
      and result.has_layer_with_room()
  }

  claim if succeeds {
    result.layers.size == 1 and every key: u64 { not result.records(key) }
  }

  Stack { hash_name, settings, layers: [Layer(settings.first_shape())] }
}

pub fn Stack.set_ceiling(edit self, max_bytes: Int) fails CeilingError {
  if max_bytes < @memory_bytes() { fail :below_memory_in_use }
  @settings.max_bytes = max_bytes
}

pub fn Stack.set_hash_name(edit self, hash_name: Str) { @hash_name = hash_name }

pub fn Stack.check(self, key: u64) -> Answer {
  claim (result == :probably_seen) == @records(key)

  // The later layers hold most of the items.
  for layer in reverse @layers {
    if layer.has(key) { return :probably_seen }
  }

  :definitely_new
}

pub fn Stack.add(edit self, key: u64) -> Answer {
  claim (result == :probably_seen) == (old self).records(key)
  claim if result == :probably_seen { identical(self, old self) }
  claim @records(key) and @remembers(old self)
  claim identical(@settings, old @settings)

  // Only the ceiling can push a layer past its share of the error target.
  claim if (old self).keeps_to_shares() and not (old self).is_at_ceiling() { @keeps_to_shares() }

  // Adding never undoes that.
  claim if (old self).is_at_ceiling() { @is_at_ceiling() }
  claim if not (old self).keeps_to_shares() { not @keeps_to_shares() }
  claim if not (old self).can_double() { not @can_double() }

  // However it decides to grow, it overfills no layer while more than the last bit is left.
  claim if (old self).keeps_to_shares() and not @keeps_to_shares() { (old self).has_used_ceiling() }

  // It grows exactly when a new item finds every layer full, and there's another to open.
  spec grows =
    result == :definitely_new and not (old self).has_layer_with_room() and (old self).can_grow()
  claim @layers.size == old @layers.size + Int(grows)
  claim if grows {
    (old self).doubles_or_fills(@layers[@layers.size - 1].shape)
  } else {
    @size_in_bytes() == (old self).size_in_bytes()
  }

  if @check(key) == :probably_seen { return :probably_seen }

  index = @make_room()
  spec shapes = shapes_of(@layers)
  @layers[index].add(key)
  prove shapes_of(@layers) == shapes
  :definitely_new
}

// Returns the layer that a new item should go in, and opens it if need be.
fn Stack.make_room(edit self) -> Size {
  claim result < @layers.size
  claim @layers[result].has_room() == not (old self).is_at_ceiling()
  claim if (old self).is_at_ceiling() { (old self).has_used_ceiling() }
  claim if not (old self).has_layer_with_room() and (old self).can_grow() {
    result == old @layers.size
      and @layers.size == result + 1
      and identical(@layers[..result], old @layers)
      and (old self).doubles_or_fills(@layers[result].shape)
      and @layers[result].keeps_to_share()
  } else {
    identical(self, old self)
  }

  if @layer_with_room() is some(index) { return index }

  shape = @next_shape() else return @overflow_layer()
  push_exactly(edit @layers, Layer(shape))
  @layers.size - 1
}

// The ceiling only counts the records that are in use, so the list mustn't keep room for more.
fn push_exactly(edit layers: List<Layer>, take layer: Layer) {
  layers.reserve_exact(1)
  layers.push(layer)
}

// That's the last layer, unless a merge has brought others that aren't full.
fn Stack.layer_with_room(self) -> Int? { @layers.find_last_where(layer => not layer.is_full()) }

// Returns none if the ceiling is used up.
fn Stack.next_shape(self) -> Shape? {
  claim (result is not none) == @can_grow()
  claim if result is none { @has_used_ceiling() }
  claim if @has_whole_layers() and @can_double() { result is not none }
  claim if result is some(shape) {
    @settings.allows(shape)
      and shape.has_room_for_an_item()
      and @size_in_bytes() + shape.memory_bytes() <= @settings.max_bytes
      and @doubles_or_fills(shape)
  }

  @settings.next_shape(@growth())
}

pub fn Stack.growth(self) -> Growth {
  claim result.level == top_level(shapes_of(@layers))
  claim result.level_words == words_at(shapes_of(@layers), result.level)
  claim result.memory_bytes == @size_in_bytes()
    and result.memory_bytes == bytes_of(shapes_of(@layers))
  claim 8 * result.level_words + 64 <= result.memory_bytes
  claim every layer in @layers { layer.shape.level <= result.level }
  claim any layer in @layers {
    layer.shape.level == result.level and layer.shape.word_count <= result.level_words
  }

  top = @layers.max_by(layer => layer.shape.level) else never
  level = top.shape.level
  level_words =
    @layers.sum(layer => i128(if layer.shape.level == level { layer.shape.word_count } else { 0 }))
  Growth { level, level_words: Int(level_words), memory_bytes: @memory_bytes() }
}

// Extra items do the least harm in the largest layer. After a merge, there may be several to share
// them.
fn Stack.overflow_layer(self) -> Size {
  claim result < @layers.size
  claim every layer in @layers { layer.shape.word_count <= @layers[result].shape.word_count }

  @layers.find_max_by(layer => (layer.shape.word_count, -layer.weight)) else never
}

fn Stack.has_room_to_double(self) -> Bool {
  claim result == @can_double()

  word_count = 2 * @layers[@overflow_layer()].shape.word_count
  word_count <= max_word_count and 8 * word_count + overhead_bytes <= @spare_bytes()
}

pub fn Stack.has_cut_layer(self) -> Bool {
  @layers.any(layer => @settings.shape(layer.shape.level) != layer.shape)
}

fn Stack.spare_bytes(self) -> Int { @settings.max_bytes - @memory_bytes() }

pub fn Stack.memory_bytes(self) -> Int {
  claim result == @size_in_bytes() and result <= @settings.max_bytes

  Int(@layers.sum(layer => i128(layer.shape.memory_bytes())))
}

pub fn Stack.error_rate(self, width: HashWidth) -> ErrorRate { ErrorRate.of(@layers, width) }

pub fn Stack.status(self, width: HashWidth) -> Status {
  spec is_within_target = @error_rate(width).estimate <= @settings.error_target
    and @error_rate(width).at_most() <= @settings.error_target
  claim if @has_layer_with_room() and is_within_target {
    result == :target_holds
  } else {
    (result == :ceiling_reached) == @needs_higher_ceiling(is_within_target)
  }

  claim if result != :ceiling_reached { (result == :target_holds) == is_within_target }
  claim if result == :ceiling_reached and not @has_used_ceiling() {
    not is_within_target and not @keeps_to_shares() and not @can_double()
  }

  if @layer_with_room() is none and @next_shape() is none { return :ceiling_reached }
  prove not @is_at_ceiling()
  if @error_rate(width).meets(@settings.error_target) { return :target_holds }

  // An overfull layer may have come from a filter with a lower ceiling than this one's.
  is_overfull = @layers.any(layer => layer.is_overfull())
  if is_overfull and not @has_room_to_double() { :ceiling_reached } else { :target_missed }
}

pub spec fn Stack.records(self, key: u64) -> Bool {
  any layer in @layers { layer.records(key) }
}

// Whether it has every key that the other has.
pub spec fn Stack.remembers(self, other: Stack) -> Bool {
  every key: u64 {
    if other.records(key) { @records(key) }
  }
}

pub spec fn Stack.keeps_to_shares(self) -> Bool {
  every layer in @layers { layer.keeps_to_share() }
}

// The rest say when a filter should grow. They use none of the code that decides it.

pub spec fn Stack.is_at_ceiling(self) -> Bool { not @has_layer_with_room() and not @can_grow() }

// Whether the ceiling is what stands in its way, unless it still has room within its target.
pub spec fn Stack.needs_higher_ceiling(self, is_within_target: Bool) -> Bool {
  @is_at_ceiling() or (not is_within_target and not @keeps_to_shares() and not @can_double())
}

pub spec fn Stack.can_grow(self) -> Bool {
  shapes = shapes_of(@layers)
  level = top_level(shapes)
  @settings.can_grow(level, words_at(shapes, level), bytes_of(shapes))
}

// Whether all but the ceiling's last bit is used, and over a third of it. Or else the filter may
// need a layer of over 2 TiB. It's then over 1 TiB, or within a 64th of that if its last level was
// cut.
pub spec fn Stack.has_used_ceiling(self) -> Bool {
  spare = @settings.max_bytes - @size_in_bytes()
  is_last_bit = spare <= 4096 or 100 * spare <= @settings.max_bytes
  (is_last_bit and 3 * @size_in_bytes() > @settings.max_bytes)
    or @size_in_bytes() > 1 << 40
    or (@size_in_bytes() > 63 << 34 and @has_cut_last_level())
}

pub spec fn Stack.has_cut_last_level(self) -> Bool {
  any layer in @layers { is_cut_from_last_level(layer.shape, @settings) }
}

// Whether it's a piece of a layer that would have had over 1 TiB of bits, and so can't be doubled.
spec fn is_cut_from_last_level(shape: Shape, settings: Settings) -> Bool {
  settings.shape(shape.level) is some(whole) and whole.word_count > max(1 << 37, shape.word_count)
}

pub spec fn Stack.has_whole_layers(self) -> Bool {
  every layer in @layers { @settings.shape(layer.shape.level) == layer.shape }
}

// Until a layer has been cut, the next is twice the largest if that fits, and else takes what's
// left.
pub spec fn Stack.doubles_or_fills(self, shape: Shape) -> Bool {
  if not @has_whole_layers() { return true }
  if @can_double() { return @is_twice_the_largest(shape) }
  @settings.max_bytes - @size_in_bytes() - (8 * shape.word_count + 64) < 8
}

pub spec fn Stack.has_layer_with_room(self) -> Bool {
  any layer in @layers { layer.has_room() }
}

// Whether a layer with twice the words of any that it has would fit, and be no more than 2 TiB.
pub spec fn Stack.can_double(self) -> Bool {
  every layer in @layers {
    2 * layer.shape.word_count <= 1 << 38
      and @size_in_bytes() + 16 * layer.shape.word_count + 64 <= @settings.max_bytes
  }
}

pub spec fn Stack.is_twice_the_largest(self, shape: Shape) -> Bool {
  (any layer in @layers { shape.word_count == 2 * layer.shape.word_count })
    and every layer in @layers { shape.word_count >= 2 * layer.shape.word_count }
}

pub spec fn Stack.size_in_bytes(self) -> Int {
  @layers.sum(layer => 8 * layer.shape.word_count + 64)
}

spec fn top_level(shapes: [Shape]) -> Size {
  claim every shape in shapes { shape.level <= result }
  claim shapes.is_empty() or any shape in shapes { shape.level == result }
  decreases shapes.size

  last = shapes.last() else return 0
  max(top_level(shapes[..shapes.size - 1]), last.level)
}

spec fn words_at(shapes: [Shape], level: Size) -> Int {
  shapes.sum(shape => if shape.level == level { shape.word_count } else { 0 })
}
