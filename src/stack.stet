// A filter's layers, and the keys that they record. It sees only keys, and so isn't generic.

part growth, growth_spec, merging, status

import bytes { Bytes }
import ./draft { Draft }
import ./errors { ErrorRate }
import ./layer { Bits, Layer, Shape, bytes_of, max_word_count, overhead_bytes, shapes_of }
import ./plan { Growth, HashWidth, Settings, SettingsError }
import ./twins { Twin, are_distinct, best_twin, is_harmless_weight, twins_to_combine }

pub type Answer = definitely_new | probably_seen

pub table CeilingError | message: Str {
  below_memory_in_use  | "the ceiling can't be lower than the memory that the filter already takes"
}

CeilingError is Shown {
  fn text(self) -> Text { @message }
}

pub type Stack {
  pub readonly hash_name: Text,
  pub readonly settings: Settings,
  pub readonly layers: List<Layer>,
} where layers.size >= 1
  claim @layers.sum(layer => layer.shape.memory_bytes()) <= @settings.max_bytes
  claim @settings.is_valid()
  claim every layer in @layers { @settings.allows(layer.shape) }

// Reading one tests its claims.
pub Stack is Bytes { is_saved = true }

pub fn Stack.new(hash_name: Str, settings: Settings) -> Stack fails SettingsError {
  claim succeeds == (settings.first_shape() succeeds)
  claim if succeeds {
    identical(result.settings, settings)
      and not result.has_overfilled_layer()
      and result.has_layer_with_room()
  }

  claim if succeeds {
    result.layers.size == 1 and every key: u64 { not result.records(key) }
  }

  Stack { hash_name, settings, layers: [Layer(settings.first_shape())] }
}

pub fn Stack.set_ceiling(edit self, max_bytes: Int) fails CeilingError {
  if max_bytes < @memory_bytes() { fail :below_memory_in_use }
  @settings.max_bytes = max_bytes
}

pub fn Stack.set_hash_name(edit self, hash_name: Str) { @hash_name = hash_name }

pub fn Stack.check(self, key: u64) -> Answer {
  claim (result == :probably_seen) == @records(key)

  // The later layers hold most of the items.
  for layer in reverse @layers {
    if layer.has(key) { return :probably_seen }
  }

  :definitely_new
}

pub fn Stack.add(edit self, key: u64) -> Answer {
  claim (result == :probably_seen) == (old self).records(key)
  claim if result == :probably_seen { identical(self, old self) }
  claim @records(key) and @remembers(old self)
  claim identical(@settings, old @settings)

  // Only the ceiling can overfill a layer.
  spec was_overfilled = (old self).has_overfilled_layer()
  claim if @has_overfilled_layer() { was_overfilled or (old self).is_full_for_good() }

  // However it decides to grow, it overfills no layer while more than the last bit is left.
  claim if @has_overfilled_layer() { was_overfilled or (old self).is_near_memory_limit() }

  // Adding never undoes a reason to report the ceiling.
  claim if (old self).is_full_for_good() { @is_full_for_good() }
  claim if was_overfilled { @has_overfilled_layer() }
  claim if not (old self).can_double() { not @can_double() }

  // It grows exactly when a new item finds every layer full, and there's another to open.
  spec grows =
    result == :definitely_new and not (old self).has_layer_with_room() and (old self).can_grow()
  claim @layers.size == old @layers.size + Int(grows)
  claim if grows {
    (old self).doubles_or_fills(@layers[@layers.size - 1].shape)
  } else {
    @size_in_bytes() == (old self).size_in_bytes()
  }

  if @check(key) == :probably_seen { return :probably_seen }

  index = @make_room()
  spec shapes = shapes_of(@layers)
  @layers[index].add(key)
  prove shapes_of(@layers) == shapes
  :definitely_new
}

pub fn Stack.has_cut_layer(self) -> Bool {
  @layers.any(layer => @settings.shape(layer.shape.level) != layer.shape)
}

fn Stack.spare_bytes(self) -> Int { @settings.max_bytes - @memory_bytes() }

pub fn Stack.memory_bytes(self) -> Int {
  claim result == @size_in_bytes() and result <= @settings.max_bytes

  Int(@layers.sum(layer => i128(layer.shape.memory_bytes())))
}

pub spec fn Stack.records(self, key: u64) -> Bool {
  any layer in @layers { layer.records(key) }
}

// Whether it has every key that the other has.
pub spec fn Stack.remembers(self, other: Stack) -> Bool {
  every key: u64 {
    if other.records(key) { @records(key) }
  }
}

pub spec fn Stack.has_overfilled_layer(self) -> Bool {
  any layer in @layers { layer.counts_as_overfilled() }
}

pub spec fn Stack.size_in_bytes(self) -> Int {
  @layers.sum(layer => 8 * layer.shape.word_count + 64)
}
