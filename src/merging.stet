// Merges one filter's layers into another's.
//
// Combining the bits of two full layers would multiply their errors many times over, while keeping
// them side by side only adds them up. So twins, which are layers of the same shape, are combined
// only if the result keeps to its share of the target, or if the ceiling leaves no choice.

part of stack

pub table MergeError | message: Str {
  different_hash     | "the filters have different hashers"
  different_settings | "the filters differ in error_target, initial_capacity or shards"
  ceiling_too_low    | "the other filter has grown larger than this one's max_bytes allows"
}

MergeError is Shown {
  fn text(self) -> Text { @message }
}

pub fn Stack.merge(edit self, other: Stack) fails MergeError {
  claim if succeeds {
    @remembers(old self) and @remembers(other)
  } else {
    identical(self, old self)
  }

  claim identical(@settings, old @settings)

  if other.hash_name != @hash_name { fail :different_hash }
  comparable = Settings { ..other.settings, max_bytes: @settings.max_bytes }
  if comparable != @settings { fail :different_settings }
  if bytes_without_twins(@layers, other.layers) > @settings.max_bytes { fail :ceiling_too_low }

  for layer in other.layers { @take_in(layer) }
}

// The least memory that a merge of these layers can take.
fn bytes_without_twins(ours: [Layer], theirs: [Layer]) -> Int {
  var shapes = List<Shape>()
  for layer in ours { shapes.push_unique(layer.shape) }
  for layer in theirs { shapes.push_unique(layer.shape) }
  shapes.sum(shape => shape.memory_bytes())
}

fn Stack.take_in(edit self, layer: Layer) {
  proved require @settings.shape(layer.shape.level) == layer.shape
  claim @remembers(old self) and @remembers_layer(layer)
  claim identical(@settings, old @settings)

  needed = layer.shape.memory_bytes()
  if best_twin(@layers, layer) is some(twin) and (twin.is_harmless or needed > @spare_bytes()) {
    @layers[twin.index].merge(layer)
    return
  }

  // Room is made before the copy, so that the ceiling holds during the merge too.
  while needed > @spare_bytes() {
    invariant @remembers(old self) and identical(@settings, old @settings)
    decreases @layers.size

    @combine_largest_twins()
  }

  push_exactly(edit @layers, layer)
}

// Any two full layers cost about as many errors to combine, so this takes those that free the most.
fn Stack.combine_largest_twins(edit self) {
  claim @remembers(old self) and @layers.size < old @layers.size
  claim identical(@settings, old @settings)

  (kept, removed) = largest_twins(@layers) else panic("merge checked that it fits without twins")
  layer = @layers.remove(removed)
  @layers[kept].merge(layer)
  @layers.shrink_to_fit()
}

fn largest_twins(layers: [Layer]) -> (Size, Size)? {
  claim if result is some((first, second)) { first < second }

  var found: (Size, Size)? = none, found_level = -1
  for second, layer in layers {
    first = layers[..second].find_where(other => other.shape == layer.shape) else continue
    if layer.shape.level > found_level {
      found = (first, second)
      found_level = layer.shape.level
    }
  }

  found
}

data Twin { index: Size, is_harmless: Bool, added_weight: Int }

// Prefers the twin that would change least, so that merging the same filter again changes nothing.
fn best_twin(layers: [Layer], incoming: Layer) -> Twin? {
  var twins = List<Twin>()
  for index, layer in layers {
    if layer.shape != incoming.shape { continue }

    // If one has all of the other's bits, combining them adds no errors, however full it is.
    weight = layer.merged_weight(incoming)
    is_harmless =
      weight <= layer.shape.weight_limit() or weight == max(layer.weight, incoming.weight)
    twins.push(Twin { index, is_harmless, added_weight: weight - layer.weight })
  }

  twins.min_by(twin => (not twin.is_harmless, twin.added_weight))
}

spec fn Stack.remembers_layer(self, layer: Layer) -> Bool {
  every key: u64 {
    if layer.records(key) { @records(key) }
  }
}
