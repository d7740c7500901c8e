// Chooses which twins a merge combines. Twins are layers of the same shape, whose bits can be put
// in one layer. That's harmless if it overfills nothing.

import ./layer { Bits, Layer, Shape, full_weight, has_bits, max_word_count, shapes_of, weight_of }

// So many words give a layer's mean weight to within about 15%.
const sample_word_count = 64

pub data Twin { index: Size, is_harmless: Bool, cost: Int }

// Prefers the harmless twin that would change least, so that merging the same filter again changes
// nothing. Failing that, it takes the one that would be left the emptiest, since errors grow far
// faster than weight.
internal fn best_twin(layers: [any Bits], incoming: Layer) -> Twin? {
  claim (result is not none) == shapes_of(layers).has(incoming.shape)
  claim if result is some(twin) { is_sound(twin, layers, incoming) }

  indexes = shortlist(layers, incoming)
  var twins = List<Twin>()
  for done, index in indexes {
    invariant twins.size == done and every twin in twins { is_sound(twin, layers, incoming) }

    layer = layers[index]
    weight = merged_weight(layer, incoming)
    is_harmless = is_harmless_weight(layer.shape(), weight, max(layer.weight(), incoming.weight))
    cost = if is_harmless { weight - layer.weight() } else { weight }
    twins.push(Twin { index, is_harmless, cost })
  }

  twins.min_by(twin => (not twin.is_harmless, twin.cost))
}

// Whether two twins can be combined into a layer of this weight. If the heavier has all of the
// other's bits, that adds no errors, however full it is.
pub fn is_harmless_weight(shape: Shape, weight: Int, heavier: Int) -> Bool {
  require shape.is_in_range()

  weight <= shape.weight_limit() or weight == heavier
}

// What a sample of its words suggests about a twin.
data Guess { index: Size, looks_harmless: Bool, added_weight: F64, weight: Int }

// There may be a twin from every shard, so this reads a little of each, and picks one or two that
// are worth reading in full.
fn shortlist(layers: [any Bits], incoming: Layer) -> List<Size> {
  claim result.size <= 2 and result.is_empty() == not shapes_of(layers).has(incoming.shape)
  claim every index in result { layers.get(index)?.shape() == incoming.shape }

  var guesses = List<Guess>()
  for index, layer in layers {
    invariant guesses.is_empty() == not shapes_of(layers[..index]).has(incoming.shape)
    invariant every guess in guesses { layers.get(guess.index)?.shape() == incoming.shape }

    if layer.shape() != incoming.shape { continue }
    if includes(layer, incoming) { return [index] }

    added_weight = estimated_added_weight(layer, incoming)
    room = F64(layer.shape().weight_limit() - layer.weight())
    looks_harmless = added_weight <= room or includes(incoming, layer)
    guesses.push(Guess { index, looks_harmless, added_weight, weight: layer.weight() })
  }

  likeliest = guesses.min_by(guess => (not guess.looks_harmless, guess.added_weight)) else return []

  // A sample can miss most of a sparse layer's bits, and so suggest a twin that has no room.
  emptiest = guesses.min_by(guess => guess.weight) else never
  if emptiest.index == likeliest.index {
    [likeliest.index]
  } else {
    [likeliest.index, emptiest.index]
  }
}

// The largest twins free the most memory, and the emptiest two of those cost the fewest errors.
internal fn twins_to_combine(layers: [any Bits]) -> (Size, Size)? {
  (first, second) = try largest_twins(layers)
  emptiest_twins(layers, first, second)
}

fn largest_twins(layers: [any Bits]) -> (Size, Size)? {
  claim (result is none) == are_distinct(shapes_of(layers))
  claim if result is some((first, second)) {
    first < second < layers.size and layers[first].shape() == layers[second].shape()
  }

  var found: (Size, Size)? = none, found_words = 0
  for second, layer in layers {
    invariant if found is none {
      found_words == 0 and are_distinct(shapes_of(layers[..second]))
    }

    if layer.shape().word_count <= found_words { continue }
    first = layers[..second].find_where(other => other.shape() == layer.shape()) else continue
    found = (first, second)
    found_words = layer.shape().word_count
  }

  found
}

// Given a pair of twins, returns the two emptiest layers of their shape.
fn emptiest_twins(layers: [any Bits], first: Size, second: Size) -> (Size, Size) {
  proved require first < second < layers.size and layers[first].shape() == layers[second].shape()
  claim result.0 < result.1 < layers.size and layers[result.0].shape() == layers[result.1].shape()

  var emptier = first, fuller = second
  for index, layer in layers {
    invariant layers[emptier].shape() == layers[fuller].shape() == layers[first].shape()

    if layer.shape() != layers[first].shape() or index == emptier or index == fuller { continue }
    if layers[emptier].weight() > layers[fuller].weight() { swap(edit emptier, edit fuller) }
    if layer.weight() < layers[fuller].weight() { fuller = index }
  }

  (min(emptier, fuller), max(emptier, fuller))
}

// The weight that `Layer.merge` would leave.
internal fn merged_weight(bits: any Bits, other: Layer) -> Int {
  require other.shape == bits.shape()
  claim result == bits.weight_with(other) and 0 <= result <= full_weight * max_word_count

  var weight = 0
  for index, word in other.words { weight += weight_of(bits.word(index) | word) }

  weight
}

// About how much weight `Layer.merge` would add. Keys are spread evenly, so the first few words are
// a fair sample.
fn estimated_added_weight(bits: any Bits, other: Layer) -> F64 {
  require other.shape == bits.shape()

  sample = other.words.first_items(sample_word_count)
  var added = 0
  for index, word in sample {
    ours = bits.word(index)
    added += weight_of(ours | word) - weight_of(ours)
  }

  F64(added) * F64(other.words.size) / F64(sample.size)
}

// Whether it has every bit that the other has. For unrelated layers, the first few words settle it.
fn includes(bits: any Bits, other: any Bits) -> Bool {
  require other.shape() == bits.shape()
  claim result
    == every index in 0..bits.shape().word_count { has_bits(bits.word(index), other.word(index)) }

  for index in 0..bits.shape().word_count {
    if not has_bits(bits.word(index), other.word(index)) { return false }
  }

  true
}

// Whether it's a twin, and is only called harmless if it would overfill no new layer.
spec fn is_sound(twin: Twin, layers: [any Bits], incoming: Layer) -> Bool {
  layer = layers.get(twin.index) else return false
  if layer.shape() != incoming.shape { return false }
  limit = incoming.shape.word_count * incoming.shape.mean_weight_limit
  if not (twin.is_harmless and layer.weight() <= limit and incoming.weight <= limit) { return true }
  layer.weight_with(incoming) <= limit
}

pub spec fn are_distinct(shapes: [Shape]) -> Bool {
  every second in 0..shapes.size {
    every first in 0..second { shapes[first] != shapes[second] }
  }
}
