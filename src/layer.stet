// One Bloom filter of a fixed size.
//
// An item is recorded by a few probes, each of which sets four bits in one word. That takes a
// quarter of the memory reads that single bits would, for slightly more memory.
//
// A probe for a new item passes a word that has n bits set with a chance of n^4 in 64^4. The layer
// keeps the sum of n^4 over its words, which is its weight. So it knows its error rate from the
// bits themselves, and needs no count of items, which a merge would make wrong.

part odds

import bytes { Bytes }
import splitmix

// The weight of a word that has every bit set.
pub const full_weight = 64 * 64 * 64 * 64

// The most that one probe adds to a layer's weight.
pub const max_probe_weight = full_weight - 60 * 60 * 60 * 60

// How many bits a probe has on average, since its four draws may repeat one.
const bits_per_probe = 64.0 * (1.0 - (63.0 / 64.0).powi(4))

// That's 2 TiB. The weight of a larger layer might not fit in an Int.
pub const max_word_count = 1 << 38

// What a Layer takes apart from its words, rounded up.
pub const overhead_bytes = 64

pub data Shape {
  // How many times the filter had grown when it opened this layer.
  level: Size,
  word_count: Size,
  probe_count: u8,
  // The mean weight of a word at which the layer has used up its share of the error target.
  mean_weight_limit: u32,
} where word_count >= 1

pub fn Shape.memory_bytes(self) -> Int { 8 * @word_count + overhead_bytes }

// Whether a layer of this shape has weights that fit in an Int.
pub fn Shape.is_in_range(self) -> Bool {
  @word_count <= max_word_count and @mean_weight_limit <= full_weight
}

pub fn Shape.weight_limit(self) -> Int {
  require @is_in_range()

  @word_count * Int(@mean_weight_limit)
}

pub fn Shape.has_room_for_an_item(self) -> Bool {
  @is_in_range() and Int(@probe_count) * max_probe_weight <= @weight_limit()
}

pub fn Shape.bits_per_key(self) -> F64 { bits_per_probe * F64(@probe_count) }

// The chance that a layer with this pass rate has a random key.
pub fn Shape.error_rate(self, pass_rate: F64) -> F64 { pass_rate.powi(@probe_count) }

// About how many keys a layer has because they were added, or share probes with one that was. A key
// that's n increments either side of an added one has only n probes of its own to pass.
pub fn with_neighbors(added_keys: F64, pass_rate: F64) -> F64 {
  added_keys * (1.0 + pass_rate) / (1.0 - pass_rate)
}

pub type Layer {
  pub readonly shape: Shape,
  pub readonly words: List<u64>,
  pub readonly weight: Int,
  pub readonly bits_set: Int,
} where words.size == shape.word_count
  claim @shape.is_in_range()
  claim @weight == @words.sum(weight_of)
  claim @bits_set == @words.sum(word => word.count_ones())

pub Layer is Bytes {
  version = 2

  fn upgrade(take old: LayerV1) -> Layer {
    bits_set = old.words.sum(word => word.count_ones())
    Layer { shape: old.shape, words: take old.words, weight: old.weight, bits_set }
  }
}

// A layer as it's found in a GMF1 file.
type LayerV1 { shape: Shape, words: List<u64>, weight: Int } where words.size == shape.word_count
  claim @shape.is_in_range()
  claim @weight == @words.sum(weight_of)

pub LayerV1 is Bytes

pub fn Layer.new(shape: Shape) -> Layer {
  require shape.has_room_for_an_item()
  claim result.shape == shape and result.weight == 0 and result.has_room()
  claim if shape.probe_count >= 1 {
    every key: u64 { not result.records(key) }
  }

  Layer { shape, words: List.filled(shape.word_count, u64(0)), weight: 0, bits_set: 0 }
}

// A key is an item's hash, whose bits have been well mixed.
pub fn Layer.has(self, key: u64) -> Bool {
  claim result == @records(key)

  for number in 0..Int(@shape.probe_count) {
    probe = Probe.new(key, number, @words.size)
    if not has_bits(@words[probe.index], probe.mask) { return false }
  }

  true
}

pub fn Layer.add(edit self, key: u64) {
  claim @records(key) and @covers(old self) and @weight >= old @weight
  claim if (old self).has_room() { not @counts_as_overfilled() }

  for number in 0..Int(@shape.probe_count) {
    invariant every done in 0..number { passes(@words, key, done) }
    invariant old @weight <= @weight <= old @weight + number * max_probe_weight

    probe = Probe.new(key, number, @words.size)
    before = @words[probe.index]
    proof probe_adds_little(before, probe.mask)
    @words[probe.index] = before | probe.mask
    @weight += weight_of(before | probe.mask) - weight_of(before)
    @bits_set += (before | probe.mask).count_ones() - before.count_ones()
  }
}

// Sets every bit that the other layer has.
pub fn Layer.merge(edit self, other: Layer) {
  require other.shape == @shape
  claim @covers(old self) and @covers(other) and @weight == (old self).weight_with(other)

  var weight = 0, bits_set = 0
  for index, word in other.words {
    @words[index] |= word
    weight += weight_of(@words[index])
    bits_set += @words[index].count_ones()
  }

  @weight = weight
  @bits_set = bits_set
}

// What a merge reads to choose among twins, from a layer or from a draft of one.
internal trait Bits {
  shape(self) -> Shape
    claim result.is_in_range()

  weight(self) -> Int
    claim 0 <= result <= full_weight * max_word_count

  word(self, index: Size) -> u64
    require index < @shape().word_count
}

pub Layer is Bits {
  fn shape(self) -> Shape { @shape }

  fn weight(self) -> Int { @weight }

  fn word(self, index: Size) -> u64 { @words[index] }
}

// Whether one more item could overfill it.
pub fn Layer.is_full(self) -> Bool {
  claim result == not @has_room()

  @weight + Int(@shape.probe_count) * max_probe_weight > @shape.weight_limit()
}

// Whether it's past its share of the error target.
pub fn Layer.is_overfilled(self) -> Bool {
  claim result == @counts_as_overfilled()

  @weight > @shape.weight_limit()
}

// The chance that it lets a random probe through.
pub fn Layer.pass_rate(self) -> F64 { F64(@weight) / F64(full_weight) / F64(@words.size) }

// How many different keys it was given. Unlike the weight, the count of bits doesn't depend on how
// they fell among the words, so this is close however few there are. It's infinite once every bit
// is set.
pub fn Layer.added_keys(self) -> F64 {
  bit_count = 64.0 * F64(@words.size)
  likely = bit_count / @shape.bits_per_key() * -(-F64(@bits_set) / bit_count).log1p()

  // No probe sets more than four bits, which settles the count while there are only a few keys.
  max(likely, (F64(@bits_set) / (4.0 * F64(@shape.probe_count))).ceil())
}

data Probe { index: Size, mask: u64 }

// Each probe is drawn afresh from the key. Stepping by a second hash is cheaper, but makes the
// probes of different keys line up, which a small layer with a strict target can't afford.
fn Probe.new(key: u64, number: Int, word_count: Size) -> Probe {
  require word_count >= 1
  claim result.index < word_count and 1 <= result.mask.count_ones() <= 4

  draw = splitmix.mix(key +% u64.wrap(number) *% splitmix.increment)
  Probe { index: Int(draw.mul_high(u64(word_count))), mask: mask_of(draw) }
}

fn mask_of(draw: u64) -> u64 {
  bit(draw) | bit(draw >> 6) | bit(draw >> 12) | bit(draw >> 18)
}

fn bit(draw: u64) -> u64 { u64(1) << Int(draw & 63) }

internal fn has_bits(word: u64, mask: u64) -> Bool { (word & mask) == mask }

internal fn weight_of(word: u64) -> Int {
  claim 0 <= result <= full_weight

  ones = word.count_ones()
  (ones * ones) * (ones * ones)
}

pub spec fn Layer.records(self, key: u64) -> Bool {
  every number in 0..Int(@shape.probe_count) { passes(@words, key, number) }
}

// What `is_overfilled` has to answer, in the claims' own arithmetic.
pub spec fn Layer.counts_as_overfilled(self) -> Bool {
  @weight > @shape.word_count * @shape.mean_weight_limit
}

// Whether an item would leave it short of overfilled, even if each of its probes took a word from
// 60 bits to 64.
pub spec fn Layer.has_room(self) -> Bool {
  most_added = @shape.probe_count * (Int(64).power(4) - Int(60).power(4))
  @weight + most_added <= @shape.word_count * @shape.mean_weight_limit
}

// Whether this layer has the other's shape, and every bit that it has.
pub spec fn Layer.covers(self, other: Layer) -> Bool {
  @shape == other.shape and has_all_bits(@words, other.words)
}

internal spec fn shapes_of(layers: [any Bits]) -> [Shape] { layers.map(layer => layer.shape()) }

internal spec fn bytes_of(shapes: [Shape]) -> Int { shapes.sum(shape => 8 * shape.word_count + 64) }

// The weight of a layer that has the bits of both.
internal spec fn Bits.weight_with(self, other: Layer) -> Int {
  joint_weight(self, other.words, @shape().word_count)
}

spec fn joint_weight(bits: any Bits, others: [u64], count: Int) -> Int {
  decreases count

  if not (1 <= count <= min(bits.shape().word_count, others.size)) { return 0 }
  joint_weight(bits, others, count - 1) + weight_of(bits.word(count - 1) | others[count - 1])
}

spec fn passes(words: [u64], key: u64, number: Int) -> Bool {
  if not (1 <= words.size <= 1 << 56) { return false }
  probe = Probe.new(key, number, words.size)
  has_bits(words[probe.index], probe.mask)
}

spec fn has_all_bits(words: [u64], others: [u64]) -> Bool {
  words.size == others.size and every i in 0..words.size { has_bits(words[i], others[i]) }
}

proof fn probe_adds_little(word: u64, mask: u64) {
  require mask.count_ones() <= 4
  claim 0 <= weight_of(word | mask) - weight_of(word) <= max_probe_weight

  fourth_powers_are_close(word.count_ones(), (word | mask).count_ones())
}

proof fn fourth_powers_are_close(a: Int, b: Int) {
  require 0 <= a <= b <= 64, b <= a + 4
  claim 0 <= (b * b) * (b * b) - (a * a) * (a * a) <= max_probe_weight
}
