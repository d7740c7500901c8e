// Proves that a layer's weight is a true count of the probes that it would let through. The error
// target, the estimate and the status all rest on that.

part of layer

// A probe is one of the layer's words, and one of the 2^24 draws that give a mask.
pub proof fn weight_counts_passing_probes(layer: Layer) {
  claim layer.weight == layer.words.sum(word => passing_draws(word, 1 << 24))

  prove every word in layer.words { passing_draws(word, 1 << 24) == weight_of(word) } by {
    all_draws(word)
  }
}

// How many of the first `count` draws give a mask that the word has.
spec fn passing_draws(word: u64, count: Int) -> Int {
  decreases count

  if not (1 <= count <= 1 << 24) { return 0 }
  passing_draws(word, count - 1) + Int(has_bits(word, mask_of(u64(count - 1))))
}

// A draw is four digits in base 64, each of which picks a bit. The rest of this file shows that
// each digit multiplies the number of good picks by the number of bits that the word has.

// Whether the lowest `digits` base-64 digits of a number all name bits that the word has.
spec fn picks_set_bits(word: u64, number: Int, digits: Int) -> Bool {
  decreases digits

  if digits <= 0 or number < 0 { return true }
  ((word >> (number % 64)) & 1) == 1 and picks_set_bits(word, number / 64, digits - 1)
}

// How many of the numbers below `count` do that.
spec fn good_picks(word: u64, count: Int, digits: Int) -> Int {
  decreases count

  if count <= 0 { return 0 }
  good_picks(word, count - 1, digits) + Int(picks_set_bits(word, count - 1, digits))
}

spec fn ones_below(word: u64, place: Int) -> Int {
  if place >= 64 {
    word.count_ones()
  } else if place <= 0 {
    0
  } else {
    (word & ((u64(1) << place) - 1)).count_ones()
  }
}

proof fn next_place(word: u64, place: Int) {
  require 0 <= place < 64
  claim ones_below(word, place + 1) == ones_below(word, place) + Int(((word >> place) & 1) == 1)
}

// A row is the 64 numbers that differ only in their lowest digit.
proof fn one_row(word: u64, row: Int, place: Int, digits: Int) {
  require row >= 0, 0 <= place <= 64, digits >= 0
  claim good_picks(word, 64 * row + place, digits + 1)
    == good_picks(word, 64 * row, digits + 1)
      + if picks_set_bits(word, row, digits) { ones_below(word, place) } else { 0 }
  decreases place

  if place == 0 { return }
  one_row(word, row, place - 1, digits)
  next_place(word, place - 1)
}

proof fn one_more_digit(word: u64, rows: Int, digits: Int) {
  require rows >= 0, digits >= 0
  claim good_picks(word, 64 * rows, digits + 1)
    == word.count_ones() * good_picks(word, rows, digits)
  decreases rows

  if rows == 0 { return }
  one_more_digit(word, rows - 1, digits)
  one_row(word, rows - 1, 64, digits)
}

proof fn mask_picks_four_bits(word: u64, draw: u64) {
  require draw < 1 << 24
  claim has_bits(word, mask_of(draw)) == picks_set_bits(word, Int(draw), 4)
}

proof fn draws_are_picks(word: u64, count: Int) {
  require 0 <= count <= 1 << 24
  claim passing_draws(word, count) == good_picks(word, count, 4)
  decreases count

  if count == 0 { return }
  draws_are_picks(word, count - 1)
  mask_picks_four_bits(word, u64(count - 1))
}

proof fn all_draws(word: u64) {
  claim passing_draws(word, 1 << 24) == weight_of(word)

  draws_are_picks(word, 1 << 24)
  prove good_picks(word, 1, 0) == 1
  one_more_digit(word, 1, 0)
  one_more_digit(word, 1 << 6, 1)
  one_more_digit(word, 1 << 12, 2)
  one_more_digit(word, 1 << 18, 3)
}
