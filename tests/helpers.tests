import growing_filter { Filter, Hasher, Settings }
import xxh

// Starts small, so that a few thousand items open several layers.
pub const roomy = Settings { error_target: 0.01, max_bytes: 1 << 30, initial_capacity: 100 }

// Has room for three layers.
pub const cramped = Settings { ..roomy, max_bytes: 4000 }

pub const usual = Settings { error_target: 0.001, max_bytes: 100_000_000 }

pub fn hash_row(row: Int, seed: u64) -> u64 { xxh.xxh64("member{row}@example.com", seed) }

// Real hashes have fewer patterns, so this one is a harder test.
pub fn identity(n: Int) -> u64 { u64.wrap(n) }

pub fn hasher() -> Hasher<Int> { Hasher("identity", identity, sample: 0, width: 64) }

pub fn empty(settings: Settings) -> Filter<Int> { Filter.new(hasher(), settings) }

pub fn filled(settings: Settings, from: Int, to: Int) -> Filter<Int> {
  var filter = empty(settings)
  for n in from..to { _ = filter.add(n) }
  filter
}

pub fn add_rows(edit filter: Filter<Int>, from: Int, to: Int) {
  for row in from..to { _ = filter.add(row) }
}

// A filter whose items are the numbers of rows such as member7@example.com.
pub fn of_members(settings: Settings, from: Int = 0, to: Int = 0) -> Filter<Int> {
  var filter = Filter.new(Hasher("xxh64", hash_row(_, 0), sample: -1, width: 64), settings)
  add_rows(edit filter, from, to)
  filter
}

// Merges as a filter does once its target is lost, which may overfill a layer. With a hash that's
// said to be one bit wide, the first item loses it.
pub fn squeeze_in(edit filter: Filter<Int>, other: Filter<Int>, sample: Int = 0) {
  stated = filter.hasher()
  narrow = Hasher(stated.name, stated.hash, sample, width: 1)
  filter.set_hasher(narrow, sample)
  filter.merge(Filter.restore(narrow, other.save()))
  filter.set_hasher(stated, sample)
}

pub fn count_seen(filter: Filter<Int>, from: Int, to: Int) -> Int {
  var count = 0
  for n in from..to { count += Int(filter.check(n) == :probably_seen) }
  count
}

// The share of 100,000 negative numbers that are mistaken for seen.
pub fn measured_error_rate(filter: Filter<Int>) -> F64 {
  F64(count_seen(filter, -100_000, 0)) / 100_000.0
}
