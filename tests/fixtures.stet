// The hashers and loops that the tests, the scripts in test/ and the benchmark all use. Programs
// can't import a .tests file, so these aren't in helpers.tests.
import growing_filter { Filter, Hasher, Settings }
import xxh

// Real hashes have fewer patterns, so this one is a harder test.
pub fn identity(n: Int) -> u64 { u64.wrap(n) }

pub const identity_sample = 0

pub fn identity_hasher(width: Int = 64) -> Hasher<Int> {
  Hasher("identity", identity, identity_sample, width)
}

pub fn hash_text(text: Str) -> u64 { xxh.xxh64(text) }

// The item is the number of a row such as member7@example.com.
pub fn hash_member(row: Int, seed: u64) -> u64 { xxh.xxh64("member{row}@example.com", seed) }

pub const member_sample = -1

pub fn member_hasher(seed: u64 = 0, width: Int = 64) -> Hasher<Int> {
  Hasher("xxh64", hash_member(_, seed), member_sample, width)
}

fn low_half(row: Int) -> u64 { hash_member(row, 0) & 0xffff_ffff }

// Its hash has 32 bits, whatever width is stated.
pub fn low_half_hasher(width: Int = 32) -> Hasher<Int> {
  Hasher("xxh64, low half", low_half, member_sample, width)
}

pub fn add_rows(edit filter: Filter<Int>, from: Int, to: Int) {
  for row in from..to { _ = filter.add(row) }
}

pub fn with_rows(hasher: Hasher<Int>, settings: Settings, from: Int, to: Int) -> Filter<Int> {
  var filter = Filter.new(hasher, settings)
  add_rows(edit filter, from, to)
  filter
}

// Adds batches of rows from this one on while the target holds, and returns the next row.
pub fn fill_up(edit filter: Filter<Int>, from: Int, batch_size: Int = 1) -> Int {
  var row = from
  while filter.status() == :target_holds {
    add_rows(edit filter, row, row + batch_size)
    row += batch_size
  }

  row
}

pub fn count_seen(filter: Filter<Int>, from: Int, to: Int) -> Int {
  var count = 0
  for row in from..to { count += Int(filter.check(row) == :probably_seen) }
  count
}
