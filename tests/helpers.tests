import growing_filter { Filter, Settings }
import ./fixtures { count_seen, identity_hasher, member_hasher, with_rows }

// Starts small, so that a few thousand items open several layers.
pub const roomy = Settings { error_target: 0.01, max_bytes: 1 << 30, initial_capacity: 100 }

// Has room for three layers.
pub const cramped = Settings { ..roomy, max_bytes: 4000 }

pub const usual = Settings { error_target: 0.001, max_bytes: 100_000_000 }

pub fn usual_under(max_bytes: Int) -> Settings { Settings { ..usual, max_bytes } }

pub fn empty(settings: Settings) -> Filter<Int> { Filter.new(identity_hasher(), settings) }

pub fn filled(settings: Settings, from: Int, to: Int) -> Filter<Int> {
  with_rows(identity_hasher(), settings, from, to)
}

// A filter whose items are the numbers of rows such as member7@example.com.
pub fn of_members(settings: Settings, from: Int = 0, to: Int = 0) -> Filter<Int> {
  with_rows(member_hasher(), settings, from, to)
}

// The share of 100,000 negative numbers that are mistaken for seen.
pub fn measured_error_rate(filter: Filter<Int>) -> F64 {
  F64(count_seen(filter, -100_000, 0)) / 100_000.0
}

// A target so strict, and a layer so sparse, that nearly every error is a new item with an added
// one's 64-bit hash. So the true rate is `one_hash` for each item.
pub const hash_bound = Settings {
  error_target: 1e-15,
  max_bytes: 1_000_000_000,
  initial_capacity: 10_000_000,
}

pub const one_hash = F64(1).ldexp(-64)

pub type HashScale = Int where 0 <= it <= 12

// Settings of that kind, whose target allows from 2^scale to twice as many hashes.
pub fn hash_bound_at(scale: HashScale, fraction: u8, sparseness: u8) -> Settings {
  Settings {
    error_target: (1.0 + F64(fraction) / 256.0).ldexp(scale) * one_hash,
    max_bytes: 1 << 30,
    initial_capacity: (200 + Int(sparseness)) << scale,
  }
}
