// A filter's bits only make sense to the hash that set them, so any other has to be refused.
import growing_filter { Filter, Hasher }
import ./fixtures { count_seen, hash_member, hash_text, member_hasher, with_rows }
import ./helpers { roomy, usual }

test "a restore with another seed under the same name is refused" {
  saved = with_rows(member_hasher(0), usual, 0, 100_000).save()
  expect Filter.restore(member_hasher(7), saved) fails :saved_with_other_hash("xxh64")
  expect count_seen(Filter.restore(member_hasher(0), saved), 0, 100_000) == 100_000
}

test "only the seed that a filter was made with can restore it or merge into it" (
  seed: u64,
  other_seed: u64,
) {
  var filter = Filter.new(member_hasher(seed), roomy)
  _ = filter.add(7)
  restored = Filter.restore(member_hasher(seed), filter.save())
  expect restored.check(7) == :probably_seen and filter.merge(restored) succeeds

  if other_seed == seed { return }
  expect Filter.restore(member_hasher(other_seed), filter.save()) fails :saved_with_other_hash(_)
  expect filter.merge(Filter.new(member_hasher(other_seed), roomy)) fails :different_hash
}

// This wouldn't compile if a filter held on to its sample.
shared type SharedFilter { seen: Filter<Str> }

test "a filter of borrowed items outlives its sample" {
  var sample = "sample".repeat(2)
  filter = Filter.new(Hasher<Str>.new("xxh64", hash_text, sample, width: 64), roomy)
  sample.clear()
  expect filter.hasher() == Hasher<Str>.new("xxh64", hash_text, sample: "samplesample", width: 64)
  _ = SharedFilter { seen: filter }
}

fn hash_with_first(row: Int, seeds: Set<u64>) -> u64 {
  hash_member(row, seeds.keys().first() else 0)
}

// Sets are == whatever their order, so these functions can be == and still hash differently.
fn seeded_by_first(seeds: [u64]) -> Hasher<Int> {
  Hasher("xxh64", hash_with_first(_, Set.of(seeds)), sample: -1, width: 64)
}

test "a merge of hashes that are == but hash differently is refused, and changes nothing" {
  var filter = Filter.new(seeded_by_first([0, 7]), roomy)
  var other = Filter.new(seeded_by_first([7, 0]), roomy)
  expect filter.hasher().hash == other.hasher().hash

  _ = filter.add(1)
  _ = other.add(2)
  before = filter.save()
  expect filter.merge(other) fails :different_hash
  expect filter.save() == before
}

// Otherwise it could restore the filter's next save, and report its items as new.
test "a new hasher that's == but hashes differently is refused, and changes nothing" {
  var filter = Filter.new(seeded_by_first([0, 7]), roomy)
  _ = filter.add(1)
  before = filter.save()
  sample = each(-1, -2)
  other = Hasher("xxh64", seeded_by_first([7, 0]).hash, sample, width: 64)
  expect filter.set_hasher(other, sample) fails :different_hash
  expect filter.save() == before and filter.check(1) == :probably_seen
}
