import crc
import growing_filter { Filter, Hasher, RestoreError, Settings }
import ./helpers { count_seen, cramped, filled, hasher, identity, roomy }

const tiny = Settings { ..roomy, initial_capacity: 1 }
const first_version: [u8] = embed "first_version.bin"

test "a restored filter carries on as if it had never stopped" {
  settings = each(roomy, cramped)
  count = each(0, 1, 3000)
  original = filled(settings, 0, count)
  var restored = Filter.restore(hasher(), original.save())
  expect count_seen(restored, 0, count) == count
  expect restored.settings() == settings and restored.status() == original.status()

  for n in count..8000 { _ = restored.add(n) }
  expect restored.save() == filled(settings, 0, 8000).save()
}

// If this fails, the filters that users have saved would report their items as new, or be refused.
test "a filter that the first version saved still has its items" {
  expect filled(tiny, 0, 50).save() == first_version
  expect count_seen(Filter.restore(hasher(), first_version), 0, 50) == 50
}

test "another hash is refused" {
  other = Hasher<Int> { name: "other", hash: identity }
  expect Filter.restore(other, filled(tiny, 0, 5).save()) fails :saved_with_other_hash("identity")
}

fn seeded(n: Int, seed: u64) -> u64 { u64.wrap(n) ^ seed }

// This is the way that README.md gives to name a hasher.
fn named_by_sample(seed: u64) -> Hasher<Int> {
  Hasher { name: "seeded {seeded(0, seed)}", hash: seeded(_, seed) }
}

test "a name that has a sample's hash in it tells seeds apart" (seed: u64, other_seed: u64) {
  var filter = Filter.new(named_by_sample(seed), tiny)
  _ = filter.add(7)
  restored = Filter.restore(named_by_sample(seed), filter.save())
  expect restored.check(7) == :probably_seen and filter.merge(restored) succeeds

  if other_seed == seed { return }
  expect Filter.restore(named_by_sample(other_seed), filter.save()) fails :saved_with_other_hash(_)
  expect filter.merge(Filter.new(named_by_sample(other_seed), tiny)) fails :different_hash
}

test "any flipped bit, lost end or extra byte is refused" {
  saved = filled(tiny, 0, 60).save()
  for at in 0..saved.size {
    expected: RestoreError = if at < 4 { :unknown_format } else { :damaged }
    expect refusal(saved[..at]) == expected
    for bit in 0..8 { expect refusal(flipped(saved, at, bit)) == expected }
  }

  expect refusal(concat([saved, "x"])) == :damaged
}

test "an altered file with a correct checksum is refused, or gives a filter that works" {
  saved = filled(tiny, 0, 60).save()
  for at in 0..saved.size - 4 {
    for bit in 0..8 {
      var forged = flipped(saved[..saved.size - 4], at, bit)
      forged.put_le32(crc.crc32c(0, forged))
      var filter = Filter.restore(hasher(), forged) catch _ { continue }
      for n in 60..300 { _ = filter.add(n) }
      expect count_seen(filter, 0, 300) == 300
      expect filter.memory_bytes() <= filter.settings().max_bytes
    }
  }
}

fn flipped(saved: [u8], at: Int, bit: Int) -> List<u8> {
  var changed = copy saved
  changed[at] ^= u8(1) << bit
  changed
}

fn refusal(saved: [u8]) -> RestoreError? {
  _ = Filter.restore(hasher(), saved) catch error { return error }
  none
}
