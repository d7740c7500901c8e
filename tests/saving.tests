import crc
import growing_filter { Filter, Hasher, RestoreError, Settings }
import ./fixtures { add_rows, count_seen, identity, identity_hasher }
import ./helpers { cramped, empty, filled, of_members, roomy, usual, usual_under }

const tiny = Settings { ..roomy, initial_capacity: 1 }
const first_version: [u8] = embed "first_version.bin"
const second_version: [u8] = embed "second_version.bin"

// The version before cut layers saved this, with 8,500 rows in 23,488 of its 45,000 bytes.
const half_used: [u8] = embed "half_used.bin"

test "a restored filter carries on as if it had never stopped" {
  settings = each(roomy, cramped)
  count = each(0, 1, 3000)
  original = filled(settings, 0, count)
  var restored = Filter.restore(identity_hasher(), original.save())
  expect count_seen(restored, 0, count) == count
  expect restored.settings() == settings and restored.status() == original.status()

  for n in count..8000 { _ = restored.add(n) }
  expect restored.save() == filled(settings, 0, 8000).save()
}

// If this fails, the filters that users have saved would report their items as new, or be refused.
test "a filter that the first version saved still has its items" {
  restored = Filter.restore(identity_hasher(), first_version)
  expect count_seen(restored, 0, 50) == 50
  expect restored.save() == filled(tiny, 0, 50).save()
}

test "a filter is saved as the second version saved it, with its sample's hash" {
  saver = Hasher("identity", identity, sample: 1234, width: 64)
  var filter = Filter.new(saver, tiny)
  for n in 0..50 { _ = filter.add(n) }
  expect filter.save() == second_version
  expect count_seen(Filter.restore(saver, second_version), 0, 50) == 50
  expect Filter.restore(identity_hasher(), second_version) fails :saved_with_other_hash("identity")
}

test "a filter that was saved with no sample goes by its name, until it's saved again" {
  expect Filter.restore(
    Hasher("other", identity, sample: 0, width: 64),
    first_version,
  ) fails :saved_with_other_hash("identity")

  restorer = Hasher("identity", identity, sample: each(0, 1, -1), width: 64)
  saved = Filter.restore(restorer, first_version).save()
  expect count_seen(Filter.restore(restorer, saved), 0, 50) == 50
  expect Filter.restore(
    Hasher("identity", shifted, sample: 0, width: 64),
    saved,
  ) fails :saved_with_other_hash("identity")
}

fn shifted(n: Int) -> u64 { u64.wrap(n) +% 7 }

test "a filter that was saved with its ceiling half used grows into the rest" {
  var filter = Filter.restore(of_members(usual).hasher(), half_used)
  expect filter.memory_bytes() == 23_488 and filter.save() == half_used
  expect count_seen(filter, 0, 8500) == 8500 and filter.status() == :target_holds
  add_rows(edit filter, 8500, 14_000)
  expect filter.status() == :target_holds
}

test "a filter with a cut layer is saved under a new tag, and carries on when it's restored" {
  settings = usual_under(50_000)
  saved = filled(settings, 0, 14_000).save()
  expect saved.starts_with("GMF4")

  var restored = Filter.restore(empty(settings).hasher(), saved)
  add_rows(edit restored, 14_000, 20_000)
  expect restored.save() == filled(settings, 0, 20_000).save()
}

test "a restore with another hasher's name is refused" {
  other = Hasher("other", identity, sample: 0, width: 64)
  expect Filter.restore(other, filled(tiny, 0, 5).save()) fails :saved_with_other_hash("identity")
}

test "the refusal of another hash makes sense when the names are equal" {
  error = RestoreError.saved_with_other_hash("xxh64")
  expect "{error}"
    == "the filter was saved by a hasher named xxh64, and this one's name or sample's hash differs"
}

test "any flipped bit, lost end or extra byte is refused" {
  saved = if each(true, false) { filled(tiny, 0, 60).save() } else { copy first_version }
  for at in 0..saved.size {
    expected: RestoreError = if at < 4 { :unknown_format } else { :damaged }
    expect refusal(saved[..at]) == expected
    for bit in 0..8 { expect refusal(flipped(saved, at, bit)) == expected }
  }

  expect refusal(concat([saved, "x"])) == :damaged
}

test "a bad width is named before a file that isn't a filter" {
  expect Filter.restore(identity_hasher(width: 0), [0]) fails :bad_hash_width
  expect refusal([0]) == :unknown_format
}

test "an altered file with a correct checksum is refused, or gives a filter that works" {
  saved = filled(tiny, 0, 60).save()
  for at in 0..saved.size - 4 {
    for bit in 0..8 {
      var forged = flipped(saved[..saved.size - 4], at, bit)
      forged.put_le32(crc.crc32c(0, forged))
      var filter = Filter.restore(identity_hasher(), forged) catch _ { continue }
      for n in 60..300 { _ = filter.add(n) }
      expect count_seen(filter, 0, 300) == 300
      expect filter.memory_bytes() <= filter.settings().max_bytes
    }
  }
}

fn flipped(saved: [u8], at: Int, bit: Int) -> List<u8> {
  var changed = copy saved
  changed[at] ^= u8(1) << bit
  changed
}

fn refusal(saved: [u8]) -> RestoreError? {
  _ = Filter.restore(identity_hasher(), saved) catch error { return error }
  none
}
