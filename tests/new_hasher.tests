// Giving a filter a new hasher in place.
import growing_filter { Filter, Hasher, Settings }
import sim
import xxh
import ./fixtures { count_seen, hash_member, hash_text, member_hasher, member_sample, with_rows }
import ./helpers { usual, usual_under }

const old_sample = 7
const new_sample = member_sample

fn old_hasher() -> Hasher<Int> { Hasher("xxh", hash_member(_, 0), old_sample, width: 64) }

fn new_hasher(width: Int = 64) -> Hasher<Int> { member_hasher(width: width) }

test "a filter with a new hasher is as if it had been made with it" {
  var filter = with_rows(old_hasher(), usual, 0, 100_000)
  filter.set_hasher(new_hasher(), new_sample)
  expect filter.hasher() == new_hasher() and filter.settings() == usual
  expect filter.hasher().name == "xxh64"
    and filter.hasher().sample_hash == hash_member(new_sample, 0)
  expect filter.layer_count() == 4 and filter.memory_bytes() == 482_176
  expect filter.estimated_error_rate().to_fixed(6) == "0.000164"
  expect filter.save() == with_rows(new_hasher(), usual, 0, 100_000).save()
}

test "each save needs the hasher that the filter had at the time" {
  var filter = with_rows(old_hasher(), usual, 0, 100_000)
  before = filter.save()
  filter.set_hasher(new_hasher(), new_sample)
  after = filter.save()

  expect count_seen(Filter.restore(new_hasher(), after), 0, 100_000) == 100_000
  expect Filter.restore(old_hasher(), after) fails :saved_with_other_hash("xxh64")
  expect Filter.restore(new_hasher(), before) fails :saved_with_other_hash("xxh")

  var restored = Filter.restore(old_hasher(), before)
  restored.set_hasher(new_hasher(), new_sample)
  expect restored.save() == after
}

test "a filter can be merged once it has the other's hasher, and then take another" {
  var filter = with_rows(old_hasher(), usual, 0, 100_000)
  other = with_rows(new_hasher(), usual, 100_000, 200_000)
  expect filter.merge(other) fails :different_hash

  filter.set_hasher(new_hasher(), new_sample)
  filter.merge(other)
  expect count_seen(filter, 0, 200_000) == 200_000
  expect filter.layer_count() == 7 and filter.memory_bytes() == 707_264

  filter.set_hasher(old_hasher(), old_sample)
  expect filter.merge(other) fails :different_hash
}

test "a hasher with a bad width is refused, and changes nothing" {
  var filter = with_rows(old_hasher(), usual, 0, 1000)
  before = filter.save()
  width = each(0, 65, -1, Int.min_value(), Int.max_value())
  expect filter.set_hasher(new_hasher(width), each(new_sample, -2)) fails :bad_hash_width
  expect filter.hasher() == old_hasher() and filter.save() == before
}

test "a filter at its ceiling can take a new hasher" {
  var filter = with_rows(old_hasher(), usual_under(1_900_000), 0, 800_000)
  before = copy filter
  filter.set_hasher(new_hasher(), new_sample)
  for each_one in [before, Filter.restore(new_hasher(), filter.save()), filter] {
    expect each_one.layer_count() == 6 and each_one.memory_bytes() == 1_900_000
    expect each_one.status() == :ceiling_reached
  }
}

test "the same hasher changes nothing, and nor does going to another and back" {
  var filter = with_rows(old_hasher(), usual, 0, 1000)
  before = filter.save()
  filter.set_hasher(old_hasher(), old_sample)
  expect filter.save() == before

  filter.set_hasher(new_hasher(), new_sample)
  filter.set_hasher(old_hasher(), old_sample)
  expect filter.save() == before
}

fn agree_on_samples(row: Int) -> u64 {
  hash_member(row, if row == old_sample or row == new_sample { 0 } else { 7 })
}

test "another function or seed is refused, even if it agrees on both samples" {
  var filter = with_rows(old_hasher(), usual, 0, 1000)
  before = filter.save()
  (name, sample) = each(("xxh", old_sample), ("xxh64", new_sample))
  other = each(
    Hasher(name, hash_member(_, 7), sample, width: 32),
    Hasher(name, agree_on_samples, sample, width: 64),
  )

  expect filter.set_hasher(other, sample) fails :different_hash
  expect filter.hasher() == old_hasher() and filter.save() == before
  expect count_seen(filter, 0, 1000) == 1000
}

test "a sample that isn't the hasher's is refused" {
  var filter = with_rows(old_hasher(), usual, 0, 1000)
  expect filter.set_hasher(new_hasher(), old_sample) fails :different_hash
  expect filter.hasher() == old_hasher()
}

test "the reports follow a new width at once, as they do after a restore" {
  var filter = with_rows(old_hasher(), usual, 0, 1000)
  saved = with_rows(new_hasher(), usual, 0, 1000).save()
  for width in 1..=64 {
    filter.set_hasher(new_hasher(width), new_sample)
    restored = Filter.restore(new_hasher(width), saved)
    expect filter.estimated_error_rate() == restored.estimated_error_rate()
    expect filter.status() == restored.status() and filter.room() == restored.room()
  }
}

// The items are borrowed text here, since hashing a member's number allocates its row.
test "taking a hasher allocates only its name, however large the filter is" {
  settings = Settings { ..usual, initial_capacity: each(1, 1_000_000) }
  var filter = Filter.new(Hasher("xxh", hash_text, sample: "ann@example.com", width: 64), settings)
  hasher = Hasher("xxh64", hash_text, sample: "sample", width: 64)
  expect sim.bytes_allocated(() => filter.set_hasher(hasher, sample: "sample")) <= 16
  expect filter.hasher() == hasher and filter.hasher().sample_hash == xxh.xxh64("sample")
}
