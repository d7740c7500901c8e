// Giving a filter a new hasher in place.
import growing_filter { Filter, Hasher, Settings }
import sim
import xxh
import ./helpers { usual }

const old_sample = "member7@example.com"
const new_sample = "sample"

fn hash_text(text: Str, seed: u64) -> u64 { xxh.xxh64(text, seed) }

fn old_hasher() -> Hasher<Str> { Hasher("xxh", hash_text(_, 0), old_sample, width: 64) }

fn new_hasher(width: Int = 64) -> Hasher<Str> {
  Hasher("xxh64", hash_text(_, 0), new_sample, width)
}

fn with_rows(hasher: Hasher<Str>, from: Int, to: Int, settings: Settings = usual) -> Filter<Str> {
  var filter = Filter.new(hasher, settings)
  for row in from..to { _ = filter.add("member{row}@example.com") }
  filter
}

fn expect_seen(filter: Filter<Str>, rows: Int) {
  for row in 0..rows {
    expect filter.check("member{row}@example.com") == :probably_seen
  }
}

test "a filter with a new hasher is as if it had been made with it" {
  var filter = with_rows(old_hasher(), 0, 100_000)
  filter.set_hasher(new_hasher(), new_sample)
  expect filter.hasher() == new_hasher() and filter.settings() == usual
  expect filter.hasher().name == "xxh64" and filter.hasher().sample_hash == xxh.xxh64("sample")
  expect filter.layer_count() == 4 and filter.memory_bytes() == 482_176
  expect filter.estimated_error_rate().to_fixed(6) == "0.000164"
  expect filter.save() == with_rows(new_hasher(), 0, 100_000).save()
}

test "each save needs the hasher that the filter had at the time" {
  var filter = with_rows(old_hasher(), 0, 100_000)
  before = filter.save()
  filter.set_hasher(new_hasher(), new_sample)
  after = filter.save()

  expect_seen(Filter.restore(new_hasher(), after), 100_000)
  expect Filter.restore(old_hasher(), after) fails :saved_with_other_hash("xxh64")
  expect Filter.restore(new_hasher(), before) fails :saved_with_other_hash("xxh")

  var restored = Filter.restore(old_hasher(), before)
  restored.set_hasher(new_hasher(), new_sample)
  expect restored.save() == after
}

test "a filter can be merged once it has the other's hasher, and then take another" {
  var filter = with_rows(old_hasher(), 0, 100_000)
  other = with_rows(new_hasher(), 100_000, 200_000)
  expect filter.merge(other) fails :different_hash

  filter.set_hasher(new_hasher(), new_sample)
  filter.merge(other)
  expect_seen(filter, 200_000)
  expect filter.layer_count() == 7 and filter.memory_bytes() == 707_264

  filter.set_hasher(old_hasher(), old_sample)
  expect filter.merge(other) fails :different_hash
}

test "a hasher with a bad width is refused, and changes nothing" {
  var filter = with_rows(old_hasher(), 0, 1000)
  before = filter.save()
  width = each(0, 65, -1, Int.min_value(), Int.max_value())
  expect filter.set_hasher(new_hasher(width), each(new_sample, "another")) fails :bad_hash_width
  expect filter.hasher() == old_hasher() and filter.save() == before
}

test "a filter at its ceiling can take a new hasher" {
  var filter = with_rows(old_hasher(), 0, 800_000, Settings { ..usual, max_bytes: 1_900_000 })
  before = copy filter
  filter.set_hasher(new_hasher(), new_sample)
  for each_one in [before, Filter.restore(new_hasher(), filter.save()), filter] {
    expect each_one.layer_count() == 6 and each_one.memory_bytes() == 1_900_000
    expect each_one.status() == :ceiling_reached
  }
}

test "the same hasher changes nothing, and nor does going to another and back" {
  var filter = with_rows(old_hasher(), 0, 1000)
  before = filter.save()
  filter.set_hasher(old_hasher(), old_sample)
  expect filter.save() == before

  filter.set_hasher(new_hasher(), new_sample)
  filter.set_hasher(old_hasher(), old_sample)
  expect filter.save() == before
}

fn agree_on_samples(text: Str) -> u64 {
  hash_text(text, if text == old_sample or text == new_sample { 0 } else { 7 })
}

test "another function or seed is refused, even if it agrees on both samples" {
  var filter = with_rows(old_hasher(), 0, 1000)
  before = filter.save()
  (name, sample) = each(("xxh", old_sample), ("xxh64", new_sample))
  other = each(
    Hasher<Str>.new(name, hash_text(_, 7), sample, width: 32),
    Hasher<Str>.new(name, agree_on_samples, sample, width: 64),
  )

  expect filter.set_hasher(other, sample) fails :different_hash
  expect filter.hasher() == old_hasher() and filter.save() == before
  expect_seen(filter, 1000)
}

test "a sample that isn't the hasher's is refused" {
  var filter = with_rows(old_hasher(), 0, 1000)
  expect filter.set_hasher(new_hasher(), old_sample) fails :different_hash
  expect filter.hasher() == old_hasher()
}

test "the reports follow a new width at once, as they do after a restore" {
  var filter = with_rows(old_hasher(), 0, 1000)
  saved = with_rows(new_hasher(), 0, 1000).save()
  for width in 1..=64 {
    filter.set_hasher(new_hasher(width), new_sample)
    restored = Filter.restore(new_hasher(width), saved)
    expect filter.estimated_error_rate() == restored.estimated_error_rate()
    expect filter.status() == restored.status() and filter.room() == restored.room()
  }
}

test "taking a hasher allocates only its name, however large the filter is" {
  var filter = Filter.new(old_hasher(), Settings { ..usual, initial_capacity: each(1, 1_000_000) })
  hasher = new_hasher()
  expect sim.bytes_allocated(() => filter.set_hasher(hasher, new_sample)) <= 16
}
