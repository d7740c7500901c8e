// Merges a thousand shards in each way that a user might. No call on whole filters should take much
// longer than adding their items did, which also allows for the speed of the machine.
import growing_filter { Filter, Settings }
import /tests/fixtures { identity_hasher, identity_sample }

const shards = 1000
const settings = Settings { error_target: 0.001, max_bytes: 1 << 30, shards }

// These leave the second layer with room for another like it, just too full for that, and nearly
// full. The middle case takes the most reading to tell whether two layers can be combined.
const shard_sizes = [17_000, 24_000, 30_000]

fn merged(filters: [Filter<Int>], max_bytes: Int = settings.max_bytes) -> Filter<Int> {
  var all = Filter.new(filters[0].hasher(), Settings { ..settings, max_bytes })
  for filter in filters { all.merge(filter) }
  all
}

// Returns whether the work was quick, and panics if its filter lacks an item from any shard.
fn is_quick<E>(name: Str, filling: Duration, size: Int, work: fn() -> Filter<Int> fails E) -> Bool
    fails E {
  start = Clock.monotonic()
  filter = work()
  taken = Clock.monotonic() - start
  Console.print("  {name}: {taken.ms()} ms")

  for row in 0..shards * size by 9973 {
    if filter.check(row) == :definitely_new { panic("row {row} was forgotten") }
  }

  taken <= filling * 2
}

fn are_all_quick(size: Int) -> Bool {
  start = Clock.monotonic()
  var filters = List.filled(shards, Filter.new(identity_hasher(), settings))
  for row in 0..shards * size { _ = filters[row / size].add(row) }
  filling = Clock.monotonic() - start
  Console.print("adding {size} items to each shard: {filling.ms()} ms")

  halves = [merged(filters[..shards / 2]), merged(filters[shards / 2..])]
  all = merged(halves)
  were_quick = [
    is_quick("one at a time", filling, size, () => merged(filters)),
    is_quick("two halves", filling, size, () => merged(halves)),
    is_quick("the whole, twice", filling, size, () => merged([all, all])),
    is_quick("half again, with no room", filling, size, () => {
      merged([all, halves[1]], all.memory_bytes())
    }),
    is_quick("saved and restored", filling, size, () => Filter.restore(all.hasher(), all.save())),
  ].all(was_quick => was_quick)

  // Only a filter that has lost its target overfills layers, and at this width any item loses it.
  for edit filter in filters {
    filter.set_hasher(identity_hasher(width: 1), identity_sample)
  }

  is_quick("past the ceiling", filling, size, () => merged(filters, all.memory_bytes() / 2))
    and were_quick
}

fn main() {
  for size in shard_sizes {
    if not are_all_quick(size) { panic("a call took far longer than adding every item") }
  }
}
