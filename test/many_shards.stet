// Merges a thousand shards, and compares the time that takes with the time that filling them took.
import growing_filter { Filter, Hasher, Settings }

const shards = 1000
const items_per_shard = 30_000

fn row_hash(row: Int) -> u64 { u64.wrap(row) }

fn timed<E>(work: fn() fails E) -> Duration fails E {
  start = Clock.monotonic()
  work()
  Clock.monotonic() - start
}

fn main() {
  settings = Settings { error_target: 0.001, max_bytes: 1 << 30, shards }
  empty = Filter.new(Hasher { name: "row number", hash: row_hash }, settings)
  var filters = List.filled(shards, empty)
  filling = timed(() => {
    for row in 0..shards * items_per_shard { _ = filters[row / items_per_shard].add(row) }
  })

  var all = copy empty
  merging = timed(() => {
    for filter in filters { all.merge(filter) }
  })

  Console.print("filling took {filling}, and merging took {merging}")
  if merging > filling * 2 { panic("merging took far longer than adding every item") }
}
