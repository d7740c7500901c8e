// Times each call on a large filter, and checks its answers. Its argument is the number of items.
import growing_filter { Filter, Hasher, Settings }

const sample_size = 2_000_000

fn row_hash(row: Int) -> u64 { u64.wrap(row) }

fn timed<T, E>(name: Str, work: fn() -> T fails E) -> T fails E {
  start = Clock.monotonic()
  outcome = work()
  Console.print("{name}: {(Clock.monotonic() - start).ms()} ms")
  outcome
}

fn count_seen(filter: Filter<Int>, from: Int, to: Int) -> Int {
  var count = 0
  for row in from..to { count += Int(filter.check(row) == :probably_seen) }
  count
}

fn report(filter: Filter<Int>, count: Int) {
  seen = timed("check {count} added items", () => count_seen(filter, 0, count))
  if seen != count { panic("an added item was reported as new") }

  mistakes = timed("check {sample_size} new items", () => count_seen(filter, -sample_size, 0))
  Console.print("  {filter.layer_count()} layers, {filter.memory_bytes().with_commas()} bytes")
  Console.print("  {filter.status().name}")
  Console.print("  estimated error rate {filter.estimated_error_rate().to_fixed(6)}")
  Console.print("  measured error rate  {(F64(mistakes) / F64(sample_size)).to_fixed(6)}")
}

fn main() -> u8 {
  count = Env.args().first()?.to_int() else -1
  if count < 0 {
    Log.line("give the number of items, such as 10000000")
    return 2
  }

  hasher = Hasher("row number", row_hash, sample: 1, width: 64)
  settings = Settings { error_target: 0.001, max_bytes: 4 << 30 }
  var filter = Filter.new(hasher, settings), other = Filter.new(hasher, settings)
  timed("add {count} items", () => {
    for row in 0..count { _ = filter.add(row) }
  })

  report(filter, count)

  saved = timed("save", () => filter.save())
  filter = timed("restore", () => Filter.restore(hasher, saved))

  for row in count..2 * count { _ = other.add(row) }
  timed("merge with as many again", () => filter.merge(other))
  report(filter, 2 * count)
  0
}
