// Times each call on a large filter, and checks its answers. Its argument is the number of items.
import growing_filter { Filter, Settings }
import /tests/fixtures { add_rows, count_seen, identity_hasher }

const sample_size = 2_000_000

fn timed<T, E>(name: Str, work: fn() -> T fails E) -> T fails E {
  start = Clock.monotonic()
  outcome = work()
  Console.print("{name}: {(Clock.monotonic() - start).ms()} ms")
  outcome
}

fn report(filter: Filter<Int>, count: Int) {
  seen = timed("check {count} added items", () => count_seen(filter, 0, count))
  if seen != count { panic("an added item was reported as new") }

  mistakes = timed("check {sample_size} new items", () => count_seen(filter, -sample_size, 0))
  Console.print("  {filter.layer_count()} layers, {filter.memory_bytes().with_commas()} bytes")
  Console.print("  {filter.status().name}")
  Console.print("  estimated error rate {filter.estimated_error_rate().to_fixed(6)}")
  Console.print("  measured error rate  {(F64(mistakes) / F64(sample_size)).to_fixed(6)}")
}

fn main() -> u8 {
  count = Env.args().first()?.to_int() else -1
  if count < 0 {
    Log.line("give the number of items, such as 10000000")
    return 2
  }

  hasher = identity_hasher()
  settings = Settings { error_target: 0.001, max_bytes: 4 << 30 }
  var filter = Filter.new(hasher, settings), other = Filter.new(hasher, settings)
  timed("add {count} items", () => add_rows(edit filter, 0, count))

  report(filter, count)

  saved = timed("save", () => filter.save())
  filter = timed("restore", () => Filter.restore(hasher, saved))

  add_rows(edit other, count, 2 * count)
  timed("merge with as many again", () => filter.merge(other))
  report(filter, 2 * count)
  0
}
