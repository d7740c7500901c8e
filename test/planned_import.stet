// Asks what ceiling five million rows need, sets it, and asks both questions after every batch.
import growing_filter { Filter, Hasher, Settings }
import xxh

const rows = 5_000_000
const batch_size = 20_000

fn hash_row(row: Int) -> u64 { xxh.xxh64("member{row}@example.com") }

fn main() {
  hasher = Hasher("xxh64", hash_row, sample: -1, width: 64)
  var filter = Filter.new(hasher, Settings { error_target: 0.001, max_bytes: 1_000_000 })
  filter.set_ceiling(filter.ceiling_for(rows) else panic("no ceiling would do"))

  start = Clock.monotonic()
  var asking = 0s
  for first in 0..rows by batch_size {
    for row in first..first + batch_size { _ = filter.add(row) }

    asked = Clock.monotonic()
    if filter.room() < rows - first - 2 * batch_size { panic("the room fell short") }
    if filter.ceiling_for(500_000_000_000) is none { panic("2 TiB should do") }
    asking += Clock.monotonic() - asked
  }

  adding = Clock.monotonic() - start - asking
  Console.print("adding: {adding.ms()} ms, asking: {asking.ms()} ms")
  if filter.status() != :target_holds { panic("the target was lost") }
  if asking > adding { panic("the questions took longer than the batches") }
}
