// Asks what ceiling five million rows need, sets it, and asks both questions after every batch.
import growing_filter { Filter, Settings }
import /tests/fixtures { add_rows, member_hasher }

const rows = 5_000_000
const batch_size = 20_000

fn main() {
  var filter = Filter.new(member_hasher(), Settings { error_target: 0.001, max_bytes: 1_000_000 })
  filter.set_ceiling(filter.ceiling_for(rows) else panic("no ceiling would do"))

  start = Clock.monotonic()
  var asking = 0s
  for first in 0..rows by batch_size {
    add_rows(edit filter, first, first + batch_size)

    asked = Clock.monotonic()
    if filter.room() < rows - first - 2 * batch_size { panic("the room fell short") }
    if filter.ceiling_for(500_000_000_000) is none { panic("2 TiB should do") }
    asking += Clock.monotonic() - asked
  }

  adding = Clock.monotonic() - start - asking
  Console.print("adding: {adding.ms()} ms, asking: {asking.ms()} ms")
  if filter.status() != :target_holds { panic("the target was lost") }
  if asking > adding { panic("the questions took longer than the batches") }
}
