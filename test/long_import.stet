// Runs ten million items through a filter, which takes it to its ceiling and beyond.
import growing_filter { Filter, Settings }
import /tests/fixtures { add_rows, identity_hasher }

const count = 10_000_000
const settings = Settings { error_target: 0.001, max_bytes: 20_000_000 }

fn main() {
  var filter = Filter.new(identity_hasher(), settings)
  var added = 0, mistakes = 0
  while added < count and filter.status() == :target_holds {
    for row in added..added + 1000 { mistakes += Int(filter.add(row) == :probably_seen) }
    added += 1000
  }

  if added < 5_000_000 { panic("only {added} items fit under the ceiling") }
  if F64(mistakes) > F64(added) * settings.error_target { panic("{mistakes} errors in {added}") }

  add_rows(edit filter, added, count)
  if filter.status() != :ceiling_reached { panic("the ceiling wasn't reported") }
  if filter.memory_bytes() > settings.max_bytes { panic("the ceiling was broken") }

  restored = Filter.restore(filter.hasher(), filter.save())
  for row in 0..count {
    if restored.check(row) == :definitely_new { panic("row {row} was forgotten") }
  }
}
