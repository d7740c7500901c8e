// Runs any mix of calls on a few filters, beside Sets that remember their items exactly.
import growing_filter { Filter, Settings }
import ./helpers { count_seen, empty, hasher }

type Which = Int where 0 <= it < 3
type Ceiling = Int where 200 <= it <= 6000

// Runs of items overlap often, and one can fill several layers.
type Step =
  | add_run(Which, u8, u8)
  | merge(Which, Which)
  | save_and_restore(Which)
  | set_ceiling(Which, Ceiling)

test "filters agree with exact sets" (first_ceilings: [Ceiling; 3], steps: List<Step>) {
  var ceilings = first_ceilings
  var filters = ceilings.map(max_bytes => {
    empty(Settings { error_target: 0.05, max_bytes, initial_capacity: 1 })
  })

  var sets = List.filled(3, Set<Int>())
  for step in steps {
    match step {
      :add_run(which, start, count) => for offset in 0..Int(count) {
        item = Int(start) * 50 + offset
        add_and_compare(edit filters[which], item)
        sets[which].add(item)
      }
      :merge(into, from) => {
        other = copy filters[from]
        filters[into].merge(other) catch :ceiling_too_low {
          expect other.memory_bytes() > ceilings[into]
          continue
        }

        sets[into] = sets[into].union(sets[from])
        merged = filters[into].save()
        filters[into].merge(other)
        expect filters[into].save() == merged
      }
      :save_and_restore(which) => filters[which] = Filter.restore(hasher(), filters[which].save())
      :set_ceiling(which, max_bytes) => if max_bytes >= filters[which].memory_bytes() {
        filters[which].set_ceiling(max_bytes)
        ceilings[which] = max_bytes
      } else {
        expect filters[which].set_ceiling(max_bytes) fails :below_memory_in_use
      }
    }

    for which, filter in filters { expect filter.memory_bytes() <= ceilings[which] }
  }

  for which, filter in filters {
    expect sets[which].all(item => filter.check(item) == :probably_seen)

    // The target allows 100 of these, and four standard deviations are 40 more.
    if filter.status() == :target_holds { expect count_seen(filter, -2000, 0) <= 140 }
  }
}

fn add_and_compare(edit filter: Filter<Int>, item: Int) {
  if filter.check(item) == :definitely_new {
    expect filter.add(item) == :definitely_new
  } else {
    before = filter.save()
    expect filter.add(item) == :probably_seen and filter.save() == before
  }
}
