// Runs any mix of calls on a few filters, beside Sets that remember their items exactly.
import growing_filter { Filter, Hasher, Settings }
import ./fixtures { count_seen, identity, identity_hasher, identity_sample }
import ./helpers { empty }

type Which = Int where 0 <= it < 3
type Ceiling = Int where 200 <= it <= 6000

// Runs of items overlap often, and one can fill several layers.
type Step =
  | add_run(Which, u8, u8)
  | merge(Which, Which)
  | save_and_restore(Which)
  | set_ceiling(Which, Ceiling)
  | save_with_other_hasher(Which, Text, Int)

// `scale` multiplies the ceilings. Only one over 8,000 bytes can have a layer cut to fit it.
table Trial    | error_target: F64 | scale: Int | most_errors: Int {
  // The target allows 100 errors in 2,000, and four standard deviations are 40 more.
  whole_layers | 0.05              | 1          | 140
  cut_layers   | 1e-15             | 5          | 0
}

test "filters agree with exact sets" (ceilings: [Ceiling; 3], steps: List<Step>) {
  run(:whole_layers, ceilings, steps)
}

test "filters with cut layers agree with exact sets" (ceilings: [Ceiling; 3], steps: List<Step>) {
  start: List<Step> = [:add_run(0, 0, 255), :add_run(0, 6, 255), :add_run(0, 12, 255)]
  run(:cut_layers, ceilings, start + steps)
}

fn run(trial: Trial, first_ceilings: [Ceiling; 3], steps: [Step]) {
  var ceilings = first_ceilings.map(ceiling => ceiling * trial.scale)
  var filters = ceilings.map(max_bytes => {
    empty(Settings { error_target: trial.error_target, max_bytes, initial_capacity: 1 })
  })

  var sets = List.filled(3, Set<Int>())
  for step in steps {
    match step {
      :add_run(which, start, count) => for offset in 0..Int(count) {
        item = Int(start) * 50 + offset
        add_and_compare(edit filters[which], item)
        sets[which].add(item)
      }
      :merge(into, from) => {
        other = copy filters[from]
        filters[into].merge(other) catch :ceiling_too_low {
          needs_both = trial == :cut_layers or filters[into].status() == :target_holds
          beside = if needs_both { filters[into].memory_bytes() } else { 0 }
          expect beside + other.memory_bytes() > ceilings[into]
          continue
        }

        sets[into] = sets[into].union(sets[from])
        merged = filters[into].save()
        filters[into].merge(other)
        expect filters[into].save() == merged
      }
      :save_and_restore(which) =>
        filters[which] = Filter.restore(identity_hasher(), filters[which].save())
      :save_with_other_hasher(which, name, sample) => {
        other = Hasher(name, identity, sample, width: 32)
        filters[which].set_hasher(other, sample)
        filters[which] = Filter.restore(other, filters[which].save())

        // It goes back to the usual one, so that it can still be merged.
        filters[which].set_hasher(identity_hasher(), identity_sample)
      }
      :set_ceiling(which, ceiling) => {
        max_bytes = ceiling * trial.scale
        if max_bytes >= filters[which].memory_bytes() {
          filters[which].set_ceiling(max_bytes)
          ceilings[which] = max_bytes
        } else {
          expect filters[which].set_ceiling(max_bytes) fails :below_memory_in_use
        }
      }
    }

    for which, filter in filters { expect filter.memory_bytes() <= ceilings[which] }
  }

  for which, filter in filters {
    expect sets[which].all(item => filter.check(item) == :probably_seen)
    if filter.status() == :target_holds { expect count_seen(filter, -2000, 0) <= trial.most_errors }
  }
}

fn add_and_compare(edit filter: Filter<Int>, item: Int) {
  if filter.check(item) == :definitely_new {
    expect filter.add(item) == :definitely_new
  } else {
    before = filter.save()
    expect filter.add(item) == :probably_seen and filter.save() == before
  }
}
