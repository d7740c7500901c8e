// Counts the errors that filters really make, at loose and strict targets, as they grow, merge and
// pass the ceiling. Each is held to its estimate, and to its target while that's said to hold.
import growing_filter { Filter, Hasher, Settings }
import /tests/fixtures { add_rows, count_seen, fill_up, identity_hasher, with_rows }

const targets = [0.9, 0.5, 0.1, 0.01, 0.001, 0.0001, 1e-9]

// The layers' errors aren't quite independent, so the estimate may be off by this share.
const estimate_tolerance = 0.03

fn high_bits(row: Int) -> u64 { u64.wrap(row).reverse_bits() }

data Sample { rate: F64, margin: F64 }

// Tries enough new items to see 100 errors, if it can. The margin is four standard deviations.
fn sample(filter: Filter<Int>) -> Sample {
  estimate = filter.estimated_error_rate()
  size = (100.0 / estimate).to_int_clamped(300_000, 1_500_000)
  Sample {
    rate: F64(count_seen(filter, -size, 0)) / F64(size),
    margin: 4.0 * (estimate * (1.0 - estimate) / F64(size)).sqrt(),
  }
}

fn expect_that(holds: Bool, problem: Str, filter: Filter<Int>) {
  if holds { return }
  Log.line("{problem}: {filter.settings()}, estimated {filter.estimated_error_rate()}")
  panic("a filter broke its promise")
}

fn judge(stage: Str, filter: Filter<Int>, shares_items: Bool = false) {
  Sample { rate, margin } = sample(filter)
  if filter.status() == :target_holds {
    is_met = rate <= filter.settings().error_target + margin
    expect_that(is_met, "{stage}, the target was missed with {rate}", filter)
  }

  estimate = filter.estimated_error_rate()
  allowed = margin + estimate_tolerance * estimate
  expect_that(rate <= estimate + allowed, "{stage}, the estimate was under {rate}", filter)

  // Layers that have many of the same items make the same errors, which the estimate counts twice.
  if shares_items { return }
  expect_that(rate >= estimate - allowed, "{stage}, the estimate was over {rate}", filter)
}

fn merge_shards(hasher: Hasher<Int>, settings: Settings, overlap: Int) {
  size = 8000
  var filter = Filter.new(hasher, settings)
  for shard in 0..settings.shards {
    first = shard * (size - overlap)
    filter.merge(with_rows(hasher, settings, first, first + size))
  }

  expect_that(filter.status() == :target_holds, "the shards didn't keep the target", filter)
  judge("with every shard merged", filter, shares_items: overlap > 0)
}

// Merges more filters than were planned, for as long as the target is said to hold.
fn merge_too_many(hasher: Hasher<Int>, settings: Settings) {
  size = 5200
  var filter = Filter.new(hasher, settings)
  for shard in 0..100 {
    var merged = copy filter
    merged.merge(with_rows(hasher, settings, shard * size, (shard + 1) * size))
    if merged.status() != :target_holds {
      judge("at the last merge that kept the target", filter)
      judge("at the first merge that lost it", merged)
      return
    }

    filter = merged
  }

  expect_that(false, "100 merges were said to keep the target", filter)
}

fn pass_the_ceiling(hasher: Hasher<Int>, settings: Settings) {
  var filter = Filter.new(hasher, settings)
  count = fill_up(edit filter, 0)

  // Every layer is now full, so this is the most errors that growing alone can lead to.
  Sample { rate, margin } = sample(filter)
  expect_that(filter.status() == :ceiling_reached, "the target was lost early", filter)
  expect_that(rate <= settings.error_target + margin, "full layers gave {rate}", filter)

  filter.merge(with_rows(hasher, settings, count, count + count / 2))
  judge("after a merge at the ceiling", filter)

  add_rows(edit filter, 2 * count, 3 * count)
  judge("past the ceiling", filter)
}

fn main() {
  for error_target in targets {
    for (initial_capacity, shards, hasher) in [
      (1, 3, Hasher("high bits", high_bits, sample: 1, width: 64)),
      (1000, 1, identity_hasher()),
    ] {
      settings = Settings { error_target, max_bytes: 1 << 30, initial_capacity, shards }
      merge_shards(hasher, settings, overlap: 0)
      if shards > 1 { merge_shards(hasher, settings, overlap: 6000) }
      merge_too_many(hasher, settings)
      pass_the_ceiling(hasher, Settings { ..settings, max_bytes: 200_000 })
    }
  }
}
