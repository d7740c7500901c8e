import ./layer { Layer, Shape }

const one_percent = Settings { error_target: 0.01, max_bytes: 1 << 20 }

test "a target that isn't a chance, or that no hash could meet, is refused" {
  error_target = each(0.0, -0.1, 1.0, 5.0, 1e-20, F64.nan(), F64.infinity())
  expect Settings { ..one_percent, error_target }.first_shape() fails :bad_error_target
}

test "an initial capacity or a count of shards below 1 is refused" {
  count = each(0, -1, Int.min_value())
  expect Settings {
    ..one_percent,
    initial_capacity: count,
  }.first_shape() fails :bad_initial_capacity

  expect Settings { ..one_percent, shards: count }.first_shape() fails :bad_shards
}

test "the first layer has to fit under the ceiling" {
  needed = one_percent.first_shape().memory_bytes()
  expect Settings { ..one_percent, max_bytes: needed }.first_shape() == one_percent.first_shape()
  expect Settings {
    ..one_percent,
    max_bytes: each(needed - 1, 0, -1),
  }.first_shape() fails :ceiling_too_low

  huge = Settings { ..one_percent, initial_capacity: Int.max_value(), max_bytes: Int.max_value() }
  expect huge.first_shape() fails :ceiling_too_low
}

fn rate_when_full(shape: Shape) -> F64 {
  (F64(shape.mean_weight_limit) / F64(64).powi(4)).powi(shape.probe_count)
}

test "each layer is larger and stricter, and all those of all the shards meet the target" {
  settings = Settings {
    error_target: each(0.999, 0.5, 0.01, 1e-6, 1e-12, collision_rate),
    max_bytes: Int.max_value(),
    initial_capacity: each(1, 1000, 1_000_000_000),
    shards: each(1, 2, 100, Int.max_value()),
  }

  var last = settings.first_shape()
  var total = rate_when_full(last)
  while settings.shape(last.level + 1) is some(next) {
    expect next.word_count == 2 * last.word_count
    expect rate_when_full(next) < rate_when_full(last)
    total += rate_when_full(next)
    last = next
  }

  expect last.word_count > 1 << 37
  expect total * F64(settings.shards) < settings.error_target
}

test "even the smallest layers have room for an item" {
  settings = Settings {
    ..one_percent,
    error_target: F64(1).ldexp(-each(1..=64)),
    initial_capacity: 1,
  }

  for level in 0..3 {
    expect settings.shape(level) is some(shape) and not Layer(shape).is_full()
  }
}

// The plan as the first version worked it out. A saved filter whose layers have other shapes is
// refused, so this must never change, or share code with the real one.
fn first_version_shape(settings: Settings, level: Size) -> Shape? {
  first_share = settings.error_target / F64(settings.shards) * 0.125
  first_probes = F64(first_version_probes(first_share))
  first_words = ((F64(settings.initial_capacity) / 10.0 + 4.0) * first_probes).ceil()
  word_count = try first_words.ldexp(level).to_int(1, 1 << 38)

  share = first_share * F64(0.875).powi(level)
  probe_count = first_version_probes(share)
  limit =
    (share.pow(1.0 / F64(probe_count)) * 16_777_216.0).to_int() else panic("it isn't a chance")
  Shape { level, word_count, probe_count, mean_weight_limit: u32(limit) }
}

fn first_version_probes(share: F64) -> u8 {
  var count: u8 = 1
  while F64(0.0625).powi(count) > share { count += 1 }
  count
}

fn expect_first_version_shapes(settings: Settings) {
  for level in 0..=40 {
    expect settings.shape(level) == first_version_shape(settings, level)
  }
}

type Positive = Int where it >= 1
type Halvings = Int where 1 <= it <= 64

test "any settings give the first version's shapes" (
  halvings: Halvings,
  fraction: u32,
  initial_capacity: Positive,
  shards: Positive,
) {
  error_target = (1.0 + F64(fraction).ldexp(-32)).ldexp(-halvings)
  expect_first_version_shapes(Settings { ..one_percent, error_target, initial_capacity, shards })
}

// These are the nearest to the ranges that `shape` holds its numbers to.
test "the smallest layers have the first version's shapes, at each step in their probes" {
  for halvings in 1..=64 {
    for nudge in [1.0, 1.0 + F64.epsilon(), 1.0 / 0.875, 1.99] {
      for shards in [1, 2, Int.max_value()] {
        error_target = nudge.ldexp(-halvings)
        expect_first_version_shapes(Settings {
          ..one_percent,
          error_target,
          initial_capacity: 1,
          shards,
        })
      }
    }
  }
}

test "a layer whose weight wouldn't fit in an Int is refused" {
  huge = Settings { ..one_percent, initial_capacity: 1 << 46, max_bytes: Int.max_value() }
  expect huge.first_shape() fails :ceiling_too_low
}

// Opens layers under a ceiling that's raised by these steps in turn, whenever it's used up.
fn expect_to_keep_to_one_share(first_settings: Settings, steps: [Int], layer_count: Int) {
  var settings = first_settings
  first = settings.first_shape()
  var growth = Growth {
    level: 0,
    level_words: first.word_count,
    memory_bytes: first.memory_bytes(),
  }

  var total = rate_when_full(first), opened = 0, raised = 0
  settings.max_bytes = growth.memory_bytes
  while opened < layer_count and growth.memory_bytes < 1 << 40 {
    shape = settings.next_shape(growth) else {
      expect settings.max_bytes - growth.memory_bytes <= max(4096, settings.max_bytes / 100)
      settings.max_bytes += max(steps[raised % steps.size], settings.max_bytes / 2000)
      raised += 1
      continue
    }

    expect settings.allows(shape) and shape.has_room_for_an_item()
    growth = growth.with_layer(shape)
    total += rate_when_full(shape)
    opened += 1
    expect growth.memory_bytes <= settings.max_bytes
    expect total * F64(settings.shards) < settings.error_target
  }
}

// At a target of 0.6, the capacity of 450,000 gives cuts whose limits have to be raised.
test "a ceiling that's raised by the least that opens a layer never spends over a shard's part" {
  settings = Settings {
    error_target: each(0.999, 0.6, 0.001, collision_rate),
    max_bytes: Int.max_value(),
    initial_capacity: each(1, 10_000, 450_000),
    shards: each(1, 3),
  }

  expect_to_keep_to_one_share(settings, [1], layer_count: 3000)
}

test "a ceiling that's raised in any steps never spends over a shard's part" (
  halvings: Halvings,
  capacity: u16,
  steps: [u32; 5],
) {
  settings = Settings {
    error_target: F64(1.99).ldexp(-halvings),
    max_bytes: Int.max_value(),
    initial_capacity: Int(capacity) + 1,
    shards: 1,
  }

  expect_to_keep_to_one_share(settings, steps.map(step => Int(step) + 1), layer_count: 100)
}

// A saved filter whose cut layers have other shapes is refused, so this must never change.
test "a cut layer has its level's probes, and errors in proportion to its words" {
  settings = Settings { error_target: 0.001, max_bytes: 1_900_000 }
  growth = Growth { level: 4, level_words: 64_256, memory_bytes: 996_288 }
  shape = settings.next_shape(growth) else panic("there's room")
  expect shape
    == Shape { level: 5, word_count: 112_956, probe_count: 4, mean_weight_limit: 1_222_337 }

  whole = settings.shape(5) else panic("it isn't too large")
  expect (rate_when_full(shape) / rate_when_full(whole)).is_near(112_956.0 / 128_512.0, 1e-5)
}

// The proofs stop at 1,008 GiB for a filter whose last level was cut. Filters from there to 1 TiB
// are too large to make, so these tests grow only their shapes.
const gib = 1 << 30
const tib = 1 << 40

fn growth_of(shapes: [Shape]) -> Growth {
  level = shapes.map(shape => shape.level).max() else panic("a filter has a layer")
  Growth {
    level,
    level_words: shapes.sum(shape => if shape.level == level { shape.word_count } else { 0 }),
    memory_bytes: shapes.sum(shape => shape.memory_bytes()),
  }
}

// The layers of a filter that uses up each of these ceilings in turn.
fn grown_through(settings: Settings, ceilings: [Int]) -> List<Shape> {
  var shapes: List<Shape> = [settings.first_shape()]
  var growth = growth_of(shapes)
  for max_bytes in ceilings {
    if max_bytes < growth.memory_bytes { continue }
    moved = Settings { ..settings, max_bytes }
    while moved.next_shape(growth) is some(shape) {
      shapes.push(shape)
      growth = growth.with_layer(shape)
    }
  }

  shapes
}

// The ceiling is only reported if there's no layer to open, or the largest can't be doubled.
fn expect_no_ceiling_at_a_third(settings: Settings, shapes: [Shape]) {
  growth = growth_of(shapes)
  expect growth.memory_bytes <= tib and shapes.all(shape => 16 * shape.word_count <= 2 * tib)
  for max_bytes in [3 * growth.memory_bytes, Int.max_value()] {
    expect Settings { ..settings, max_bytes }.next_shape(growth) is not none
  }
}

// Settings whose layer at this level has about so many bytes. Their first has 3 probes.
fn with_level_of(level: Size, bytes: Int) -> Settings {
  initial_capacity = max((((bytes / 8) >> level).ceil_div(3) - 4) * 10, 1)
  Settings { ..one_percent, max_bytes: Int.max_value(), initial_capacity }
}

// The nearer a last level is to 1 TiB, the sooner its rest could be skipped.
test "a filter of up to 1 TiB whose last level was cut can grow, alone or after a merge" {
  level = each(1, 2, 6, 7, 20, 26)
  settings = with_level_of(level, tib + each(8 << level, gib))
  last_ceiling = each(1022 * gib, tib)

  // Stopping just short of each level's end skips its rest, which leaves more for the last level.
  var ceilings: List<Int> = [settings.first_shape().memory_bytes()]
  for earlier in 1..level {
    whole = settings.shape(earlier) else panic("it's under 1 TiB")
    used = growth_of(grown_through(settings, ceilings)).memory_bytes
    ceilings.push(used + whole.memory_bytes() - whole.memory_bytes() / 65)
  }

  shapes = grown_through(settings, ceilings + [last_ceiling])
  growth = growth_of(shapes)
  expect growth.memory_bytes > 1008 * gib and settings.shape(growth.level + 1) is none
  expect_no_ceiling_at_a_third(settings, shapes)

  // A small filter fits beside it, unless their first layers are already too large for that.
  merged = shapes + grown_through(settings, [tib - growth.memory_bytes])
  if growth_of(merged).memory_bytes <= tib { expect_no_ceiling_at_a_third(settings, merged) }
}

type Level = Int where 2 <= it <= 33

// In 65,536ths of the last ceiling.
fn ceilings_up_to(last: Int, earlier: [u16]) -> List<Int> {
  earlier.sorted().map(share => (last * Int(share)) >> 16) + [last]
}

test "a filter of nearly 1 TiB can grow, whatever its first layer and its ceilings were" (
  level: Level,
  excess: u16,
  shortfall: u32,
  earlier: List<u16>,
) {
  settings = with_level_of(level, tib + (Int(excess) << 24))
  shapes = grown_through(settings, ceilings_up_to(tib - Int(shortfall), earlier))
  expect growth_of(shapes).memory_bytes > 1008 * gib
  expect_no_ceiling_at_a_third(settings, shapes)
}

test "a merge of two filters of up to 1 TiB together can grow, whether or not twins are combined" (
  level: Level,
  excess: u16,
  share: u16,
  earlier: [List<u16>; 2],
) {
  settings = with_level_of(level + 1, tib + (Int(excess) << 24))
  least = settings.first_shape().memory_bytes()
  our_ceiling = least + (((tib - 2 * least) * Int(share)) >> 16)
  ours = grown_through(settings, ceilings_up_to(our_ceiling, earlier[0]))
  theirs = grown_through(settings, ceilings_up_to(tib - our_ceiling, earlier[1]))

  expect growth_of(ours + theirs).memory_bytes > 1008 * gib
  expect_no_ceiling_at_a_third(settings, ours + theirs)
  expect_no_ceiling_at_a_third(settings, ours + theirs.filter(shape => not ours.has(shape)))
}

// A restore doesn't ask for the earlier levels, so this is why the proofs can't go further.
test "nearly all of a last level, with no other layer, is allowed and can't grow" {
  settings = with_level_of(1, tib + gib)
  whole = settings.shape(1) else panic("it's under 2 TiB")
  alone = cut(whole, 1010 * gib / 8)
  expect settings.allows(alone) and settings.next_shape(growth_of([alone])) is none
}
