// What a merge may do to a filter whose target holds, however short of room it is.
import random
import splitmix

// One shard's items overlap another's often, so that some layers have all of a twin's bits.
fn random_shard(settings: Settings, edit rng: random.Rng) -> Stack {
  var shard = Stack("test", settings), next = rng.below(4) * rng.below(3000)
  for _ in 0..=rng.below(3) {
    // The larger raises open cut layers, some of which are twins.
    raise = [0, 500, 2000, 4200, 4200, 5000][rng.below(6)]
    shard.set_ceiling(shard.memory_bytes() + raise)
    for _ in 0..rng.below(2 << rng.below(11)) {
      _ = shard.add(splitmix.mix(u64(next)))
      next += 1
    }
  }

  shard
}

fn random_stack(settings: Settings, edit rng: random.Rng) -> Stack {
  var stack = random_shard(settings, edit rng)
  stack.set_ceiling(settings.max_bytes)
  for _ in 0..rng.below(4) { stack.merge(random_shard(settings, edit rng), 64) }
  stack
}

// Two filters, of which the first has anything from no spare memory to room for both.
fn random_pair(edit rng: random.Rng) -> (Stack, Stack) {
  settings = Settings {
    error_target: [0.9, 0.01, 1e-9][rng.below(3)],
    max_bytes: 1 << 30,
    initial_capacity: [1, 100, 1000][rng.below(3)],
    shards: 8,
  }

  var ours = random_stack(settings, edit rng)
  theirs = random_stack(settings, edit rng)
  spare_bytes = theirs.layers.sum(layer => rng.below(2) * layer.shape.memory_bytes())
  ours.set_ceiling(ours.memory_bytes() + max(spare_bytes - rng.below(2), 0))
  (ours, theirs)
}

// Whether it has an overfilled layer that isn't just one of those that were merged.
fn Stack.was_overfilled(self, sources: [Layer]) -> Bool {
  @layers.any(layer => {
    layer.is_overfilled() and @layers.count(it => it == layer) > sources.count(it => it == layer)
  })
}

test "while the target holds, a merge overfills no layer, or else changes nothing" (seed: u64) {
  var rng = random.new(seed)
  for _ in 0..10 {
    (ours, theirs) = random_pair(edit rng)
    if ours.status(64) != :target_holds { continue }

    var merged = copy ours
    merged.merge(theirs, 64) catch :ceiling_too_low { expect merged == ours }
    expect not merged.was_overfilled(ours.layers + theirs.layers)
  }
}

// Merges real layers in a copy, and returns none if the merge should be refused. It decides for
// itself when to combine them, so it mustn't call `next_step`, or anything that does.
fn expected_merge(ours: Stack, theirs: Stack) -> Stack? {
  shapes = distinct_shapes(ours.layers, theirs.layers)
  if shapes.sum(shape => 8 * shape.word_count + 64) > ours.settings.max_bytes { return none }

  holds = ours.status(64) == :target_holds
  var stack = copy ours
  for layer in theirs.layers {
    // Room is made a step at a time, since a saturated twin can hide what the last step overfilled.
    twin = best_twin(stack.layers, layer)
    while twin is none and not stack.has_memory_for(layer) {
      before = copy stack.layers
      (kept, removed) = twins_to_combine(before) else panic("a layer of each shape fits")
      stack.layers[kept].merge(before[removed])
      _ = stack.layers.remove(removed)
      if holds and stack.was_overfilled(before) { return none }
    }

    sources = stack.layers + [layer]
    if twin is some(chosen) and (chosen.is_harmless or not stack.has_memory_for(layer)) {
      stack.layers[chosen.index].merge(layer)
    } else {
      stack.layers.push(layer)
    }

    if holds and stack.was_overfilled(sources) { return none }
  }

  stack
}

fn Stack.has_memory_for(self, layer: Layer) -> Bool {
  (@layers + [layer]).sum(it => 8 * it.shape.word_count + 64) <= @settings.max_bytes
}

fn try_merge(ours: Stack, theirs: Stack) -> Stack? {
  var merged = copy ours
  merged.merge(theirs, 64) catch :ceiling_too_low { return none }
  merged
}

test "a merge is refused only if it would overfill a layer while the target holds, or can't fit" (
  seed: u64,
) {
  var rng = random.new(seed)
  for _ in 0..10 {
    (ours, theirs) = random_pair(edit rng)
    expect try_merge(ours, theirs) == expected_merge(ours, theirs)
  }
}

// Raises the ceiling whenever it's reached, and adds just so many items after the last raise.
fn raised(raises: [Int], first_key: u64, last_count: Int) -> Stack {
  var stack = Stack("test", Settings { error_target: 0.001, max_bytes: 1 << 30 }), next = first_key
  stack.set_ceiling(stack.memory_bytes())
  for raise in raises {
    while stack.status(64) == :target_holds {
      _ = stack.add(splitmix.mix(next))
      next += 1
    }

    stack.set_ceiling(stack.memory_bytes() + raise)
  }

  for count in 0..last_count { _ = stack.add(splitmix.mix(next + u64(count))) }
  stack
}

// The drawn filters seldom have twins that could have been one layer.
test "twins are combined to make room, if that overfills nothing" {
  last_count = each(2, 500)
  ours = raised([5000, 5000], 0, last_count)
  theirs = raised([4500], 0, 2)
  merged = try_merge(ours, theirs)
  expect merged == expected_merge(ours, theirs) and (merged is not none) == (last_count == 2)
}
