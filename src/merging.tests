// What a merge may do to a filter whose target holds, however short of room it is.
import random
import splitmix

// One shard's items overlap another's often, so that some layers have all of a twin's bits.
fn random_shard(settings: Settings, edit rng: random.Rng) -> Stack {
  var shard = Stack("test", settings), next = rng.below(4) * rng.below(3000)
  for _ in 0..=rng.below(3) {
    // The larger raises open cut layers, some of which are twins.
    raise = [0, 500, 2000, 4200, 4200, 5000][rng.below(6)]
    shard.set_ceiling(shard.memory_bytes() + raise)
    for _ in 0..rng.below(2 << rng.below(11)) {
      _ = shard.add(splitmix.mix(u64(next)))
      next += 1
    }
  }

  shard
}

fn random_stack(settings: Settings, edit rng: random.Rng) -> Stack {
  var stack = random_shard(settings, edit rng)
  stack.set_ceiling(settings.max_bytes)
  for _ in 0..rng.below(4) { stack.merge(random_shard(settings, edit rng)) }
  stack
}

// Two filters, of which the first has anything from no spare memory to room for both.
fn random_pair(edit rng: random.Rng) -> (Stack, Stack) {
  settings = Settings {
    error_target: [0.9, 0.01, 1e-9][rng.below(3)],
    max_bytes: 1 << 30,
    initial_capacity: [1, 100, 1000][rng.below(3)],
    shards: 8,
  }

  var ours = random_stack(settings, edit rng)
  theirs = random_stack(settings, edit rng)
  spare_bytes = theirs.layers.sum(layer => rng.below(2) * layer.shape.memory_bytes())
  ours.set_ceiling(ours.memory_bytes() + max(spare_bytes - rng.below(2), 0))
  (ours, theirs)
}

// Whether it has a layer that's past its share, and that neither filter had before the merge.
fn Stack.was_overfilled(self, ours: Stack, theirs: Stack) -> Bool {
  @layers.any(layer => {
    layer.is_overfull() and not ours.layers.has(layer) and not theirs.layers.has(layer)
  })
}

test "while the target holds, a merge overfills no layer, or else changes nothing" (seed: u64) {
  var rng = random.new(seed)
  for _ in 0..10 {
    (ours, theirs) = random_pair(edit rng)
    if ours.status(64) != :target_holds { continue }

    var merged = copy ours
    merged.merge(theirs) catch :ceiling_too_low { expect merged == ours }
    expect not merged.was_overfilled(ours, theirs)
  }
}
