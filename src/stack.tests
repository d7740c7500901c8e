import splitmix

type Target = loose | usual | strict
type Count = Int where 0 <= it <= 600

fn key_of(n: Int) -> u64 { splitmix.mix(u64.wrap(n)) }

fn with_ceiling(target: Target, max_bytes: Int) -> Stack {
  error_target = match target {
    :loose => 0.9
    :usual => 0.001
    :strict => 1e-17
  }

  Stack("test", Settings { error_target, max_bytes, initial_capacity: 20 })
}

fn expect_errors_only_rise(edit stack: Stack, width: HashWidth, first: Int) {
  for n in first..first + 1500 {
    before = stack.error_rate(width).at_most()
    was_at_ceiling = stack.status(width) == :ceiling_reached
    _ = stack.add(key_of(n))

    // So `at_most` alone decides whether the errors are within the target.
    errors = stack.error_rate(width)
    expect before <= errors.at_most() and errors.estimate <= errors.at_most()
    if was_at_ceiling { expect stack.status(width) == :ceiling_reached }
  }
}

test "adding never lowers the errors or clears the ceiling, whatever was merged" (
  target: Target,
  width: HashWidth,
  spare_bytes: u16,
  counts: [Count; 3],
) {
  var stack = with_ceiling(target, 2000 + Int(spare_bytes) % 8000)
  for shard, count in counts {
    var other = with_ceiling(target, 2000)
    for n in 0..count { _ = other.add(key_of(-1 - shard * 1000 - n)) }
    stack.merge(other, width: 1)  // Any item loses the target at this width, so twins may overfill.
  }

  expect_errors_only_rise(edit stack, width, 0)
}

// Only in this state could falling errors clear it.
test "adding doesn't clear a ceiling that was reached with an overfilled layer and an open one" {
  target = each(Target.usual, :strict)
  width = each(16, 32, 64)
  var small = with_ceiling(target, 2000), n = 0
  while small.error_rate(64).estimate <= small.settings.error_target {
    _ = small.add(key_of(n))
    n += 1
  }

  var stack = with_ceiling(target, 2 * small.memory_bytes() + 1000)
  stack.merge(small, width)
  while stack.layers.size == small.layers.size {
    _ = stack.add(key_of(n))
    n += 1
  }

  expect stack.status(width) == :ceiling_reached and stack.layer_with_room() is not none
  expect_errors_only_rise(edit stack, width, n)
}

// This filter has an overfilled layer, and opens a cut one after it has reported its ceiling.
test "adding doesn't clear the ceiling by opening a cut layer, or by filling it" {
  target = each(Target.loose, :usual, :strict)
  width = each(16, 32, 64)
  var stack = with_ceiling(target, 12_000), n = 0
  while stack.error_rate(64).estimate <= stack.settings.error_target
      or not stack.layers.any(layer => layer.is_overfilled()) {
    _ = stack.add(key_of(n))
    n += 1
  }

  layer_count = stack.layers.size
  stack.set_ceiling(stack.memory_bytes() + 4500)
  expect stack.status(width) == :ceiling_reached
  expect_errors_only_rise(edit stack, width, n)
  expect stack.layers.size > layer_count and stack.has_cut_layer()
}

test "adding never lowers the errors or clears the ceiling, however that was raised" (
  target: Target,
  width: HashWidth,
  raises: [u16; 4],
) {
  var stack = with_ceiling(target, 8000), n = 0
  for raise in raises {
    // The target is lost on the way with a narrow hash, so this goes by the layers.
    while stack.layer_with_room() is not none or stack.next_shape() is not none {
      _ = stack.add(key_of(-1 - n))
      n += 1
    }

    stack.set_ceiling(stack.settings.max_bytes + 3000 + Int(raise) % 5000)
    expect_errors_only_rise(edit stack, width, 1500 * n)
  }
}
