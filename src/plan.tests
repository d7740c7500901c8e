import ./layer { Layer, Shape }

const usual = Settings { error_target: 0.01, max_bytes: 1 << 20 }

test "a target that isn't a chance, or that no hash could meet, is refused" {
  error_target = each(0.0, -0.1, 1.0, 5.0, 1e-20, F64.nan(), F64.infinity())
  expect Settings { ..usual, error_target }.first_shape() fails :bad_error_target
}

test "counts below 1 are refused" {
  count = each(0, -1, Int.min_value())
  expect Settings { ..usual, initial_capacity: count }.first_shape() fails :bad_initial_capacity
  expect Settings { ..usual, shards: count }.first_shape() fails :bad_shards
}

test "the first layer has to fit under the ceiling" {
  needed = usual.first_shape().memory_bytes()
  expect Settings { ..usual, max_bytes: needed }.first_shape() == usual.first_shape()
  expect Settings {
    ..usual,
    max_bytes: each(needed - 1, 0, -1),
  }.first_shape() fails :ceiling_too_low

  huge = Settings { ..usual, initial_capacity: Int.max_value(), max_bytes: Int.max_value() }
  expect huge.first_shape() fails :ceiling_too_low
}

fn rate_when_full(shape: Shape) -> F64 {
  (F64(shape.mean_weight_limit) / F64(64).powi(4)).powi(shape.probe_count)
}

test "each layer is larger and stricter, and all those of all the shards meet the target" {
  settings = Settings {
    error_target: each(0.999, 0.5, 0.01, 1e-6, 1e-12, collision_rate),
    max_bytes: Int.max_value(),
    initial_capacity: each(1, 1000, 1_000_000_000),
    shards: each(1, 2, 100, Int.max_value()),
  }

  var last = settings.first_shape()
  var total = rate_when_full(last)
  while settings.shape(last.level + 1) is some(next) {
    expect next.word_count == 2 * last.word_count
    expect rate_when_full(next) < rate_when_full(last)
    total += rate_when_full(next)
    last = next
  }

  expect last.word_count > 1 << 47
  expect total * F64(settings.shards) < settings.error_target
}

test "even the smallest layers have room for an item" {
  settings = Settings { ..usual, error_target: F64(1).ldexp(-each(1..=64)), initial_capacity: 1 }
  for level in 0..3 {
    expect settings.shape(level) is some(shape) and not Layer(shape).is_full()
  }
}
