import splitmix

const shape = Shape { level: 0, word_count: 200, probe_count: 2, mean_weight_limit: 1 << 20 }

fn Layer.error_rate(self) -> F64 { @shape.error_rate(@pass_rate()) }

fn Layer.estimated_keys(self) -> F64 { with_neighbors(@added_keys(), @pass_rate()) }

fn key_of(n: Int) -> u64 { splitmix.mix(u64(n)) }

test "an empty layer has nothing" (key: u64) {
  layer = Layer(shape)
  expect not layer.has(key) and layer.error_rate() == 0.0
}

test "a layer has every key that was added" (keys: List<u64>) {
  var layer = Layer(shape)
  for key in keys { layer.add(key) }
  expect keys.all(key => layer.has(key))
}

test "a layer is full just short of its share of the errors" {
  var layer = Layer(shape), count = 0
  while not layer.is_full() {
    layer.add(key_of(count))
    count += 1
  }

  // Room for one more item is 3.7% of this layer's weight limit, and so 7.2% of its errors.
  expect 0.928 / 256.0 < layer.error_rate() <= 1.0 / 256.0
}

test "the error rate is the share of other keys that it has" {
  var layer = Layer(shape)
  for n in 0..each(1000, 2000, 5000, 50_000) { layer.add(key_of(n)) }

  var mistakes = 0
  for n in 100_000..300_000 { mistakes += Int(layer.has(key_of(n))) }

  // The tolerance is four standard deviations.
  expected = layer.error_rate() * 200_000.0
  expect (F64(mistakes) - expected).abs() <= 4.0 * expected.sqrt()
}

// These errors are too rare for a sample to find, so this looks where they are.
test "the estimate counts the keys that share their probes with an added one" {
  probe_count = each(u8(8), 14)
  var layer = Layer(Shape { ..shape, word_count: 5000, probe_count }), keys = List<u64>()
  while not layer.is_full() {
    keys.push(key_of(keys.size))
    layer.add(keys[keys.size - 1])
  }

  var count = 0
  for key in keys {
    for steps in -20..=20 {
      count += Int(layer.has(key +% u64.wrap(steps) *% splitmix.increment))
    }
  }

  expect (layer.estimated_keys() / F64(count)).is_near(1.0, 0.02)
}

test "a layer knows how many keys it was given, from the first one to far past its limit" {
  probe_count = each(u8(1), 4, 14)
  var layer = Layer(Shape { ..shape, word_count: 2000, probe_count })
  expect layer.added_keys() == 0.0

  for count in 1..=50_000 / Int(probe_count) {
    layer.add(key_of(count))
    deviation = (F64(count) / layer.shape.bits_per_key()).sqrt()
    expect (layer.added_keys() - F64(count)).abs() <= 4.0 * deviation
  }
}

test "merged layers count the keys that they share once" {
  var layer = Layer(shape), other = Layer(shape), both = Layer(shape)
  for n in 0..600 { layer.add(key_of(n)) }
  for n in 300..900 { other.add(key_of(n)) }
  for n in 0..900 { both.add(key_of(n)) }
  layer.merge(other)
  expect layer.added_keys() == both.added_keys()
}
