import splitmix
import ./layer { Layer, Shape }

test "a layer's pass rate is the one that its load gives" {
  word_count = 50_000
  var layer = Layer(Shape { level: 0, word_count, probe_count: 1, mean_weight_limit: 1 << 20 })
  for count in 1..=20 * word_count {
    layer.add(splitmix.mix(u64(count)))
    if count % word_count == 0 {
      expect (load_at(layer.pass_rate()) * F64(word_count) / F64(count)).is_near(1.0, 0.01)
    }
  }
}

// A forecast of a few more items goes by the slope, and not by the rate itself.
test "the pass rate rises as the formula does, over any short range of loads" (part: u16) {
  load = 20.0 * (F64(part) / 65_536.0).powi(2)
  rise = pass_rate_at(load + 0.001) - pass_rate_at(load)
  expect (rise / (exact_pass_rate(load + 0.001) - exact_pass_rate(load))).is_near(1.0, 0.003)
}

test "a load is found again from its pass rate" (part: u16) {
  load = 32.0 * F64(part) / 65_536.0
  expect load_at(pass_rate_at(load)).is_near(load, 1e-9)
}

expect pass_rate_at(0.0) == 0.0 and load_at(0.0) == 0.0
