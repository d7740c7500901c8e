// How a layer's pass rate follows from its load, which is how many probes a word has taken on
// average. That's the same for every layer, so it's worked out once, when the package is built.

// The steps grow with the load, since the pass rate bends most in a nearly empty layer.
const step_count = 4096

// That passes over half of all probes. No layer's limit is over a quarter.
const max_load = 32.0

const pass_rates: List<F64> = List.filled_by(step_count + 1, step => exact_pass_rate(load_of(step)))

fn load_of(step: Int) -> F64 { max_load * (F64(step) / F64(step_count)).powi(2) }

pub fn pass_rate_at(load: F64) -> F64 {
  step = ((load / max_load).sqrt() * F64(step_count)).to_int_clamped(0, step_count - 1)
  part = (load - load_of(step)) / (load_of(step + 1) - load_of(step))
  pass_rates[step] + part * (pass_rates[step + 1] - pass_rates[step])
}

pub fn load_at(pass_rate: F64) -> F64 {
  step = pass_rates[1..step_count].partition_point(rate => rate <= pass_rate)
  part = (pass_rate - pass_rates[step]) / (pass_rates[step + 1] - pass_rates[step])
  load_of(step) + part * (load_of(step + 1) - load_of(step))
}

// A probe fails if any of its bits is clear. This counts that by inclusion and exclusion, over each
// set of its bits.
fn exact_pass_rate(load: F64) -> F64 {
  // How many of the 64^4 masks have one, two, three and four different bits.
  masks = [64.0, 7.0 * 64.0 * 63.0, 6.0 * 64.0 * 63.0 * 62.0, 64.0 * 63.0 * 62.0 * 61.0]

  var total = 0.0
  for bits in 1..=4 {
    var sets = 1.0
    for size in 1..=bits {
      // The sign alternates with the size of the set.
      sets *= -F64(bits - size + 1) / F64(size)
      touching_probes = load * (1.0 - (1.0 - F64(size) / 64.0).powi(4))
      total += masks[bits - 1] * sets * (-touching_probes).expm1()
    }
  }

  total / F64(64).powi(4)
}
