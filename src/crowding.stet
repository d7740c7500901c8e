// How much sooner a layer fills because of the errors that the others make.
//
// A key's probes fall at the same relative places in every layer, and it's only added if no layer
// has it. So new keys crowd into the places where the other layers' words are emptiest, and a
// crowded word gains weight faster. That's under 1% at ordinary targets. Beside a layer that
// mistakes 85% of new keys, it's up to a sixth of the items.

import ./layer { Shape }

// How unevenly a layer lets new keys by, from one place to another. Several layers' figures add up.
//
// It's the variance of that chance over its mean squared, but for a constant factor, if the chance
// that a word passes a probe varies in proportion to pass_rate * (1 - pass_rate).
pub fn unevenness(shape: Shape, pass_rate: F64) -> F64 {
  other_probes_pass = pass_rate.powi(Int(shape.probe_count) - 1)
  sensitivity = F64(shape.probe_count) * other_probes_pass / (1.0 - shape.error_rate(pass_rate))

  // A few words can be far less alike than usual.
  chance = 1.0 + 6.0 / F64(shape.word_count).sqrt()
  sensitivity * sensitivity * pass_rate * (1.0 - pass_rate) * chance
}

// At most how many times fewer items take a layer from one pass rate to another, than would if they
// were spread evenly.
//
// The curve was fitted to lie just above what was counted in layers of 1 to 16 probes, beside ones
// that made up to 99.7% errors. tests/crowding.tests checks the room that it gives.
pub fn crowding(others_unevenness: F64, shape: Shape, from_rate: F64, to_rate: F64) -> F64 {
  felt = others_unevenness / F64(shape.probe_count).powi(2)
  most = 0.075 * felt / min((1.0 + felt).sqrt().sqrt(), 2.0)

  // It fades as the layer fills, since a crowded word runs short of bits to set.
  1.0 + most * max(1.0 - 2.0 * to_rate.sqrt() - from_rate.sqrt(), 0.0)
}
