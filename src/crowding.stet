// How much sooner a layer fills because of the errors that the others make.
//
// A key's probes fall at the same relative places in every layer, and it's only added if no layer
// has it. So new keys crowd into the places where the other layers' words are emptiest, and a
// crowded word gains weight faster. That's under 1% at ordinary targets. Beside a layer that
// mistakes 85% of new keys, it's up to a sixth of the items.

import ./layer { Shape }

// These four were fitted to trials, and not derived.

// A few words can be far less alike than usual. This is the share by which that may raise a layer's
// unevenness, times the square root of its words.
const few_words_spread = 6.0

// The share by which an empty layer fills sooner, for each unit of unevenness that it feels.
const crowding_per_unevenness = 0.075

// Great unevenness has less effect than that, by up to this factor.
const max_damping = 2.0

// How fast crowding fades with the square root of the pass rate that a layer is filled to.
const fading_speed = 2.0

// How unevenly a layer lets new keys by, from one place to another. Several layers' figures add up.
//
// Apart from `chance`, it's derived. It's the variance of the share let by over its mean squared,
// but for a constant factor, if the chance that a word passes a probe varies in proportion to
// pass_rate * (1 - pass_rate).
pub fn unevenness(shape: Shape, pass_rate: F64) -> F64 {
  other_probes_pass = pass_rate.powi(Int(shape.probe_count) - 1)
  sensitivity = F64(shape.probe_count) * other_probes_pass / (1.0 - shape.error_rate(pass_rate))
  chance = 1.0 + few_words_spread / F64(shape.word_count).sqrt()
  sensitivity * sensitivity * pass_rate * (1.0 - pass_rate) * chance
}

// At most how many times fewer items take a layer from one pass rate to another, than would if they
// were spread evenly.
//
// The whole curve was fitted, to lie just above what was counted in layers of 1 to 16 probes,
// beside ones that made up to 99.7% errors.
pub fn crowding(others_unevenness: F64, shape: Shape, from_rate: F64, to_rate: F64) -> F64 {
  felt = others_unevenness / F64(shape.probe_count).powi(2)
  most = crowding_per_unevenness * felt / min((1.0 + felt).sqrt().sqrt(), max_damping)

  // It fades as the layer fills, since a crowded word runs short of bits to set.
  1.0 + most * max(1.0 - fading_speed * to_rate.sqrt() - from_rate.sqrt(), 0.0)
}
