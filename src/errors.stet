// Works out each layer's errors and adds them up, for layers as they are or as they're forecast to
// be.
//
// Floats round, so doing these sums in another order would change the figures that users see.

import ./layer { Layer, Shape, with_neighbors }
import ./plan { HashWidth, collision_rate }

// The true error rate is taken to be at most so many standard deviations above the expected one.
const error_rate_deviations = 4.0

// The variance of a sparse layer's count of keys, for each key, at the dozen or more probes that it
// has when equal 64-bit hashes matter.
const miscount = 0.001

// The chance that a layer mistakes a new item for a seen one, by each cause.
pub data LayerErrors {
  // Other items have set all the bits that it probes.
  from_bits: F64,
  // It has the same 64-bit hash as an added item, or one that gives nearly the same probes.
  from_equal_hashes: F64,
  // It has the same hash as an added item only because the hash has under 64 bits.
  from_narrow_hash: F64 = 0.0,
  // How far chance may move the total.
  variance: F64,
}

pub inline fn LayerErrors.of(
  shape: Shape,
  pass_rate: F64,
  keys: F64,
  width: HashWidth,
) -> LayerErrors {
  from_equal_hashes = min(with_neighbors(keys, pass_rate) * collision_rate, 1.0)
  var errors = LayerErrors {
    from_bits: shape.error_rate(pass_rate),
    from_equal_hashes,
    variance: from_equal_hashes * miscount * collision_rate,
  }

  // The rest would add nothing, except that a saturated layer's infinite keys times 0 make a NaN.
  if width == 64 { return errors }

  // How much more often two items have the same hash than they would with 64 bits.
  narrowing = F64(1).ldexp(-width) - collision_rate
  errors.from_narrow_hash = min(keys * narrowing, 1.0)

  // Chance decides how many other hashes pass, and how close the count of keys is.
  errors.variance += (errors.at_full_width() + errors.from_narrow_hash / shape.bits_per_key())
    * narrowing
  errors
}

pub fn LayerErrors.of_layer(layer: Layer, width: HashWidth) -> LayerErrors {
  LayerErrors.of(layer.shape, layer.pass_rate(), layer.added_keys(), width)
}

// The errors that even a 64-bit hash would leave.
fn LayerErrors.at_full_width(self) -> F64 { min(@from_bits + @from_equal_hashes, 1.0) }

// The plain sum of some layers' errors, which the true rate can't exceed however they're related.
pub data Tally { rate: F64 = 0.0, variance: F64 = 0.0 }

pub fn Tally.with_layer(self, layer: LayerErrors) -> Tally {
  rate = @rate + layer.from_narrow_hash + layer.at_full_width()
  Tally { rate, variance: @variance + layer.variance }
}

pub fn Tally.without_layer(self, layer: LayerErrors) -> Tally {
  rate = @rate - layer.from_narrow_hash - layer.at_full_width()
  Tally { rate, variance: @variance - layer.variance }
}

// The sum, with a margin for chance in the count of equal hashes.
pub fn Tally.at_most(self) -> F64 { @rate + error_rate_deviations * @variance.sqrt() }

// A whole filter's errors.
pub data ErrorRate {
  // The rate if the layers' errors are independent. They nearly are, but a key makes related probes
  // in every layer.
  estimate: F64,
  tally: Tally,
}

pub fn ErrorRate.of(layers: [Layer], width: HashWidth) -> ErrorRate {
  var estimate = 0.0, tally = Tally {}
  for layer in layers {
    errors = LayerErrors.of_layer(layer, width)
    tally = tally.with_layer(errors)

    // A key is only added if no layer has it, so the layers' narrow hashes don't overlap.
    estimate = min(estimate + errors.from_narrow_hash, 1.0)
    estimate += (1.0 - estimate) * errors.at_full_width()
  }

  ErrorRate { estimate, tally }
}

pub fn ErrorRate.at_most(self) -> F64 { @tally.at_most() }

pub fn ErrorRate.meets(self, target: F64) -> Bool { @estimate <= target and @at_most() <= target }
