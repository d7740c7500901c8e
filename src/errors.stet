// What each layer adds to a filter's errors, whether it's as it is now or as it's forecast to be.

import ./layer { Layer, Shape, with_neighbors }
import ./plan { HashWidth, collision_rate }

// How far above the expected rate the true one is taken to be, at worst.
const allowed_deviations = 4.0

// The variance of a sparse layer's count of keys, for each key, at the dozen or more probes that it
// has when equal 64-bit hashes matter.
const miscount = 0.001

pub data LayerErrors {
  // The chance that the layer has a new item whose hash is 64 bits wide.
  rate: F64,
  // What a narrower hash adds to that.
  equal_hashes: F64 = 0.0,
  // How far chance may move the total.
  variance: F64,
}

pub fn LayerErrors.of(shape: Shape, pass_rate: F64, keys: F64, width: HashWidth) -> LayerErrors {
  // However strict a layer is, a new item may have the same probes as one that's in it.
  collisions = min(with_neighbors(keys, pass_rate) * collision_rate, 1.0)
  rate = min(shape.error_rate(pass_rate) + collisions, 1.0)
  count_variance = collisions * miscount * collision_rate
  if width == 64 { return LayerErrors { rate, variance: count_variance } }

  // How much more often two items have the same hash than they would with 64 bits.
  narrowing = F64(1).ldexp(-width) - collision_rate

  // A key is only added if no layer has it, so the layers' hashes don't overlap.
  equal_hashes = min(keys * narrowing, 1.0)

  // Chance decides how many other hashes pass, and how close the count of keys is.
  variance = count_variance + (rate + equal_hashes / shape.bits_per_key()) * narrowing
  LayerErrors { rate, equal_hashes, variance }
}

pub fn LayerErrors.of_layer(layer: Layer, width: HashWidth) -> LayerErrors {
  LayerErrors.of(layer.shape, layer.pass_rate(), layer.added_keys(), width)
}

// The sum of some layers' errors.
pub data Tally { rate: F64 = 0.0, variance: F64 = 0.0 }

pub fn Tally.with_layer(self, layer: LayerErrors) -> Tally {
  Tally { rate: @rate + layer.equal_hashes + layer.rate, variance: @variance + layer.variance }
}

pub fn Tally.without_layer(self, layer: LayerErrors) -> Tally {
  Tally { rate: @rate - layer.equal_hashes - layer.rate, variance: @variance - layer.variance }
}

pub fn Tally.at_most(self) -> F64 { @rate + allowed_deviations * @variance.sqrt() }
