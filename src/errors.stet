// What each layer adds to a filter's errors, whether it's as it is now or as it's forecast to be.

import ./layer { Layer, Shape }
import ./plan { HashWidth, collision_rate }

// How far above its expected rate a narrow hash's true one is taken to be, at worst.
const allowed_deviations = 4.0

pub data LayerErrors {
  // The chance that the layer has a new item whose hash is 64 bits wide.
  rate: F64,
  // What a narrower hash adds to that, and how far chance may move the total.
  equal_hashes: F64 = 0.0,
  variance: F64 = 0.0,
}

// `added_keys` is only called for a narrow hash.
pub inline fn LayerErrors.of(
  shape: Shape,
  pass_rate: F64,
  width: HashWidth,
  added_keys: pure fn() -> F64,
) -> LayerErrors {
  // However strict a layer is, a new item may have the same probes as one that's in it.
  collisions = shape.estimated_keys(pass_rate) * collision_rate
  rate = min(shape.error_rate(pass_rate) + collisions, 1.0)
  if width == 64 { return LayerErrors { rate } }

  // How much more often two items have the same hash than they would with 64 bits.
  narrowing = F64(1).ldexp(-width) - collision_rate

  // A key is only added if no layer has it, so the layers' hashes don't overlap.
  equal_hashes = min(added_keys() * narrowing, 1.0)

  // Chance decides how many other hashes pass, and how close the count of keys is.
  variance = (rate + equal_hashes / shape.bits_per_key()) * narrowing
  LayerErrors { rate, equal_hashes, variance }
}

pub fn LayerErrors.of_layer(layer: Layer, width: HashWidth) -> LayerErrors {
  LayerErrors.of(layer.shape, layer.pass_rate(), width, () => layer.added_keys())
}

// The sum of some layers' errors.
pub data Tally { rate: F64 = 0.0, variance: F64 = 0.0 }

pub fn Tally.with_layer(self, layer: LayerErrors) -> Tally {
  Tally { rate: @rate + layer.equal_hashes + layer.rate, variance: @variance + layer.variance }
}

pub fn Tally.without_layer(self, layer: LayerErrors) -> Tally {
  Tally { rate: @rate - layer.equal_hashes - layer.rate, variance: @variance - layer.variance }
}

pub fn Tally.at_most(self) -> F64 { @rate + allowed_deviations * @variance.sqrt() }
