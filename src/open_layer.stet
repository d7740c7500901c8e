// A layer that has room, and what it would come to at a higher load. These formulas were derived,
// and anything fitted comes from allowances.stet or crowding.stet.

import ./allowances { unlucky_extra_probes }
import ./crowding { crowding }
import ./errors { LayerErrors }
import ./layer { Shape, full_weight, max_probe_weight }
import ./load { load_at, pass_rate_at }
import ./plan { HashWidth }

pub type OpenLayer {
  pub readonly shape: Shape,
  // What it has before the forecast fills it.
  pub readonly load: F64,
  keys: F64,
  // The load at which it's full.
  pub readonly full_load: F64,
  others_unevenness: F64,
  // What an unlucky last item would add to its pass rate.
  unlucky_rise: F64,
}

// With the defaults, it's one that has just been opened.
pub fn OpenLayer.new(
  shape: Shape,
  others_unevenness: F64,
  pass_rate: F64 = 0.0,
  keys: F64 = 0.0,
) -> OpenLayer {
  OpenLayer {
    shape,
    load: load_at(pass_rate),
    keys,
    full_load: load_at(full_pass_rate(shape)),
    others_unevenness,
    unlucky_rise: last_probe_rise(shape) * (F64(shape.probe_count) + unlucky_extra_probes),
  }
}

// On average, its last item takes it half an item past being full.
pub fn OpenLayer.final_load(self) -> F64 {
  max(@full_load, @load) + F64(@shape.probe_count) / F64(@shape.word_count) / 2.0
}

// Its errors at this load, and its overshoot, which is what an unlucky last item would add to them.
pub inline fn OpenLayer.errors_at(self, load: F64, width: HashWidth) -> (LayerErrors, F64) {
  pass_rate = pass_rate_at(load)
  errors = LayerErrors.of(@shape, pass_rate, @keys + @keys_until(load), width)
  (errors, @shape.error_rate(pass_rate + @unlucky_rise) - errors.from_bits)
}

// Some keys pass the layer on the way, and so aren't reported as new. Simpson's rule gives the
// share that do.
pub fn OpenLayer.new_items_until(self, load: F64) -> F64 {
  middle = (@load + load) / 2.0
  passing = @error_rate_at(@load) + 4.0 * @error_rate_at(middle) + @error_rate_at(load)
  @keys_until(load) * (1.0 - passing / 6.0)
}

fn OpenLayer.keys_until(self, load: F64) -> F64 {
  crowded = crowding(@others_unevenness, @shape, pass_rate_at(@load), pass_rate_at(load))
  (load - @load) * F64(@shape.word_count) / F64(@shape.probe_count) / crowded
}

fn OpenLayer.error_rate_at(self, load: F64) -> F64 { @shape.error_rate(pass_rate_at(load)) }

fn pass_rate_limit(shape: Shape) -> F64 { F64(shape.mean_weight_limit) / F64(full_weight) }

// A layer is full once it has less left than the most that one item can add.
fn full_pass_rate(shape: Shape) -> F64 {
  most_added = F64(shape.probe_count) * F64(max_probe_weight) / F64(full_weight)
  pass_rate_limit(shape) - most_added / F64(shape.word_count)
}

// What one probe usually adds to the pass rate of a layer that's at its limit.
fn last_probe_rise(shape: Shape) -> F64 {
  limit = pass_rate_limit(shape)
  (pass_rate_at(load_at(limit) + 1.0) - limit) / F64(shape.word_count)
}
