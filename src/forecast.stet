// Forecasts how many more items a filter can take, by filling its layers on paper in the order that
// `add` would, until the ceiling or the target ends it.

import ./crowding { crowding, unevenness }
import ./errors { LayerErrors, Tally }
import ./layer { Layer, Shape, full_weight, max_probe_weight }
import ./load { load_at, pass_rate_at }
import ./plan { Growth, HashWidth, Settings }
import ./stack { Stack }

// A forecast is lowered by so many standard deviations, for chance. That's taken to be the square
// root of the items over the probes that each makes, which is about twice what a full layer shows.
const allowed_deviations = 4.0

// A small count has a long tail, so it's lowered by a few items too.
const allowed_items = 4.0

// It's also lowered by this share, for what the formulas leave out.
const allowed_bias = 0.01

// What one probe adds to a word's pass rate, if that word is unusually full. That's the usual
// weight of thousands in a sparse layer, which matters if an item has only one probe.
const unlucky_probe = 0.03

// Enough to find a layer's last item, however large it is.
const halvings = 44

// A filter as it's expected to be once every layer that it has is full.
pub type Forecast {
  settings: Settings,
  width: HashWidth,
  growth: Growth,
  errors: Tally,
  unevenness: F64 = 0.0,
  items: F64,
  item_variance: F64 = 0.0,
  // Whether the errors reached the target first, in which case `items` stops there.
  is_spent: Bool,
}

pub fn Forecast.new(stack: Stack, width: HashWidth) -> Forecast {
  claim result.memory_bytes() == stack.memory_bytes()

  var forecast = Forecast {
    settings: stack.settings,
    width,
    growth: stack.growth(),
    errors: Tally {},
    items: 0.0,
    is_spent: not stack.error_rate(width).meets(stack.settings.error_target),
  }

  for layer in stack.layers {
    forecast.errors = forecast.errors.with_layer(LayerErrors.of_layer(layer, width))
    forecast.unevenness += unevenness(layer.shape, layer.pass_rate())
  }

  for layer in reverse stack.layers {
    if forecast.is_spent or layer.is_full() { continue }
    forecast.errors = forecast.errors.without_layer(LayerErrors.of_layer(layer, width))
    forecast.unevenness -= unevenness(layer.shape, layer.pass_rate())
    forecast.fill(Start {
      shape: layer.shape,
      load: load_at(layer.pass_rate()),
      keys: layer.added_keys(),
    })
  }

  forecast
}

// How many more items the filter would have room for with this ceiling.
pub fn Forecast.room_under(self, max_bytes: Int) -> Int {
  require max_bytes >= @memory_bytes()

  grown = @grown_to(max_bytes)
  chance = allowed_deviations * grown.item_variance.sqrt() + allowed_items
  (grown.items * (1.0 - allowed_bias) - chance).to_int_clamped(0)
}

// The lowest ceiling with room for so many items, or none if there isn't one.
pub fn Forecast.ceiling_for(self, items: Int) -> Int? {
  claim if result is some(max_bytes) { max_bytes >= @memory_bytes() }
  claim if items > 0 and result is some(max_bytes) { @room_under(max_bytes) >= items }
  claim if items <= 0 { result == @memory_bytes() }

  var low = @memory_bytes()
  if items <= 0 or @room_under(low) >= items { return low }

  var high = @grown_to(Int.max_value()).memory_bytes()
  if @room_under(high) < items { return none }

  while high - low > 1 {
    decreases high - low

    middle = low + (high - low) / 2
    if @room_under(middle) >= items { high = middle } else { low = middle }
  }

  high
}

pub fn Forecast.memory_bytes(self) -> Int { @growth.memory_bytes }

fn Forecast.grown_to(self, max_bytes: Int) -> Forecast {
  require max_bytes >= @memory_bytes()
  claim result.memory_bytes() >= @memory_bytes()

  settings = Settings { ..@settings, max_bytes }
  var grown = self
  while not grown.is_spent {
    decreases max_bytes - grown.memory_bytes()

    shape = settings.next_shape(grown.growth) else break
    grown.growth = grown.growth.with_layer(shape)
    grown.fill(Start { shape })
  }

  grown
}

// A layer as it is before it's filled.
data Start { shape: Shape, load: F64 = 0.0, keys: F64 = 0.0 }

// Adds the items that a layer takes, its errors and its unevenness, which mustn't be counted yet.
fn Forecast.fill(edit self, start: Start) {
  var end = max(load_at(full_pass_rate(start.shape)), start.load)

  if not @keeps_target(start, end) {
    @is_spent = true
    var over = end
    end = start.load
    for _ in 0..halvings {
      middle = (end + over) / 2.0
      if @keeps_target(start, middle) { end = middle } else { over = middle }
    }
  }

  crowded = crowding(@unevenness, start.shape, pass_rate_at(start.load), pass_rate_at(end))
  items = start.new_items_until(min(end, start.sure_load())) / crowded
  @items += items
  @item_variance += items / F64(start.shape.probe_count)
  @errors = @errors_with(start, end)
  @unevenness += unevenness(start.shape, pass_rate_at(end))
}

fn Forecast.keeps_target(self, start: Start, load: F64) -> Bool {
  @errors_with(start, load).at_most() <= @settings.error_target
}

// With the headroom, a full layer is taken to be at its limit, which it can't pass.
fn Forecast.errors_with(self, start: Start, load: F64) -> Tally {
  pass_rate = pass_rate_at(load) + headroom(start.shape)
  keys = start.keys + start.keys_until(load)
  @errors.with_layer(LayerErrors.of(start.shape, pass_rate, keys, @width))
}

// The most that one item can add to a pass rate. A layer is full once it has less than that left.
fn headroom(shape: Shape) -> F64 {
  F64(shape.probe_count) * F64(max_probe_weight) / F64(full_weight) / F64(shape.word_count)
}

fn full_pass_rate(shape: Shape) -> F64 {
  F64(shape.mean_weight_limit) / F64(full_weight) - headroom(shape)
}

// The load that the layer reaches before it's full, even with an unlucky probe on the way.
fn Start.sure_load(self) -> F64 {
  margin = unlucky_probe / F64(@shape.probe_count) / F64(@shape.word_count)
  max(load_at(full_pass_rate(@shape) - margin), @load)
}

fn Start.keys_until(self, load: F64) -> F64 {
  (load - @load) * F64(@shape.word_count) / F64(@shape.probe_count)
}

// Some of those keys pass the layer on the way, and so aren't reported as new. Simpson's rule gives
// the share that do.
fn Start.new_items_until(self, load: F64) -> F64 {
  passing = @rate_at(@load) + 4.0 * @rate_at((@load + load) / 2.0) + @rate_at(load)
  @keys_until(load) * (1.0 - passing / 6.0)
}

fn Start.rate_at(self, load: F64) -> F64 { @shape.error_rate(pass_rate_at(load)) }
