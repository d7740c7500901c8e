// Forecasts how many more items a filter can take, by filling its layers on paper in the order that
// `add` would, until the ceiling or the target ends it.
//
// The figures that were fitted to trials are all in allowances.stet and crowding.stet. The rest of
// the forecast is derived from how probes fall.

import ./allowances { allow_for_chance, allow_for_sparseness, count_variance }
import ./crowding { unevenness }
import ./errors { LayerErrors, Tally }
import ./load { pass_rate_at }
import ./open_layer { OpenLayer }
import ./plan { Growth, HashWidth, Settings }
import ./stack { Stack }

// Enough to find a layer's last item, however large it is.
const halvings = 44

// A filter as it's expected to be once every layer that it has is full.
pub type Forecast {
  settings: Settings,
  width: HashWidth,
  growth: Growth,
  errors: Tally,
  // The sum of the squares of what an unlucky last item would add to each layer's errors.
  squared_overshoots: F64 = 0.0,
  unevenness: F64 = 0.0,
  items: F64,
  item_variance: F64 = 0.0,
  // Whether the errors reached the target first, in which case `items` stops there.
  is_spent: Bool,
}

pub fn Forecast.new(stack: Stack, width: HashWidth) -> Forecast {
  claim result.memory_bytes() == stack.memory_bytes()

  errors = stack.error_rate(width)
  var forecast = Forecast {
    settings: stack.settings,
    width,
    growth: stack.growth(),
    errors: errors.tally,
    items: 0.0,
    is_spent: not errors.meets(stack.settings.error_target),
  }

  for layer in stack.layers {
    forecast.unevenness += unevenness(layer.shape, layer.pass_rate())
  }

  for layer in reverse stack.layers {
    if forecast.is_spent or layer.is_full() { continue }
    forecast.errors = forecast.errors.without_layer(LayerErrors.of_layer(layer, width))
    forecast.unevenness -= unevenness(layer.shape, layer.pass_rate())
    open = OpenLayer(layer.shape, forecast.unevenness, layer.pass_rate(), layer.added_keys())
    forecast.fill(open)
  }

  forecast
}

// How many more items the filter would have room for with this ceiling.
pub fn Forecast.room_under(self, max_bytes: Int) -> Int {
  require max_bytes >= @memory_bytes()

  grown = @grown_to(max_bytes)
  allow_for_chance(grown.items, grown.item_variance)
}

// The lowest ceiling with room for so many items, or none if there isn't one.
pub fn Forecast.ceiling_for(self, items: Int) -> Int? {
  claim if result is some(max_bytes) { max_bytes >= @memory_bytes() }
  claim if items > 0 and result is some(max_bytes) { @room_under(max_bytes) >= items }
  claim if items <= 0 { result == @memory_bytes() }

  var low = @memory_bytes()
  if items <= 0 or @room_under(low) >= items { return low }

  var high = @grown_to(Int.max_value()).memory_bytes()
  if @room_under(high) < items { return none }

  while high - low > 1 {
    decreases high - low

    middle = low + (high - low) / 2
    if @room_under(middle) >= items { high = middle } else { low = middle }
  }

  high
}

pub fn Forecast.memory_bytes(self) -> Int { @growth.memory_bytes }

fn Forecast.grown_to(self, max_bytes: Int) -> Forecast {
  require max_bytes >= @memory_bytes()
  claim result.memory_bytes() >= @memory_bytes()

  settings = Settings { ..@settings, max_bytes }
  var grown = self
  while not grown.is_spent {
    decreases max_bytes - grown.memory_bytes()

    shape = settings.next_shape(grown.growth) else break
    grown.growth = grown.growth.with_layer(shape)
    grown.fill(OpenLayer(shape, grown.unevenness))
  }

  grown
}

// Fills a layer until it's full or the target is spent. It mustn't have been counted yet.
fn Forecast.fill(edit self, layer: OpenLayer) {
  var load = layer.final_load()
  if not @keeps_target_at(layer, load) {
    @is_spent = true
    load = @highest_load_within_target(layer)
  }

  @count_errors(layer, load)
  @count_items(layer, load)
  @unevenness += unevenness(layer.shape, pass_rate_at(load))
}

fn Forecast.highest_load_within_target(self, layer: OpenLayer) -> F64 {
  var within = layer.load, over = layer.final_load()
  for _ in 0..halvings {
    middle = (within + over) / 2.0
    if @keeps_target_at(layer, middle) { within = middle } else { over = middle }
  }

  within
}

// An overshoot is a few percent of a small layer's errors. The layers won't all be unlucky at once,
// so theirs add up as standard deviations do.
fn Forecast.keeps_target_at(self, layer: OpenLayer, load: F64) -> Bool {
  var filled = self
  filled.count_errors(layer, load)
  filled.errors.at_most() + filled.squared_overshoots.sqrt() <= @settings.error_target
}

fn Forecast.count_errors(edit self, layer: OpenLayer, load: F64) {
  (errors, overshoot) = layer.errors_at(load, @width)
  @errors = @errors.with_layer(errors)
  @squared_overshoots += overshoot * overshoot
}

fn Forecast.count_items(edit self, layer: OpenLayer, load: F64) {
  probes = F64(layer.shape.probe_count)
  items = allow_for_sparseness(layer.new_items_until(load), probes, layer.full_load)
  @items += items
  @item_variance += count_variance(items, probes)
}
