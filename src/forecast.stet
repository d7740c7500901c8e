// Forecasts how many more items a filter can take, by filling its layers on paper in the order that
// `add` would, until the ceiling or the target ends it.

import ./crowding { crowding, unevenness }
import ./errors { LayerErrors, Tally }
import ./layer { Layer, Shape, full_weight, max_probe_weight }
import ./load { load_at, pass_rate_at }
import ./plan { Growth, HashWidth, Settings }
import ./stack { Stack }

// A forecast is lowered by so many standard deviations, for chance. That's taken to be the square
// root of the items over the probes that each makes, which is about twice what a full layer shows.
const allowed_deviations = 4.0

// A small count has a long tail, so it's lowered by a few items too.
const allowed_items = 4.0

// It's also lowered by this share, for what the formulas leave out.
const allowed_bias = 0.003

// A layer that's full before this load owes most of its weight to a few words, so its count is far
// less sure. That's only a small cut, at a target of about a half or more.
const sparse_load = 4.0

// A layer's last item can add as much as its own probes and so many more usually do. It adds more
// about once in a million.
const allowed_probes = 6.0

// Enough to find a layer's last item, however large it is.
const halvings = 44

// A filter as it's expected to be once every layer that it has is full.
pub type Forecast {
  settings: Settings,
  width: HashWidth,
  growth: Growth,
  errors: Tally,
  // The sum of the squares of what an unlucky last item would add to each layer's errors.
  bad_luck: F64 = 0.0,
  unevenness: F64 = 0.0,
  items: F64,
  item_variance: F64 = 0.0,
  // Whether the errors reached the target first, in which case `items` stops there.
  is_spent: Bool,
}

pub fn Forecast.new(stack: Stack, width: HashWidth) -> Forecast {
  claim result.memory_bytes() == stack.memory_bytes()

  errors = stack.error_rate(width)
  var forecast = Forecast {
    settings: stack.settings,
    width,
    growth: stack.growth(),
    errors: errors.tally,
    items: 0.0,
    is_spent: not errors.meets(stack.settings.error_target),
  }

  for layer in stack.layers {
    forecast.unevenness += unevenness(layer.shape, layer.pass_rate())
  }

  for layer in reverse stack.layers {
    if forecast.is_spent or layer.is_full() { continue }
    forecast.errors = forecast.errors.without_layer(LayerErrors.of_layer(layer, width))
    forecast.unevenness -= unevenness(layer.shape, layer.pass_rate())
    forecast.fill(Start(layer.shape, forecast.unevenness, layer.pass_rate(), layer.added_keys()))
  }

  forecast
}

// How many more items the filter would have room for with this ceiling.
pub fn Forecast.room_under(self, max_bytes: Int) -> Int {
  require max_bytes >= @memory_bytes()

  grown = @grown_to(max_bytes)
  chance = allowed_deviations * grown.item_variance.sqrt() + allowed_items
  (grown.items * (1.0 - allowed_bias) - chance).to_int_clamped(0)
}

// The lowest ceiling with room for so many items, or none if there isn't one.
pub fn Forecast.ceiling_for(self, items: Int) -> Int? {
  claim if result is some(max_bytes) { max_bytes >= @memory_bytes() }
  claim if items > 0 and result is some(max_bytes) { @room_under(max_bytes) >= items }
  claim if items <= 0 { result == @memory_bytes() }

  var low = @memory_bytes()
  if items <= 0 or @room_under(low) >= items { return low }

  var high = @grown_to(Int.max_value()).memory_bytes()
  if @room_under(high) < items { return none }

  while high - low > 1 {
    decreases high - low

    middle = low + (high - low) / 2
    if @room_under(middle) >= items { high = middle } else { low = middle }
  }

  high
}

pub fn Forecast.memory_bytes(self) -> Int { @growth.memory_bytes }

fn Forecast.grown_to(self, max_bytes: Int) -> Forecast {
  require max_bytes >= @memory_bytes()
  claim result.memory_bytes() >= @memory_bytes()

  settings = Settings { ..@settings, max_bytes }
  var grown = self
  while not grown.is_spent {
    decreases max_bytes - grown.memory_bytes()

    shape = settings.next_shape(grown.growth) else break
    grown.growth = grown.growth.with_layer(shape)
    grown.fill(Start(shape, grown.unevenness))
  }

  grown
}

// A layer as it is before it's filled.
data Start { shape: Shape, others_unevenness: F64, load: F64, keys: F64, last_item_margin: F64 }

fn Start.new(shape: Shape, others_unevenness: F64, pass_rate: F64 = 0.0, keys: F64 = 0.0) -> Start {
  // What a probe usually adds to the pass rate once the layer is full.
  probe_rise = (pass_rate_at(load_at(limit(shape)) + 1.0) - limit(shape)) / F64(shape.word_count)
  last_item_margin = probe_rise * (F64(shape.probe_count) + allowed_probes)
  Start { shape, others_unevenness, load: load_at(pass_rate), keys, last_item_margin }
}

// Adds the items that a layer takes, its errors and its unevenness, which mustn't be counted yet.
fn Forecast.fill(edit self, start: Start) {
  probes = F64(start.shape.probe_count)
  full_load = load_at(full_pass_rate(start.shape))

  // On average, the last item takes it half an item past being full.
  var end = max(full_load, start.load) + probes / F64(start.shape.word_count) / 2.0

  if not @with_errors(start, end).keeps_target() {
    @is_spent = true
    var over = end
    end = start.load
    for _ in 0..halvings {
      middle = (end + over) / 2.0
      if @with_errors(start, middle).keeps_target() { end = middle } else { over = middle }
    }
  }

  likely = start.new_items_until(end)
  extra_deviations = 3.0 * max(sparse_load - full_load, 0.0)
  items = max(likely - extra_deviations * (likely / probes).sqrt(), 0.0)

  self = @with_errors(start, end)
  @items += items
  @item_variance += items / probes
  @unevenness += unevenness(start.shape, pass_rate_at(end))
}

fn Forecast.keeps_target(self) -> Bool {
  @errors.at_most() + @bad_luck.sqrt() <= @settings.error_target
}

// Chance decides how far a layer's last item takes it. That's a few percent of a small layer's
// errors, but the layers won't all be unlucky at once.
fn Forecast.with_errors(self, start: Start, load: F64) -> Forecast {
  Start { shape, keys, last_item_margin, .. } = start
  pass_rate = pass_rate_at(load)
  errors = LayerErrors.of(shape, pass_rate, keys + start.keys_until(load), @width)
  excess = shape.error_rate(pass_rate + last_item_margin) - shape.error_rate(pass_rate)
  Forecast { ..self, errors: @errors.with_layer(errors), bad_luck: @bad_luck + excess * excess }
}

fn limit(shape: Shape) -> F64 { F64(shape.mean_weight_limit) / F64(full_weight) }

// A layer is full once it has less left than the most that one item can add.
fn full_pass_rate(shape: Shape) -> F64 {
  most_added = F64(shape.probe_count) * F64(max_probe_weight) / F64(full_weight)
  limit(shape) - most_added / F64(shape.word_count)
}

fn Start.keys_until(self, load: F64) -> F64 {
  crowded = crowding(@others_unevenness, @shape, pass_rate_at(@load), pass_rate_at(load))
  (load - @load) * F64(@shape.word_count) / F64(@shape.probe_count) / crowded
}

// Some of those keys pass the layer on the way, and so aren't reported as new. Simpson's rule gives
// the share that do.
fn Start.new_items_until(self, load: F64) -> F64 {
  passing = @rate_at(@load) + 4.0 * @rate_at((@load + load) / 2.0) + @rate_at(load)
  @keys_until(load) * (1.0 - passing / 6.0)
}

fn Start.rate_at(self, load: F64) -> F64 { @shape.error_rate(pass_rate_at(load)) }
