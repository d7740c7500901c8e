// What the forecast allows for bad luck, so that the room errs low.
//
// None of these figures was derived. They were fitted to trials, as crowding.stet's were, and
// tests/room.tests checks the room that they give.

// A forecast is lowered by so many standard deviations of its count of items.
const item_count_deviations = 4.0

// A small count has a long tail, so it's lowered by a few items too.
const tail_items = 4.0

// It's also lowered by this share, for what the formulas leave out.
const formula_bias = 0.003

// A layer that's full before this load owes most of its weight to a few words, so its count is far
// less sure. That's only a small cut, at a target of about a half or more.
const sparse_load = 4.0

// Such a layer's count is lowered by so many more deviations for each unit of load that it's short.
const deviations_per_missing_load = 3.0

// A layer's last item can add as much as its own probes and so many more usually do. It adds more
// about once in a million.
pub const unlucky_extra_probes = 6.0

// The standard deviation that this gives is about twice what a full layer's count shows.
pub fn count_variance(items: F64, probes: F64) -> F64 { items / probes }

// The items to count on from one layer, which is fewer than are likely only if it's sparse.
pub fn allow_for_sparseness(likely_items: F64, probes: F64, full_load: F64) -> F64 {
  deviations = deviations_per_missing_load * max(sparse_load - full_load, 0.0)
  max(likely_items - deviations * count_variance(likely_items, probes).sqrt(), 0.0)
}

// The items to count on from all the layers together.
pub fn allow_for_chance(items: F64, variance: F64) -> Int {
  chance = item_count_deviations * variance.sqrt() + tail_items
  (items * (1.0 - formula_bias) - chance).to_int_clamped(0)
}
