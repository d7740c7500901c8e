// Merges one filter's layers into another's.
//
// Combining the bits of two full layers would multiply their errors many times over, while keeping
// them side by side only adds them up. So twins, which are layers of the same shape, are combined
// only if that overfills nothing, or if the ceiling leaves no choice. A filter whose target holds
// refuses the merge rather than overfill a layer.

part of stack

pub table MergeError | message: Str {
  different_hash     | "the filters' hashers differ in name, function, width or sample's hash"
  different_settings | "the filters differ in error_target, initial_capacity or shards"
  ceiling_too_low    | "max_bytes is too low: a ceiling of both filters' memory together always does"
}

MergeError is Shown {
  fn text(self) -> Text { @message }
}

pub fn Stack.merge(edit self, other: Stack, width: HashWidth) fails MergeError {
  claim if succeeds {
    @remembers(old self) and @remembers(other)
  } else {
    identical(self, old self)
  }

  claim identical(@settings, old @settings)

  spec is_alike = other.hash_name == old @hash_name and other.settings.has_same_plan(old @settings)
  spec has_room_for_both =
    (old self).size_in_bytes() + other.size_in_bytes() <= old @settings.max_bytes
  claim if not is_alike { fails } else if has_room_for_both { succeeds }
  claim @size_in_bytes() <= (old self).size_in_bytes() + other.size_in_bytes()
  claim if @has_cut_last_level() {
    (old self).has_cut_last_level() or other.has_cut_last_level()
  }

  // Only the ceiling can overfill a layer. If it does, no other layer fits, and so the status names
  // the ceiling once the target is lost.
  spec was_overfilled = (old self).has_overfilled_layer() or other.has_overfilled_layer()
  claim if @has_overfilled_layer() and not was_overfilled {
    not has_room_for_both and not @can_double()
  }

  if other.hash_name != @hash_name { fail :different_hash }
  comparable = Settings { ..other.settings, max_bytes: @settings.max_bytes }
  if comparable != @settings { fail :different_settings }

  // A layer of each shape is the least memory that the merge can take.
  shapes = distinct_shapes(@layers, other.layers)
  proof distinct_shapes_take_least(shapes, shapes_of(@layers) + shapes_of(other.layers))
  if shapes.sum(shape => i128(shape.memory_bytes())) > @settings.max_bytes { fail :ceiling_too_low }

  // No raise takes back the errors of an overfilled layer.
  if other.memory_bytes() > @spare_bytes() and @status(width) == :target_holds {
    if @would_overfill(other) { fail :ceiling_too_low }
  }

  for done, layer in other.layers {
    // No new shape appears, so combining twins can always make room for the next layer.
    invariant @has_shapes_in(shapes)
    invariant every earlier in other.layers[..done] { @remembers_layer(earlier) }
    invariant @size_in_bytes()
      <= (old self).size_in_bytes() + bytes_of(shapes_of(other.layers[..done]))

    @take_in(layer, proof_only(shapes))
  }

  prove every layer in @layers {
    (any ours in old @layers { ours.shape == layer.shape })
      or any theirs in other.layers { theirs.shape == layer.shape }
  }
}

// What a merge does next about a layer that's coming in.
type Step =
  | combine_with(Twin)
  | keep_apart
  // Two layers that are already there are combined, and then another step is chosen.
  | make_room(Size, Size)

// Both the merge and its trial take their steps from here. It's none if no room can be made.
fn next_step(layers: [any Bits], incoming: Layer, spare_bytes: i128) -> Step? {
  fits = incoming.shape.memory_bytes() <= spare_bytes
  if best_twin(layers, incoming) is some(twin) and (twin.is_harmless or not fits) {
    return :combine_with(twin)
  }

  if fits { return :keep_apart }
  (kept, removed) = try twins_to_combine(layers)
  :make_room(kept, removed)
}

// Tries the merge on drafts, since real layers can't be parted once they're combined.
fn Stack.would_overfill(self, other: Stack) -> Bool {
  var drafts = @layers.map(layer => Draft(layer)), spare_bytes = i128(@spare_bytes())
  for layer in other.layers {
    loop {
      decreases drafts.size

      step = next_step(drafts, layer, spare_bytes) else return true
      match step {
        :combine_with(twin) => {
          if not twin.is_harmless { return true }
          drafts[twin.index].merge(Draft(layer))
          break
        }
        :keep_apart => {
          drafts.push(Draft(layer))
          spare_bytes -= layer.shape.memory_bytes()
          break
        }
        :make_room(kept, removed) => {
          draft = drafts.remove(removed)
          heavier = max(drafts[kept].weight(), draft.weight())
          drafts[kept].merge(draft)
          if not is_harmless_weight(draft.shape(), drafts[kept].weight(), heavier) { return true }
          spare_bytes += draft.shape().memory_bytes()
        }
      }
    }
  }

  false
}

fn distinct_shapes(ours: [Layer], theirs: [Layer]) -> List<Shape> {
  claim are_distinct(result)
  claim every layer in ours { result.has(layer.shape) }
  claim every layer in theirs { result.has(layer.shape) }
  claim every shape in result { shapes_of(ours).has(shape) or shapes_of(theirs).has(shape) }

  var shapes = List<Shape>()
  for layer in ours { shapes.push_unique(layer.shape) }
  for layer in theirs { shapes.push_unique(layer.shape) }
  shapes
}

// `shapes` has every shape in the merge, and a layer of each is known to fit.
fn Stack.take_in(edit self, layer: Layer, shapes: ProofOnly<List<Shape>>) {
  proved require @settings.allows(layer.shape)
  proved require @has_shapes_in(shapes) and shapes.has(layer.shape)
  proved require bytes_of(shapes) <= @settings.max_bytes
  claim @remembers(old self) and @remembers_layer(layer)
  claim identical(@settings, old @settings) and @has_shapes_in(shapes)

  spec side_by_side = (old self).size_in_bytes() + bytes_of([layer.shape])
  claim @size_in_bytes() <= side_by_side

  claim if @has_overfilled_layer() and not layer.counts_as_overfilled() {
    if (old self).has_overfilled_layer() {
      (old self).can_double() or not @can_double()
    } else {
      side_by_side > @settings.max_bytes and not @can_double()
    }
  }

  spec needed = layer.shape.memory_bytes()
  loop {
    invariant @has_shapes_in(shapes) and @size_in_bytes() <= (old self).size_in_bytes()
    invariant identical(self, old self)
      or (side_by_side > @settings.max_bytes
        and @is_short_of(needed)
        and not shapes_of(@layers).has(layer.shape))
    decreases @layers.size

    proof distinct_shapes_take_least(shapes_of(@layers) + [layer.shape], shapes)
    step = next_step(@layers, layer, @spare_bytes()) else never
    match step {
      :combine_with(twin) => {
        @layers[twin.index].merge(layer)
        return
      }
      :keep_apart => {
        push_exactly(edit @layers, layer)
        return
      }
      // Room is made before the copy, so that the ceiling holds during the merge too.
      :make_room(kept, removed) => @combine_twins(kept, removed)
    }
  }
}

fn Stack.combine_twins(edit self, kept: Size, removed: Size) {
  proved require kept < removed < @layers.size and @layers[kept].shape == @layers[removed].shape
  claim @layers.size < old @layers.size
  claim @remembers(old self)
  claim identical(@settings, old @settings) and @size_in_bytes() <= (old self).size_in_bytes()
  claim @has_shapes_in(shapes_of(old @layers))
  claim any layer in @layers {
    @size_in_bytes() + bytes_of([layer.shape]) == (old self).size_in_bytes()
  }

  layer = @layers.remove(removed)
  @layers[kept].merge(layer)
  @layers.shrink_to_fit()
}

spec fn Stack.remembers_layer(self, layer: Layer) -> Bool {
  every key: u64 {
    if layer.records(key) { @records(key) }
  }
}

// Whether these bytes would leave no room for a twin of one of its layers.
spec fn Stack.is_short_of(self, needed: Int) -> Bool {
  any layer in @layers {
    @size_in_bytes() + needed + bytes_of([layer.shape]) > @settings.max_bytes
  }
}

spec fn Stack.has_shapes_in(self, shapes: [Shape]) -> Bool {
  every layer in @layers { shapes.has(layer.shape) }
}

// No list that has all of these shapes takes less memory than one of each does.
proof fn distinct_shapes_take_least(shapes: [Shape], all: [Shape]) {
  claim if are_distinct(shapes) and every shape in shapes { all.has(shape) } {
    bytes_of(shapes) <= bytes_of(all)
  }

  decreases shapes.size

  last = shapes.last() else return
  at = all.find(last) else return
  distinct_shapes_take_least(shapes[..shapes.size - 1], all.without(at))
}
