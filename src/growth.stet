// Which layer takes a new item, and when another is opened. plan.stet gives that one's shape.

part of stack

// Returns the layer that a new item should go in, and opens it if need be.
fn Stack.make_room(edit self) -> Size {
  claim result < @layers.size
  claim @layers[result].has_room() == not (old self).is_full_for_good()
  claim if (old self).is_full_for_good() { (old self).is_near_memory_limit() }
  claim if not (old self).has_layer_with_room() and (old self).can_grow() {
    result == old @layers.size
      and @layers.size == result + 1
      and identical(@layers[..result], old @layers)
      and (old self).doubles_or_fills(@layers[result].shape)
      and not @layers[result].counts_as_overfilled()
  } else {
    identical(self, old self)
  }

  if @layer_with_room() is some(index) { return index }

  shape = @next_shape() else return @overflow_layer()
  push_exactly(edit @layers, Layer(shape))
  @layers.size - 1
}

// The ceiling only counts the records that are in use, so the list mustn't keep room for more.
fn push_exactly(edit layers: List<Layer>, take layer: Layer) {
  layers.reserve_exact(1)
  layers.push(layer)
}

// That's the last layer, unless a merge has brought others that aren't full.
fn Stack.layer_with_room(self) -> Int? { @layers.find_last_where(layer => not layer.is_full()) }

// Returns none if the ceiling is used up.
fn Stack.next_shape(self) -> Shape? {
  claim (result is not none) == @can_grow()
  claim if result is none { @is_near_memory_limit() }
  claim if @has_whole_layers() and @can_double() { result is not none }
  claim if result is some(shape) {
    @settings.allows(shape)
      and shape.has_room_for_an_item()
      and @size_in_bytes() + shape.memory_bytes() <= @settings.max_bytes
      and @doubles_or_fills(shape)
  }

  @settings.next_shape(@growth())
}

pub fn Stack.growth(self) -> Growth {
  claim result.level == top_level(shapes_of(@layers))
  claim result.level_words == words_at(shapes_of(@layers), result.level)
  claim result.memory_bytes == @size_in_bytes()
    and result.memory_bytes == bytes_of(shapes_of(@layers))
  claim 8 * result.level_words + 64 <= result.memory_bytes
  claim every layer in @layers { layer.shape.level <= result.level }
  claim any layer in @layers {
    layer.shape.level == result.level and layer.shape.word_count <= result.level_words
  }

  top = @layers.max_by(layer => layer.shape.level) else never
  level = top.shape.level
  level_words =
    @layers.sum(layer => i128(if layer.shape.level == level { layer.shape.word_count } else { 0 }))
  Growth { level, level_words: Int(level_words), memory_bytes: @memory_bytes() }
}

// Extra items do the least harm in the largest layer. After a merge, there may be several to share
// them.
fn Stack.overflow_layer(self) -> Size {
  claim result < @layers.size
  claim every layer in @layers { layer.shape.word_count <= @layers[result].shape.word_count }

  @layers.find_max_by(layer => (layer.shape.word_count, -layer.weight)) else never
}
