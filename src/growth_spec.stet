// The terms in which the claims say when a filter should grow. They use none of the code that
// decides it, and have their own numbers, so that one slip can't change both.

part of stack

// Whether the next new item would have to go in a full layer, until the ceiling is raised.
pub spec fn Stack.is_full_for_good(self) -> Bool { not @has_layer_with_room() and not @can_grow() }

pub spec fn Stack.can_grow(self) -> Bool {
  shapes = shapes_of(@layers)
  level = top_level(shapes)
  @settings.can_grow(level, words_at(shapes, level), bytes_of(shapes))
}

// Whether its memory alone is reason enough to stop growing, however full its layers are.
pub spec fn Stack.is_near_memory_limit(self) -> Bool {
  @is_down_to_last_bit() or @may_need_too_large_a_layer()
}

// A ceiling's last bit is 1% of it, or 4,096 bytes if that's more. That could be most of a tiny
// ceiling, so over a third has to be used too.
spec fn Stack.is_down_to_last_bit(self) -> Bool {
  spare = @settings.max_bytes - @size_in_bytes()
  (spare <= 4096 or 100 * spare <= @settings.max_bytes)
    and 3 * @size_in_bytes() > @settings.max_bytes
}

// No layer is over 2 TiB, so a level of over 1 TiB is the last. If that level was cut, up to a 64th
// of it may be skipped, and so growth can end from 63/64 of 1 TiB, which is 63 << 34 or 1,008 GiB.
spec fn Stack.may_need_too_large_a_layer(self) -> Bool {
  @size_in_bytes() > 1 << 40 or (@size_in_bytes() > 63 << 34 and @has_cut_last_level())
}

pub spec fn Stack.has_cut_last_level(self) -> Bool {
  any layer in @layers { is_cut_from_last_level(layer.shape, @settings) }
}

// Whether it's a piece of a layer that would have had over 1 TiB of bits, or 1 << 37 words, and so
// can't be doubled.
spec fn is_cut_from_last_level(shape: Shape, settings: Settings) -> Bool {
  settings.shape(shape.level) is some(whole) and whole.word_count > max(1 << 37, shape.word_count)
}

pub spec fn Stack.has_whole_layers(self) -> Bool {
  every layer in @layers { @settings.shape(layer.shape.level) == layer.shape }
}

// Until a layer has been cut, the next is twice the largest if that fits, and else takes what's
// left.
pub spec fn Stack.doubles_or_fills(self, shape: Shape) -> Bool {
  if not @has_whole_layers() { return true }
  if @can_double() { return @is_twice_the_largest(shape) }
  @settings.max_bytes - @size_in_bytes() - (8 * shape.word_count + 64) < 8
}

pub spec fn Stack.has_layer_with_room(self) -> Bool {
  any layer in @layers { layer.has_room() }
}

// Whether a layer with twice the words of any that it has would fit, and be no more than 2 TiB,
// or 1 << 38 words.
pub spec fn Stack.can_double(self) -> Bool {
  every layer in @layers {
    2 * layer.shape.word_count <= 1 << 38
      and @size_in_bytes() + 16 * layer.shape.word_count + 64 <= @settings.max_bytes
  }
}

pub spec fn Stack.is_twice_the_largest(self, shape: Shape) -> Bool {
  (any layer in @layers { shape.word_count == 2 * layer.shape.word_count })
    and every layer in @layers { shape.word_count >= 2 * layer.shape.word_count }
}

spec fn top_level(shapes: [Shape]) -> Size {
  claim every shape in shapes { shape.level <= result }
  claim shapes.is_empty() or any shape in shapes { shape.level == result }
  decreases shapes.size

  last = shapes.last() else return 0
  max(top_level(shapes[..shapes.size - 1]), last.level)
}

spec fn words_at(shapes: [Shape], level: Size) -> Int {
  shapes.sum(shape => if shape.level == level { shape.word_count } else { 0 })
}
