// A layer as it would be if others were merged into it. It only borrows their bits, so a merge can
// be tried out with no memory to spare.

import ./layer { Bits, Layer, Shape, full_weight, max_word_count }
import ./twins { merged_weight }

pub type Draft { shape: Shape, parts: List<read Layer>, weight: Int }
  claim @shape.is_in_range() and 0 <= @weight <= full_weight * max_word_count
  claim every part in @parts { part.shape == @shape }

pub fn Draft.new(layer: Layer) -> Draft {
  Draft { shape: layer.shape, parts: [layer], weight: layer.weight }
}

pub fn Draft.merge(edit self, take other: Draft) {
  require other.shape() == @shape

  for part in take other.parts {
    // Every part slows every read, so one that sets no new bit is left out.
    weight = merged_weight(self, part)
    if weight == @weight { continue }
    @parts.push(part)
    @weight = weight
  }
}

pub Draft is Bits {
  fn shape(self) -> Shape { @shape }

  fn weight(self) -> Int { @weight }

  fn word(self, index: Size) -> u64 {
    var word: u64 = 0
    for part in @parts { word |= part.words[index] }
    word
  }
}
