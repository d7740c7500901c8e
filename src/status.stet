// Whether the error target still holds, and if not, whether the ceiling is to blame.

part of stack

pub type Status = target_holds | ceiling_reached | target_missed

pub fn Stack.error_rate(self, width: HashWidth) -> ErrorRate { ErrorRate.of(@layers, width) }

pub fn Stack.status(self, width: HashWidth) -> Status {
  spec is_within_target = @error_rate(width).estimate <= @settings.error_target
    and @error_rate(width).at_most() <= @settings.error_target
  claim if @has_layer_with_room() and is_within_target {
    result == :target_holds
  } else {
    (result == :ceiling_reached) == @needs_higher_ceiling(is_within_target)
  }

  claim if result != :ceiling_reached { (result == :target_holds) == is_within_target }
  claim if result == :ceiling_reached and not @has_used_ceiling() {
    not is_within_target and not @keeps_to_shares() and not @can_double()
  }

  if @layer_with_room() is none and @next_shape() is none { return :ceiling_reached }
  prove not @is_at_ceiling()
  if @error_rate(width).meets(@settings.error_target) { return :target_holds }

  // An overfull layer may have come from a filter with a lower ceiling than this one's.
  is_overfull = @layers.any(layer => layer.is_overfull())
  if is_overfull and not @has_room_to_double() { :ceiling_reached } else { :target_missed }
}

fn Stack.has_room_to_double(self) -> Bool {
  claim result == @can_double()

  word_count = 2 * @layers[@overflow_layer()].shape.word_count
  word_count <= max_word_count and 8 * word_count + overhead_bytes <= @spare_bytes()
}

// Whether the ceiling is what stands in its way, unless it still has room within its target.
pub spec fn Stack.needs_higher_ceiling(self, is_within_target: Bool) -> Bool {
  @is_at_ceiling() or (not is_within_target and not @keeps_to_shares() and not @can_double())
}
