// Whether the error target still holds, and if not, whether the ceiling is to blame.

part of stack

pub type Status = target_holds | ceiling_reached | target_missed

pub fn Stack.error_rate(self, width: HashWidth) -> ErrorRate { ErrorRate.of(@layers, width) }

pub fn Stack.status(self, width: HashWidth) -> Status {
  spec is_within_target = @error_rate(width).estimate <= @settings.error_target
    and @error_rate(width).at_most() <= @settings.error_target
  claim if @has_layer_with_room() and is_within_target {
    result == :target_holds
  } else {
    (result == :ceiling_reached) == @should_blame_ceiling(is_within_target)
  }

  claim if result != :ceiling_reached { (result == :target_holds) == is_within_target }
  claim if result == :ceiling_reached and not @is_near_memory_limit() {
    not is_within_target and @has_overfilled_layer() and not @can_double()
  }

  if @layer_with_room() is none and @next_shape() is none { return :ceiling_reached }
  prove not @is_full_for_good()
  if @error_rate(width).meets(@settings.error_target) { return :target_holds }

  // An overfilled layer may have come from a filter with a lower ceiling than this one's.
  is_overfilled = @layers.any(layer => layer.is_overfilled())
  if is_overfilled and not @has_room_to_double() { :ceiling_reached } else { :target_missed }
}

fn Stack.has_room_to_double(self) -> Bool {
  claim result == @can_double()

  word_count = 2 * @layers[@overflow_layer()].shape.word_count
  word_count <= max_word_count and 8 * word_count + overhead_bytes <= @spare_bytes()
}

// Whether the status should blame the ceiling. It should if there's nowhere to put an item, or if
// an overfilled filter has lost its target and can't double.
pub spec fn Stack.should_blame_ceiling(self, is_within_target: Bool) -> Bool {
  @is_full_for_good() or (not is_within_target and @has_overfilled_layer() and not @can_double())
}
