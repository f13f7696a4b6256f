// Inductions over the events of a history.
part of history

proof fn eroded_rock_is_gone(events: [Event], time: Time, layer: Time) {
  require erodes_away(events, time, layer)
  claim if play(events) returns cells { not has_rock(cells, layer) }

  if time < events.size - 1 { eroded_rock_is_gone(events[..events.size - 1], time, layer) }
}

pub proof fn layers_cut_nothing(events: [Event], layer: Time) {
  require events.size <= Size.max_items(), layer >= events.size or events[layer] is :deposit(_)
  claim if play(events) returns cells { not has_cut(cells, layer) }

  if events.size > 0 { layers_cut_nothing(events[..events.size - 1], layer) }
}
