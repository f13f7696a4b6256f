import ./invent { Level }
import ./labels
import ./puzzle { Code }

test "each conclusion has a ring, and its number hides no letter" (level: Level, seed: u64) {
  set_time_limit(120s)
  made = Puzzle(Code { level, seed })
  expect draw(made).count("<circle r='7'/>") == made.conclusions.size
  expect tag_places(made).all(place => labels.clearance(made.labels, place) >= 6.0)
}
