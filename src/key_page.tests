import ./invent { Level }
import ./labels
import ./puzzle { Code }

test "each conclusion has a ring, or two for a step, and no number hides a letter" (
  level: Level,
  seed: u64,
) {
  set_time_limit(120s)
  made = Puzzle(Code { level, seed })
  steps = made.conclusions.count(clue => clue.evidence is :stepped(_))
  expect draw(made).count("<circle r='7'/>") == made.conclusions.size + steps
  expect tag_places(made).all(place => labels.clearance(made.labels, place) >= 6.0)
}
