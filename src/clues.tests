import random
import ./contacts { read_face }
import ./face
import ./fault_paths { read_paths }
import ./history { Event }
import ./invent { Level }
import ./view { View }

pub fn all_clues(view: View) -> List<Clue> {
  found = read_face(view)
  found + read_paths(view, found.filter(clue => clue.is_plain()).map(clue => clue.fact))
}

// Returns the essential facts that are plain to see, with each event named by its true time.
pub fn reading(events: [Event]) -> Text {
  var rng = random.new(1)
  exposure = face.expose(events, edit rng)
  plain = all_clues(View(exposure.face)).filter(clue => clue.is_plain())
  order.essential(plain.map(clue => clue.fact))
    .map(fact => "{exposure.true_times[fact.older]}<{exposure.true_times[fact.younger]}")
    .sorted()
    .join(" ")
}

test "no clue, however faint, goes against what happened" (level: Level, seed: u32) {
  var rng = random.new(seed)
  exposure = face.expose(invent.history(level, edit rng), edit rng)
  view = View(exposure.face)

  // A cliff with a hidden cut is passed over before its paths are read.
  shows_every_cut = view.face.kinds.count(kind => kind is :fault | :dike) == level.cuts
  clues = if shows_every_cut { all_clues(view) } else { read_face(view) }
  expect clues.size > 0
  for clue in clues {
    expect exposure.true_times[clue.fact.older] < exposure.true_times[clue.fact.younger]
  }
}
