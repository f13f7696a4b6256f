import ./draft { Draft }
import ./fault_paths { all_clues }
import ./helpers { exposed, invented }
import ./history { Event }
import ./invent { Level }
import ./view { View }

// Returns the essential facts that are plain to see, with each event named by its true time.
pub fn reading(events: [Event]) -> Text {
  exposure = exposed(events)
  order.essential(plain_facts(all_clues(Draft(View(exposure.face)))))
    .map(fact => "{exposure.true_times[fact.older]}<{exposure.true_times[fact.younger]}")
    .sorted()
    .join(" ")
}

test "no clue, however faint, goes against what happened" (level: Level, seed: u32) {
  (_, exposure) = invented(level, seed)
  draft = Draft(View(exposure.face))

  // A cliff with a hidden cut is passed over before its paths are read.
  shows_every_cut = exposure.face.kinds.count(kind => kind is :fault | :dike) == level.cuts
  clues = if shows_every_cut { all_clues(draft) } else { draft.found }
  expect clues.size > 0
  for clue in clues {
    expect exposure.true_times[clue.fact.older] < exposure.true_times[clue.fact.younger]
  }
}
