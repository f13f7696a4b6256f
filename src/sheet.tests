import ./clues { Clue }
import ./helpers { code_of }
import ./invent { Level }
import ./puzzle { Code, Invention }
import ./traces

test "the sheet lists each event, and has a box for it" {
  made = Puzzle(Code { level: each(Level.all), seed: 1 })
  page = draw(made)
  expect page.count("height='44'") == made.face.kinds.size
  for letter in 0..order.letter_count {
    on_picture = made.labels.count(label => label.letter == letter)
    in_legend = if letter < made.face.kinds.size { 1 } else { 0 }
    expect page.count(">{order.name(letter)}</text>") == on_picture + in_legend
  }
}

test "the fullest sheet gives the rule about a fault's path, and still fits its page" {
  made = Puzzle(Code { level: :hard, seed: 305 })
  expect made.face.kinds.size == Level.hard.most_events
  page = draw(made)
  expect page.contains("stepped across its path, and older than layers that cross it unbroken.")

  // The boxes and their captions are 64 high, which leaves as much margin as the title has.
  expect page.contains("translate(60 1067)'>{answer_boxes(18, []).xml()}")
  expect page.contains("0 0 900 1164")
}

test "the rules end with the ones about dips, and about what lies beside a fault" {
  // The marks on the last three rest on these rules.
  code = each("easy-1", "easy-17", "medium-57", "medium-85")
  rules = draw(Puzzle(code_of(code))).lines().filter_map(line => line.cut_text("• ").1)
  expect rules.last_items(2).join("\n") == """
    A layer dips like the one that it rests on, unless an erosion surface lies between them.</text>
    A layer that lies alongside a fault was cut by it. A fault shifts the path of any older fault that it crosses.</text>
    """
}

// What a student has to be told, to get from a clue's contact to its order.
fn assumptions(made: Puzzle, clue: Clue) -> List<Text> {
  cutting = "is younger than any rock or line that it cuts"
  tilting = "Layers that dip alike were tilted together, before any erosion"
  shifting = "A fault shifts the path of any older fault that it crosses."
  match clue.evidence {
    :rests_on => ["each on top of what was there"]

    // The layer needn't show on both sides of the fault.
    :cuts
      if (made.face.kinds[clue.fact.older], made.face.kinds[clue.fact.younger])
        is (:layer, :fault) => [cutting, "A layer that lies alongside a fault was cut by it."]
    :cuts | :stops_at => [cutting]

    // A layer's base is the top of the one below, and may be all that shows of its dip.
    :tipped(_) | :bevels(_, _) => [
      "Layers settle level",
      tilting,
      "A layer dips like the one that it rests on",
    ]
    :stepped(_) => ["younger than layers that are stepped across its path", shifting]
    :unbroken | :in_line(_, _) => ["older than layers that cross it unbroken", shifting]
  }
}

test "the sheet gives each rule that a conclusion rests on" (level: Level, seed: u64) {
  set_time_limit(120s)
  made = Puzzle(Code { level, seed })
  rules = draw(made).lines().filter(line => line.contains("• ")).join("\n")
  for clue in made.conclusions {
    for words in assumptions(made, clue) { expect rules.contains(words) }
  }
}

test "a path only misleads where the sheet says that it's been shifted" (level: Level, seed: u64) {
  set_time_limit(120s)
  invention = Invention(Code { level, seed })
  (cliff, happened) = (invention.puzzle.face, invention.true_order())
  faults = traces.find(cliff).filter(line => cliff.kinds[line.maker] is :fault)
  for fault in faults {
    path = fault.first().segment.line
    later = happened[(happened.find(fault.maker) else panic("each letter is listed")) + 1..]
    for seam in cliff.seams.filter(each => cliff.is_bedding(each) and not later.has(each.below)) {
      at = path.meeting(seam.segment.line) else continue
      is_unbroken = seam.segment.start().x + 0.001 < at.x < seam.segment.end().x - 0.001
      if not is_unbroken or at.y < fault.top().y { continue }

      expect faults.any(other => {
        later.has(other.maker)
          and path.meeting(other.first().segment.line) is some(shift)
          and fault.top().y - 0.001 < shift.y < at.y
      })

      expect ground_rules.any(rule => rule.contains("shifts the path of any older fault"))
    }
  }
}
