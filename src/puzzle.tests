import math { tau }
import ./geometry { Point }
import ./helpers { exposed }
import ./key
import ./key_page
import ./model

// Lets other modules' tests see the history behind a puzzle, which their code can't.
pub fn history_of(invention: Invention) -> (List<Event>, List<Time>) {
  (invention.events, invention.true_times)
}

// Makes a puzzle of a history that's written by hand, whether or not it's fair.
pub fn invention_of(events: [Event]) -> Invention {
  exposure = exposed(events)
  draft = Draft(View(exposure.face))
  var rng = random.new(1)
  finish(Code { level: :easy, seed: 0 }, events, exposure.true_times, draft, edit rng)
}

fn Puzzle.accepts(self, answer: [Letter]) -> Bool { @mark(answer) is :accepted }

// The rocks that the model finds on a circle of 6 decimeters around a place.
fn rocks_around(events: [Event], at: Point) -> Set<Time?> {
  Set.of(List.filled_by(16, step => {
    angle = (F64(step) + 0.37) * tau / 16.0
    model.rock_at(events, at.x + 6.0 * angle.cos(), at.y + 6.0 * angle.sin())
  }))
}

expect Code.read("hard-12") == Code { level: :hard, seed: 12 }
expect Code.read("Easy-0") == Code { level: :easy, seed: 0 }

expect Code.read(each("", "hard", "hard-", "hard--1", "steep-1", "easy-18446744073709551616"))
  is none

test "what happened is accepted, and so is each open pair both ways" (level: Level, seed: u64) {
  set_time_limit(120s)
  Invention { puzzle, true_times, .. } = Invention(Code { level, seed })
  (letters, facts) = (puzzle.face.letters(), puzzle.facts())
  expect puzzle.accepts(letters.sorted_by(letter => true_times[letter]))

  for older in letters {
    for younger in letters {
      if not order.is_open(facts, older, younger) { continue }
      answer = order.some_order(facts + [Fact { older, younger }], letters)
      expect place_in(answer, older) < place_in(answer, younger) and puzzle.accepts(answer)
    }
  }
}

test "a key's right answer is what happened, printed or saved" (level: Level, seed: u64) {
  set_time_limit(120s)
  invention = Invention(Code { level, seed })
  var happened = List<Text>()
  for time in 0..invention.events.size {
    if invention.true_times.find(time) is some(letter) { happened.push(order.name(letter)) }
  }

  line = happened.join(" ")
  expect key.text(invention).lines()[3] == "  {line}"
  expect key_page.draw(invention).contains(">{line}</text>")
}

test "an answer that goes against any contact is refused, cited or not" (level: Level, seed: u64) {
  set_time_limit(120s)
  puzzle = Puzzle(Code { level, seed })
  right = order.some_order(puzzle.facts(), puzzle.face.letters())
  expect puzzle.accepts(right)
  for clue in Draft(View(puzzle.face)).found {
    var wrong = copy right
    wrong.swap(place_in(right, clue.fact.older), place_in(right, clue.fact.younger))
    expect not puzzle.accepts(wrong)
  }
}

test "the model finds each rock that's asked about, and each cited contact" (
  level: Level,
  seed: u64,
) {
  set_time_limit(120s)
  Invention { puzzle, events, true_times } = Invention(Code { level, seed })
  rocks = puzzle.face.letters().filter(letter => puzzle.face.kinds[letter] is :layer | :dike)
  for rock in rocks {
    expect puzzle.labels.any(label => {
      label.letter == rock and rocks_around(events, label.at).keys() == [true_times[rock]]
    })
  }

  for clue in puzzle.conclusions {
    if clue.evidence is :stepped(_) | :in_line(_, _) {
      layer = if clue.evidence is :stepped(_) { clue.fact.older } else { clue.fact.younger }
      sides = clue.spots().map(spot => rocks_around(events, spot.at))
      expect sides[0] == sides[1] and sides[0].size == 2
      expect sides[0].has(true_times[layer]) and not sides[0].has(none)
      continue
    }

    around = rocks_around(events, clue.spot.at)
    expect not around.has(none)
    for letter in [clue.fact.older, clue.fact.younger] {
      match puzzle.face.kinds[letter] {
        :layer | :dike => expect around.has(true_times[letter])
        :fault if clue.evidence is :unbroken => expect around.size == 2
        :fault | :erosion => expect puzzle.face.seams.any(seam => {
          seam.surface == letter and seam.segment.distance(clue.spot.at) < 0.001
        })
        :tilt(_) => expect around.size == 2
      }
    }
  }
}

test "each rock has its own pattern, and each tilted layer shows its dip" (
  level: Level,
  seed: u64,
) {
  set_time_limit(120s)
  Invention { puzzle, events, true_times } = Invention(Code { level, seed })
  expect Set.of(puzzle.rocks.values()).size
    == puzzle.face.kinds.count(kind => kind is :layer | :dike)
  for letter, kind in puzzle.face.kinds {
    if kind is :layer and events[true_times[letter]..].any(event => event is :tilt(_)) {
      expect puzzle.face.seams.any(seam => seam.touches(letter) and puzzle.face.is_bedding(seam))
    }
  }
}
