import math { tau }
import ./face { Seam }
import ./geometry { Line, Point }
import ./helpers { code_of, exposed }
import ./key
import ./key_page
import ./model

expect Code.read("hard-12") == Code { level: :hard, seed: 12 }
expect Code.read("Easy-0") == Code { level: :easy, seed: 0 }

expect Code.read(each("", "hard", "hard-", "hard--1", "steep-1", "easy-18446744073709551616"))
  is none

fn Puzzle.accepts(self, answer: [Letter]) -> Bool { @mark(answer) is :accepted }

// The rocks that the model finds on a circle of 6 decimeters around a place.
fn rocks_around(events: [Event], at: Point) -> Set<Time?> {
  Set.of(List.filled_by(16, step => {
    angle = (F64(step) + 0.37) * tau / 16.0
    model.rock_at(events, at.x + 6.0 * angle.cos(), at.y + 6.0 * angle.sin())
  }))
}

test "what happened is accepted, and so is each open pair both ways" (level: Level, seed: u64) {
  set_time_limit(120s)
  Invention { puzzle, true_times, .. } = Invention(Code { level, seed })
  (letters, facts) = (puzzle.face.letters(), puzzle.facts())
  expect puzzle.accepts(letters.sorted_by(letter => true_times[letter]))

  for older in letters {
    for younger in letters {
      if not order.is_open(facts, older, younger) { continue }
      answer = order.some_order(facts + [Fact { older, younger }], letters)
      expect place_in(answer, older) < place_in(answer, younger) and puzzle.accepts(answer)
    }
  }
}

test "a key's right answer is what happened, printed or saved" (level: Level, seed: u64) {
  set_time_limit(120s)
  invention = Invention(Code { level, seed })
  var happened = List<Text>()
  for time in 0..invention.events.size {
    if invention.true_times.find(time) is some(letter) { happened.push(order.name(letter)) }
  }

  line = happened.join(" ")
  expect key.text(invention).lines()[3] == "  {line}"
  expect key_page.draw(invention).contains(">{line}</text>")
}

test "an answer that goes against any contact is refused, cited or not" (level: Level, seed: u64) {
  set_time_limit(120s)
  puzzle = Puzzle(Code { level, seed })
  right = order.some_order(puzzle.facts(), puzzle.face.letters())
  expect puzzle.accepts(right)
  for clue in Draft(View(puzzle.face)).found {
    var wrong = copy right
    wrong.swap(place_in(right, clue.fact.older), place_in(right, clue.fact.younger))
    expect not puzzle.accepts(wrong)
  }
}

fn head_start_on(code: Str, wanted: Size) -> Text {
  Puzzle(code_of(code)).head_start(wanted).map(order.name).join("")
}

expect head_start_on("easy-1", 0) == ""
expect head_start_on("easy-1", 2) == "DC"

test "a head start leaves two boxes, though the rock settles all seven" {
  expect head_start_on("easy-6", each(5, 6, 7, 99)) == "BCADG"
}

test "a head start stops at a box that more than one event could fill" {
  expect head_start_on("easy-1", each(3, 4, 7, 99)) == "DCG"

  // Fault M really came sixth, but may be put fourth.
  expect head_start_on("medium-222", 5) == "KBF"
}

data Sighting { seam: Seam, at: Point }

// Walks along each contact between two layers, and pairs each clear place with the next, whatever
// is between them. Each has a little more room than a ring needs.
fn strides(puzzle: Puzzle) -> List<(Sighting, Sighting)> {
  var latest = Map<(Letter, Letter), Sighting>(), pairs = List<(Sighting, Sighting)>()
  for seam in puzzle.face.seams.filter(each => puzzle.face.is_bedding(each)) {
    for at in seam.segment.places(1.5) {
      room = min(puzzle.face.room(at, other => other != seam), labels.clearance(puzzle.labels, at))
      if room < 8.0 { continue }
      if latest.get((seam.below, seam.above)) is some(last) {
        pairs.push((last, Sighting { seam, at }))
      }

      latest[(seam.below, seam.above)] = Sighting { seam, at }
    }
  }

  pairs
}

fn divides(line: Line, places: [Point]) -> Bool {
  0 < places.count(at => at.y > line.point(at.x).y) < places.size
}

// Wherever a contact is seen across a fault's line, and no other fault interferes, the key has to
// give the fault and both layers their true order.
fn expect_faults_dated(code: Code) {
  Invention { puzzle, true_times, .. } = Invention(code)
  (cliff, facts, pairs) = (puzzle.face, puzzle.facts(), strides(puzzle))
  for label in puzzle.labels {
    fault = label.letter
    if cliff.kinds[fault] is not :fault { continue }
    lettered = cliff.seams.first_where(seam => {
      seam.surface == fault and seam.segment.distance(label.at) < 0.001
    }) else panic("a letter is on its fault")

    for (from, to) in pairs {
      if not divides(lettered.segment.line, [from.at, to.at]) { continue }
      is_in_doubt = cliff.seams.any(seam => {
        other = seam.surface else return false
        other != fault
          and cliff.kinds[other] is :fault
          and divides(seam.segment.line, [label.at, from.at, to.at])
          and not [fault, from.seam.below].all(later => order.follows(facts, other, later))
      })

      if is_in_doubt { continue }
      for layer in [from.seam.below, from.seam.above] {
        expect order.follows(facts, layer, fault) == (true_times[layer] < true_times[fault])
        expect order.follows(facts, fault, layer) == (true_times[fault] < true_times[layer])
      }
    }
  }
}

test "no fault is left open that the layers date" (level: Level, seed: u64) {
  set_time_limit(120s)
  expect_faults_dated(Code { level, seed })
}

// Most faults touch every layer that dates them, so a few drawn cliffs can miss the other kind.
test "nor is one on any of the first cliffs" {
  set_time_limit(120s)
  expect_faults_dated(Code { level: each(Level.all), seed: u64(each(0..40)) })
}

test "nor where a dike or a letter is in the way" {
  code = each("medium-494870", "hard-1562", "hard-563955")
  expect_faults_dated(code_of(code))
}

test "the model finds each rock that's asked about, and each cited contact" (
  level: Level,
  seed: u64,
) {
  set_time_limit(120s)
  Invention { puzzle, events, true_times } = Invention(Code { level, seed })
  rocks = puzzle.face.letters().filter(letter => puzzle.face.kinds[letter] is :layer | :dike)
  for rock in rocks {
    expect puzzle.labels.any(label => {
      label.letter == rock and rocks_around(events, label.at).keys() == [true_times[rock]]
    })
  }

  for clue in puzzle.conclusions {
    if clue.evidence is :stepped(_) | :in_line(_, _) {
      layer = if clue.evidence is :stepped(_) { clue.fact.older } else { clue.fact.younger }
      sides = clue.spots().map(spot => rocks_around(events, spot.at))
      expect sides[0] == sides[1] and sides[0].size == 2
      expect sides[0].has(true_times[layer]) and not sides[0].has(none)
      continue
    }

    around = rocks_around(events, clue.spot.at)
    expect not around.has(none)
    for letter in [clue.fact.older, clue.fact.younger] {
      match puzzle.face.kinds[letter] {
        :layer | :dike => expect around.has(true_times[letter])
        :fault if clue.evidence is :unbroken => expect around.size == 2
        :fault | :erosion => expect puzzle.face.seams.any(seam => {
          seam.surface == letter and seam.segment.distance(clue.spot.at) < 0.001
        })
        :tilt(_) => expect around.size == 2
      }
    }
  }
}

// Carries each step's contact on from its left ring, and asks the model whether that passes over
// the right ring. A reader goes by the heights, unless the key says to allow for a dip.
fn expect_steps_read_rightly(invention: Invention) {
  Invention { puzzle, events, true_times } = invention
  expect puzzle.conclusions.any(clue => clue.evidence is :stepped(_))
  for at, clue in puzzle.conclusions {
    if clue.evidence is not :stepped(_) { continue }
    [left, right] = clue.spots().map(spot => spot.at) else panic("a step has two rings")
    slope = base_slope(events, true_times[clue.fact.older], left)
    is_lower_on_right = right.y < left.y + slope * (right.x - left.x)
    words = key.conclusion(puzzle, at).words
    if slope.abs() < 0.005 {
      heights = (words.cut('(').1 else "").words().filter_map(word => word.to_int())
      expect words.ends_with("up on the right).") and heights[0] != heights[1]
      expect (heights[1] < heights[0]) == is_lower_on_right
    } else {
      side = if is_lower_on_right { "right" } else { "left" }
      expect words.ends_with("up on the right). Allowing for its dip, it's lower on the {side}.")
    }
  }
}

// The slope of a layer's base at a place on it, to the nearest thousandth.
fn base_slope(events: [Event], layer: Time, at: Point) -> F64 {
  List
      .filled_by(2000, step => F64(step - 1000) / 1000.0)
      .first_where(slope => model.rock_at(events, at.x + 1.0, at.y + slope) == layer)
    else panic("no layer dips by 45°")
}

// Few cliffs cite a step, and fewer still one that dips. So this builds one across a canyon.
fn stepped_by(fault: Event, dip: Int) -> Invention {
  events: List<Event> = [
    :deposit(100),
    :deposit(310),
    :deposit(500),
    fault,
    model.canyon_below(400),
    model.tilt_by(dip),
  ]
  exposure = exposed(events)
  draft = Draft(View(exposure.face))
  var rng = random.new(1)
  finish(Code { level: :easy, seed: 0 }, events, exposure.true_times, draft, edit rng)
}

type Heave = Int where 13 <= it <= 21
type Dip = Int where -45 <= it <= 45

test "a step's words tell which side has dropped, however it dips" (heave: Heave, dip: Dip) {
  (x, slope) = each((300, 200), (600, -200))
  expect_steps_read_rightly(stepped_by(model.fault_from(x, slope, each(heave, -heave)), dip))
}

test "and so they do on real cliffs" {
  code = each(
    "easy-112",
    "medium-579",
    "medium-1006",
    "hard-412",
    "hard-741",
    "hard-1562",
    "hard-191078",
  )
  expect_steps_read_rightly(Invention(code_of(code)))
}

test "each rock has its own pattern, and each tilted layer shows its dip" (
  level: Level,
  seed: u64,
) {
  set_time_limit(120s)
  Invention { puzzle, events, true_times } = Invention(Code { level, seed })
  expect Set.of(puzzle.rocks.values()).size
    == puzzle.face.kinds.count(kind => kind is :layer | :dike)
  for letter, kind in puzzle.face.kinds {
    if kind is :layer and events[true_times[letter]..].any(event => event is :tilt(_)) {
      expect puzzle.face.seams.any(seam => seam.touches(letter) and puzzle.face.is_bedding(seam))
    }
  }
}
