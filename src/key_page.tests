import ./helpers { code_of }
import ./invent { Level }
import ./labels
import ./puzzle { Code }

test "each conclusion has a ring, or one on each side of a path, and no number hides a letter" (
  level: Level,
  seed: u64,
) {
  set_time_limit(120s)
  invention = Invention(Code { level, seed })
  made = invention.puzzle
  pairs = made.conclusions.count(clue => clue.evidence is :stepped(_) | :in_line(_, _))
  expect draw(invention).count("<circle r='7'/>") == made.conclusions.size + pairs
  expect tag_places(made).all(place => labels.clearance(made.labels, place) >= 9.0)
}

// A number's radius is 9, a letter's is 10, and a ring's is 8 to the outside of its line.
fn expect_nothing_covered(numbers: [Point], rings: [Point], letters: [Point]) {
  for index, at in numbers {
    expect letters.all(letter => (letter - at).length() >= 19.0)
    expect rings.all(ring => (ring - at).length() >= 17.0)
    expect numbers[..index].all(other => (other - at).length() >= 18.0)
  }
}

test "no number covers a letter, a ring or another number on a crowded key" {
  code = each("hard-14080", "hard-23307", "hard-17206", "hard-24632", "hard-37217")
  made = Puzzle(code_of(code))
  rings = ringed_places(made).map(ringed => ringed.at)
  (numbers, letters) = (tag_places(made), made.labels.map(label => label.at))
  expect_nothing_covered(numbers, rings, letters)

  // A number that has moved away mustn't strike out a letter, or seem to lead to another ring.
  for index, at in numbers {
    others = letters + rings.filter(ring => ring != rings[index])
    expect others.all(other => geometry.distance_to_stroke(other, rings[index], at) >= 7.0)
  }
}

// As near the frame as a ring can be, and close enough together to get in each other's way.
type Inset = Int where 7 <= it <= 70
type Huddle = List<(Inset, Inset)> where it.size <= 5

test "no number covers anything where rings and letters are packed into a corner" (
  some_rings: Huddle,
  some_letters: Huddle,
) {
  rings = some_rings.map(((x, y)) => svg.point(x, y))
  letters = some_letters.map(((x, y)) => svg.point(x, y))
  numbers = places_beside(rings, letters)
  expect numbers.size == rings.size
  expect_nothing_covered(numbers, rings, letters)

  // The scale's own numbers are just outside the frame.
  expect numbers.all(at => at.x >= 1.0 and at.y >= 1.0)
}
