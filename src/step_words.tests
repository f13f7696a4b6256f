// The key's words about a step have to tell a reader which side has dropped.
import ./geometry { Point }
import ./helpers { code_of }
import ./history { Event, Time }
import ./key
import ./model
import ./puzzle { Invention, history_of, invention_of }

// Carries each step's contact on from its left ring, and asks the model whether that passes over
// the right ring. A reader goes by the heights, unless the key says to allow for a dip.
fn expect_steps_read_rightly(invention: Invention) {
  puzzle = invention.puzzle
  (events, true_times) = history_of(invention)
  expect puzzle.conclusions.any(clue => clue.evidence is :stepped(_))
  for at, clue in puzzle.conclusions {
    if clue.evidence is not :stepped(_) { continue }
    [left, right] = clue.spots().map(spot => spot.at) else panic("a step has two rings")
    slope = base_slope(events, true_times[clue.fact.older], left)
    is_lower_on_right = right.y < left.y + slope * (right.x - left.x)
    words = key.conclusion(puzzle, at).words
    if slope.abs() < 0.005 {
      heights = (words.cut('(').1 else "").words().filter_map(word => word.to_int())
      expect words.ends_with("up on the right).") and heights[0] != heights[1]
      expect (heights[1] < heights[0]) == is_lower_on_right
    } else {
      side = if is_lower_on_right { "right" } else { "left" }
      expect words.ends_with("up on the right). Allowing for its dip, it's lower on the {side}.")
    }
  }
}

// The slope of a layer's base at a place on it, to the nearest thousandth.
fn base_slope(events: [Event], layer: Time, at: Point) -> F64 {
  List
      .filled_by(2000, step => F64(step - 1000) / 1000.0)
      .first_where(slope => model.rock_at(events, at.x + 1.0, at.y + slope) == layer)
    else panic("no layer dips by 45°")
}

// Few cliffs cite a step, and fewer still one that dips. So this builds one across a canyon.
fn stepped_by(fault: Event, dip: Int) -> Invention {
  invention_of([
    :deposit(100),
    :deposit(310),
    :deposit(500),
    fault,
    model.canyon_below(400),
    model.tilt_by(dip),
  ])
}

type Heave = Int where 13 <= it <= 21
type Dip = Int where -45 <= it <= 45

test "a step's words tell which side has dropped, however it dips" (heave: Heave, dip: Dip) {
  (x, slope) = each((300, 200), (600, -200))
  expect_steps_read_rightly(stepped_by(model.fault_from(x, slope, each(heave, -heave)), dip))
}

test "a step's words tell which side has dropped on real cliffs" {
  code = each(
    "easy-112",
    "medium-579",
    "medium-1006",
    "hard-412",
    "hard-741",
    "hard-1562",
    "hard-191078",
  )
  expect_steps_read_rightly(Invention(code_of(code)))
}
