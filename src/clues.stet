// A clue is a place on the picture that shows which of two events came first.
// Which clues count as plain helps to decide the cliff that a code gets.
import ./geometry { Point }
import ./order { Fact, Letter, Past, fits }

pub type Evidence =
  | rests_on  // A layer lies on an older layer, or on an erosion surface.
  | cuts  // A fault, a dike or an erosion surface cuts an older rock.
  | stops_at  // An older line ends at a younger one, which carries on.
  | tipped(like: Letter)  // A layer dips just like the one that the tilt is known by.
  | bevels(below: Letter, above: Letter)  // The dip changes across an erosion surface.
  | stepped(Step)  // A layer's base is out of line across a fault's path.
  | unbroken  // A layer's top runs straight across a fault's path.
  | in_line(right: Spot, crossing: Point)  // A layer's top lines up on the two sides of a path.

// A place on the picture. `room` is how far one can see around it, before something else intrudes.
pub data Spot { at: Point, room: F64 }

// Which side is lower allows for the contact's dip, as the heights of the two spots don't.
pub data Step { right: Spot, dips: Bool, is_lower_on_right: Bool }

// Why a contact may settle nothing, however much room it has.
pub type Doubt =
  | no_letter        // A student can't tell which events meet there.
  | might_end_there  // A dike that seems to be cut could be the younger, and have stopped there.
  | might_branch     // A fault that seems to be cut could be the younger, and have branched off.

// If a clue is seen on both sides of a path, its `spot` is the one on the left.
pub data Clue { fact: Fact, evidence: Evidence, spot: Spot, doubt: Doubt? }

pub fn Clue.new(
  older: Letter,
  younger: Letter,
  evidence: Evidence,
  spot: Spot,
  doubt: Doubt? = none,
) -> Clue {
  Clue { fact: Fact { older, younger }, evidence, spot, doubt }
}

// A circle of this radius is about 3 mm across on a printed sheet.
pub const least_room = 7.0

pub fn Spot.is_plain(self) -> Bool { @room >= least_room }

pub fn Clue.spots(self) -> List<Spot> {
  match @evidence {
    :stepped(step) => [@spot, step.right]
    :in_line(right, _) => [@spot, right]
    else => [@spot]
  }
}

pub fn Clue.is_plain(self) -> Bool { @doubt is none and @spots().all(spot => spot.is_plain()) }

pub spec fn fits_plain_clues(past: Past, found: [Clue]) -> Bool {
  past.times.size == order.letter_count and every clue in found {
    if clue.is_plain() { past.times[clue.fact.older] < past.times[clue.fact.younger] }
  }
}

pub fn plain_facts(found: [Clue]) -> List<Fact> {
  claim every past: Past { fits(past, result) == fits_plain_clues(past, found) }

  found.filter(clue => clue.is_plain()).map(clue => clue.fact)
}
