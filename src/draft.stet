// Judges whether a cliff makes a fair question. A code gets the first of its cliffs that passes, so
// an edit here, or in what this imports, can change the cliff that a printed code gets.
import ./clues { Clue }
import ./contacts
import ./face { Kind }
import ./invent { Level }
import ./labels
import ./order
import ./view { View }

// This also ensures that every fault shows, which `fault_paths` relies on.
pub fn suits(level: Level, kinds: [Kind]) -> Bool {
  level.fewest_events <= kinds.size <= level.most_events and kinds.count(is_steep) == level.cuts
}

// A cliff with what its contacts show, which is all that it's judged by. Paths have no say.
pub data Draft { view: View, found: List<Clue> }

pub fn Draft.new(take view: View) -> Draft {
  found = contacts.read_face(view)
  Draft { view, found }
}

pub type Flaw =
  | no_room_for_label  // Something shows, but too little of it to ask about.
  | broken_column      // Two layers, erosions or tilts aren't joined by contacts.
  | faint_evidence     // An order hangs on a contact that only some students would make out.
  | glancing_cut       // Two lines meet at so slight an angle that it's hard to see which is cut.

pub fn Draft.flaw(self) -> Flaw? {
  cliff = @view.face
  for letter, kind in cliff.kinds {
    if kind is not :tilt(_) and not @view.labels.any(label => label.letter == letter) {
      return :no_room_for_label
    }
  }

  facts = clues.plain_facts(@found)
  column = cliff.letters().filter(letter => not is_steep(cliff.kinds[letter]))
  if column.any(a => column.any(b => order.is_open(facts, a, b))) { return :broken_column }
  if @found.any(clue => not order.follows(facts, clue.fact.older, clue.fact.younger)) {
    return :faint_evidence
  }

  if has_glancing_cut(@view) { :glancing_cut } else { none }
}

fn is_steep(kind: Kind) -> Bool { kind is :fault | :dike }

const least_crossing_degrees = 25.0

fn has_glancing_cut(view: View) -> Bool {
  steep = view.traces.filter(line => is_steep(view.face.kinds[line.maker]))
  steep.any(a => steep.any(b => {
    a.maker != b.maker
      and a.first().segment.line.degrees_to(b.first().segment.line) < least_crossing_degrees
      and a.ends().any(end => b.distance(end) < 2.0 * labels.radius)
  }))
}
