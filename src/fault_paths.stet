// Dates faults by their paths, which are their lines carried straight on upward from where they
// end. This is only given the picture, and never the history behind it.
//
// Paths are read once a cliff has been chosen. So an edit here can change a key and its marks, but
// never the cliff that a printed code gets.
import ./clues { Clue, Spot, Step, least_room }
import ./draft { Draft }
import ./face { Seam }
import ./geometry { Line, Point, whole_meters }
import ./order { Fact, Letter }
import ./traces { Trace, touching }
import ./view { View }

// Returns the draft's clues, followed by those of its paths. Every fault has to show somewhere on
// the face, since one that's wholly hidden could make a step or move a path unseen.
pub fn all_clues(draft: Draft) -> List<Clue> {
  draft.found + read_paths(draft.view, clues.plain_facts(draft.found))
}

// Returns only plain clues that add an order to what's `known`.
fn read_paths(view: View, known: [Fact]) -> List<Clue> {
  faults = view.traces.filter(line => view.face.kinds[line.maker] is :fault)
  var survey = Survey { view, faults, known }, found = List<Clue>()

  // Dating one fault can rule it out as a cause of what's seen at another, so look again each time.
  loop {
    next = survey.next_clue() else return found
    survey.known.push(next.fact)
    found.push(next)
  }
}

// The pieces of a picture's faults, and the orders that are known so far.
type Survey { view: read View, faults: List<Trace>, known: List<Fact> }

// The first clue to give an order is the one that the key cites, so the easiest to see are tried
// first. A step or an unbroken contact shows at a glance, but it takes a ruler to see that two
// places are in line. Trying them in another order could reword keys that are already printed.
fn Survey.next_clue(self) -> Clue? {
  if @steps().first() is some(step) { return step }
  crossings = @crossings()
  crossings.filter_map(crossing => @unbroken(crossing)).first()
    else crossings.filter_map(crossing => @in_line(crossing)).first()
}

fn plane(fault: Trace) -> Line { fault.first().segment.line }

// How far a place is to the right of a fault's line, however far that has to be carried on.
fn right_of(fault: Trace, at: Point) -> F64 { at.x - plane(fault).x_at(at.y) }

// A line that only touches one of the places counts.
fn comes_between(fault: Trace, a: Point, b: Point) -> Bool {
  (first, second) = (right_of(fault, a), right_of(fault, b))
  min(first, second) < touching and max(first, second) > -touching
}

// A fault that's older than a layer can't have shifted it.
fn Survey.could_have_shifted(self, layer: Letter) -> List<Trace> {
  @faults.filter(fault => not order.follows(@known, fault.maker, layer))
}

// The steps across the narrowest gaps come first, since they're the easiest to see.
fn Survey.steps(self) -> List<Clue> {
  var clues = List<Clue>()
  for (left, right) in @out_of_line() {
    (layer, from, to) = (left.above, left.segment.end(), right.segment.start())
    suspects = @could_have_shifted(layer).filter(fault => comes_between(fault, from, to))
    fault = suspects.first_where(each => {
      @view.is_named(each) and right_of(each, from) < touching and right_of(each, to) > -touching
    }) else continue

    if suspects.any(other => other.maker != fault.maker) { continue }
    if order.follows(@known, layer, fault.maker) { continue }
    (on_left, on_right) = @spots_across(left, right) else continue

    // The pieces of one contact are parallel.
    step = Step {
      right: on_right,
      dips: left.segment.line.slope != 0,
      is_lower_on_right: right.segment.line.intercept < left.segment.line.intercept,
    }

    clues.push(Clue(layer, fault.maker, :stepped(step), on_left))
  }

  clues
}

// Returns each pair of pieces of one contact that aren't in line, both ways around.
fn Survey.out_of_line(self) -> List<(Seam, Seam)> {
  pieces = @view.face.seams.filter(seam => @view.face.is_bedding(seam))
  var pairs = List<(Seam, Seam)>()
  for a in pieces {
    for b in pieces {
      if a.is_same_contact(b) and not a.is_in_line_with(b) { pairs.push((a, b)) }
    }
  }

  pairs.sorted_by(((a, b)) => (b.segment.start() - a.segment.end()).length())
}

// Picks a plain spot on each side of a step. A dip can bring the best two to the same height, which
// would read as no step at all, so it prefers a pair that differ in whole meters.
fn Survey.spots_across(self, left: Seam, right: Seam) -> (Spot, Spot)? {
  lefts = @plain_spots([left], left.segment.end())
  rights = @plain_spots([right], right.segment.start())
  for a in lefts {
    for b in rights {
      if whole_meters(a.at.y) != whole_meters(b.at.y) { return (a, b) }
    }
  }

  (try lefts.first(), try rights.first())
}

// The best come first: those with ample room, and of them the closest to `end`. A piece with no
// letter may have just a short clear stretch, so this looks every centimeter.
fn Survey.plain_spots(self, pieces: [Seam], end: Point) -> List<Spot> {
  pieces
    .flat_map(seam => seam.segment.places(0.1).map(at => @view.spot_at(seam, at)))
    .filter(spot => spot.is_plain())
    .sorted_by(spot => (-min(spot.room, 2.0 * least_room), (spot.at - end).length()))
}

// Where a fault's path meets the line of a piece of bedding, which needn't reach that far.
type Crossing { fault: Trace, seam: Seam, at: Point }

// Returns those that could add an order, on paths that no other fault could have moved.
fn Survey.crossings(self) -> List<Crossing> {
  var crossings = List<Crossing>()
  for fault in @faults.filter(each => @view.is_named(each)) {
    for seam in @view.face.seams.filter(each => @view.face.is_bedding(each)) {
      if order.follows(@known, fault.maker, seam.below) { continue }
      at = meets_path(fault, seam.segment.line) else continue
      if @faults.any(other => @could_have_moved(other, fault, at)) { continue }
      crossings.push(Crossing { fault, seam, at })
    }
  }

  crossings
}

fn Survey.unbroken(self, crossing: Crossing) -> Clue? {
  Crossing { fault, seam, at } = crossing
  if seam.segment.distance(at) > touching { return none }
  spot = @view.spot_at(seam, at)
  if spot.is_plain() { Clue(fault.maker, seam.below, :unbroken, spot) } else { none }
}

fn Survey.in_line(self, crossing: Crossing) -> Clue? {
  Crossing { fault, seam, at } = crossing
  pieces = try @pieces_on_both_sides(crossing)

  // A second fault's step could have undone this one's.
  others = @could_have_shifted(seam.above).filter(other => other.maker != fault.maker)
  if others.any(other => @is_lost_beyond(other.maker, crossing)) { return none }

  (left, right) = try @spots_short_of(others, pieces, at)
  Clue(fault.maker, seam.below, :in_line(right, at), left)
}

// The pieces of the contact that are in line with the crossing. Most contacts are only on one side
// of it, and giving up on those saves a slow search for spots.
fn Survey.pieces_on_both_sides(self, crossing: Crossing) -> List<Seam>? {
  pieces = @view.face.seams.filter(each => each.is_in_line_with(crossing.seam))
  is_on_left = pieces.any(each => each.segment.start().x <= crossing.at.x - touching)
  is_on_right = pieces.any(each => each.segment.end().x >= crossing.at.x + touching)
  if is_on_left and is_on_right { pieces } else { none }
}

// Picks a plain spot on each side of a place, with none of the `faults` in between.
fn Survey.spots_short_of(self, faults: [Trace], pieces: [Seam], at: Point) -> (Spot, Spot)? {
  spots = @plain_spots(pieces, at)
    .filter(spot => not faults.any(fault => comes_between(fault, spot.at, at)))

  (try spots.first_where(spot => spot.at.x < at.x), try spots.first_where(spot => spot.at.x > at.x))
}

// Whether the crossing's fault could have moved each path of `other`, to where it can't be seen.
fn Survey.is_lost_beyond(self, other: Letter, crossing: Crossing) -> Bool {
  @faults
    .filter(piece => piece.maker == other)
    .all(piece => @could_have_moved(crossing.fault, piece, crossing.at))
}

// Where a line meets a fault's path, at the fault's upper end or beyond it.
fn meets_path(fault: Trace, line: Line) -> Point? {
  at = try plane(fault).meeting(line)
  if at.y > fault.top().y - touching { at } else { none }
}

// Whether `other` could have moved a fault's path aside, on its way up to a place.
fn Survey.could_have_moved(self, other: Trace, fault: Trace, up_to: Point) -> Bool {
  if other.maker == fault.maker or order.follows(@known, other.maker, fault.maker) { return false }
  at = meets_path(fault, plane(other)) else return false
  at.y < up_to.y + touching and not @is_cut_off_below(other.maker, at.y)
}

// Whether a fault is seen to end at an erosion surface, short of this height.
fn Survey.is_cut_off_below(self, fault: Letter, height: F64) -> Bool {
  @faults.any(piece => {
    piece.maker == fault
      and piece.top().y < height - touching
      and @view.traces.any(
        line => @view.face.kinds[line.maker] is :erosion and line.passes_through(piece.top())
      )
  })
}
