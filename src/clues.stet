// Reads the order of events from what covers or cuts what. This is only given the picture, and
// never the history behind it.
import ./face { Face, Seam }
import ./geometry { Line, Point }
import ./labels { Label }
import ./order { Fact, Letter }
import ./traces { Trace, touching }

pub type Evidence =
  | rests_on  // A layer lies on an older layer, or on an erosion surface.
  | cuts  // A fault, a dike or an erosion surface cuts an older rock.
  | stops_at  // An older line ends at a younger one, which carries on.
  | tipped(like: Letter)  // A layer dips just like the one that the tilt is known by.
  | bevels(below: Letter, above: Letter)  // The dip changes across an erosion surface.
  | stepped(Step)  // A layer's base is out of line across a fault's path.
  | unbroken  // A layer's top runs straight across a fault's path.
  | in_line(right: Spot, crossing: Point)  // A layer's top lines up on the two sides of a path.

// A place on the picture. `room` is how far one can see around it, before something else intrudes.
pub data Spot { at: Point, room: F64 }

// Which side is lower allows for the contact's dip, as the heights of the two spots don't.
pub data Step { right: Spot, dips: Bool, is_lower_on_right: Bool }

// If a clue is seen on both sides of a path, its `spot` is the one on the left.
pub data Clue { fact: Fact, evidence: Evidence, spot: Spot }

// A circle of this radius is about 3 mm across on a printed sheet.
const least_room = 7.0
const least_length = 2.0 * least_room

fn Spot.is_plain(self) -> Bool { @room >= least_room }

pub fn Clue.spots(self) -> List<Spot> {
  match @evidence {
    :stepped(step) => [@spot, step.right]
    :in_line(right, _) => [@spot, right]
    else => [@spot]
  }
}

pub fn Clue.is_plain(self) -> Bool { @spots().all(spot => spot.is_plain()) }

// Returns the best clue for each fact that a contact shows, however faintly.
pub fn read_face(face: Face, placed: [Label]) -> List<Clue> {
  view = View { face, labels: placed, traces: traces.find(face) }
  var best = Map<Fact, Clue>()
  for clue in view.bedding() + view.cuts() + view.junctions() + view.tilts() {
    if best.get(clue.fact) is some(known) and known.spot.room >= clue.spot.room { continue }
    best[clue.fact] = clue
  }

  best.values()
}

// Dates faults by their paths, which are their lines carried straight on upward from where they
// end. Returns only plain clues that add an order to what's `known`. Every fault has to show
// somewhere on the face, since one that's wholly hidden could make a step or move a path unseen.
pub fn read_paths(face: Face, placed: [Label], known: [Fact]) -> List<Clue> {
  view = View { face, labels: placed, traces: traces.find(face) }
  var found = List<Clue>()

  // Dating one fault can rule it out as a cause of what's seen at another, so look again each time.
  loop {
    facts = known + found.map(clue => clue.fact)
    crossings = view.crossings(facts)
    next = view.steps(facts).first()
      else crossings.filter_map(crossing => view.unbroken(crossing)).first()
      else crossings.filter_map(crossing => view.in_line(crossing, facts)).first()
      else return found
    found.push(next)
  }
}

type View { face: read Face, labels: [Label], traces: List<Trace> }

fn Clue.new(older: Letter, younger: Letter, evidence: Evidence, spot: Spot) -> Clue {
  Clue { fact: Fact { older, younger }, evidence, spot }
}

fn View.bedding(self) -> List<Clue> {
  @face.seams.filter(seam => @face.is_bedding(seam)).map(seam => {
    Clue(seam.below, seam.above, :rests_on, @spot_on(seam, [seam.below, seam.above]))
  })
}

fn View.cuts(self) -> List<Clue> {
  var clues = List<Clue>()
  for line in @traces {
    for seam in line.seams {
      for rock in [seam.below, seam.above] {
        if rock == line.maker { continue }
        var spot = @spot_on(seam, [rock])

        if not @is_named(line) or @might_end_there(rock, seam, line) { spot.room = 0.0 }

        if @face.kinds[line.maker] is :erosion and rock == seam.above {
          clues.push(Clue(line.maker, rock, :rests_on, spot))
        } else {
          clues.push(Clue(rock, line.maker, :cuts, spot))
        }
      }
    }
  }

  clues
}

// Magma can stop against an older fault or dike. So a dike only counts as cut by one if it's seen
// on both sides, and a wall that cuts it has to be seen to carry on past it.
fn View.might_end_there(self, rock: Letter, seam: Seam, line: Trace) -> Bool {
  if @face.kinds[rock] is not :dike or @face.kinds[line.maker] is :erosion { return false }
  if line.is_dike_wall() and line.length() < seam.segment.length() + least_length { return true }
  along = @traces
    .filter(each => each.maker == line.maker)
    .flat_map(each => each.seams.filter(part => part.segment.length() >= least_length))
  not (along.any(each => each.below == rock) and along.any(each => each.above == rock))
}

// A fault can branch off an older one, so it too only counts as cut if it's seen on both sides.
fn View.might_branch(self, line: Trace, through: Trace) -> Bool {
  if @face.kinds[line.maker] is not :fault or @face.kinds[through.maker] is not :fault {
    return false
  }

  pieces = @traces.filter(each => each.maker == line.maker and each.length() >= least_length)
  pieces.count(piece => piece.ends().any(end => passes_through(through, end))) < 2
}

fn View.junctions(self) -> List<Clue> {
  var clues = List<Clue>()
  for line in @traces {
    if line.is_dike_wall() { continue }
    for at in line.ends() {
      [through] = @traces.filter(other => passes_through(other, at)) else continue
      room = if @is_named(line) and @is_named(through) and not @might_branch(line, through) {
        min(through.distance_to_end(at), @room(at, _ => false))
      } else {
        0.0
      }

      clues.push(Clue(line.maker, through.maker, :stops_at, Spot { at, room }))
    }
  }

  clues
}

fn passes_through(line: Trace, at: Point) -> Bool {
  line.distance_to_end(at) > touching and line.distance(at) < touching
}

fn View.tilts(self) -> List<Clue> {
  var clues = List<Clue>()
  for tilt in @face.letters() {
    :tilt(first_tipped) = @face.kinds[tilt] else continue
    dip = @dip_of(first_tipped) else continue
    for seam in @face.seams {
      if @dip_of(seam.below) != dip { continue }
      spot = @spot_on(seam, [seam.below, seam.above])
      if @face.is_bedding(seam) {
        clues.push(Clue(seam.above, tilt, :tipped(first_tipped), spot))
      } else if seam.surface is some(surface) and @face.kinds[surface] is :erosion {
        if @dip_of(seam.above) is some(above) and above != dip {
          clues.push(Clue(tilt, surface, :bevels(seam.below, seam.above), spot))
        }
      }
    }
  }

  clues
}

// A layer's dip can only be seen where it has a fair length of bedding against another layer.
fn View.dip_of(self, layer: Letter) -> Int? {
  seam = try @face.seams.first_where(each => {
    each.touches(layer) and @face.is_bedding(each) and each.segment.length() >= 5.0 * least_room
  })

  seam.segment.line.slope
}

fn View.faults(self) -> List<Trace> { @traces.filter(line => @face.kinds[line.maker] is :fault) }

fn plane(fault: Trace) -> Line { fault.first().segment.line }

// How far a place is to the right of a fault's line, however far that has to be carried on.
fn right_of(fault: Trace, at: Point) -> F64 { at.x - plane(fault).x_at(at.y) }

// A line that only touches one of the places counts.
fn comes_between(fault: Trace, a: Point, b: Point) -> Bool {
  (first, second) = (right_of(fault, a), right_of(fault, b))
  min(first, second) < touching and max(first, second) > -touching
}

// A fault that's older than a layer can't have shifted it.
fn View.could_have_shifted(self, layer: Letter, known: [Fact]) -> List<Trace> {
  @faults().filter(fault => not order.follows(known, fault.maker, layer))
}

// The steps across the narrowest gaps come first, since they're the easiest to see.
fn View.steps(self, known: [Fact]) -> List<Clue> {
  var clues = List<Clue>()
  for (left, right) in @out_of_line() {
    (layer, from, to) = (left.above, left.segment.end(), right.segment.start())
    suspects = @could_have_shifted(layer, known).filter(fault => comes_between(fault, from, to))
    fault = suspects.first_where(each => {
      @is_named(each) and right_of(each, from) < touching and right_of(each, to) > -touching
    }) else continue

    if suspects.any(other => other.maker != fault.maker) { continue }
    if order.follows(known, layer, fault.maker) { continue }
    (on_left, on_right) = @spots_across(left, right) else continue

    // The pieces of one contact are parallel.
    step = Step {
      right: on_right,
      dips: left.segment.line.slope != 0,
      is_lower_on_right: right.segment.line.intercept < left.segment.line.intercept,
    }

    clues.push(Clue(layer, fault.maker, :stepped(step), on_left))
  }

  clues
}

// Returns each pair of pieces of one contact that aren't in line, both ways around.
fn View.out_of_line(self) -> List<(Seam, Seam)> {
  pieces = @face.seams.filter(seam => @face.is_bedding(seam))
  var pairs = List<(Seam, Seam)>()
  for a in pieces {
    for b in pieces {
      if a.is_same_contact(b) and not a.is_in_line_with(b) { pairs.push((a, b)) }
    }
  }

  pairs.sorted_by(((a, b)) => (b.segment.start() - a.segment.end()).length())
}

// Picks a plain spot on each side of a step. A dip can bring the best two to the same height, which
// would read as no step at all, so it prefers a pair that differ in whole meters.
fn View.spots_across(self, left: Seam, right: Seam) -> (Spot, Spot)? {
  lefts = @plain_spots([left], left.segment.end())
  rights = @plain_spots([right], right.segment.start())
  for a in lefts {
    for b in rights {
      if (a.at.y / 10.0).round() != (b.at.y / 10.0).round() { return (a, b) }
    }
  }

  (try lefts.first(), try rights.first())
}

// The best come first: those with ample room, and of them the closest to `end`. A piece with no
// letter may have just a short clear stretch, so this looks every centimeter.
fn View.plain_spots(self, pieces: [Seam], end: Point) -> List<Spot> {
  pieces
    .flat_map(seam => seam.segment.places(0.1).map(at => @spot_at(seam, at)))
    .filter(spot => spot.is_plain())
    .sorted_by(spot => (-min(spot.room, 2.0 * least_room), (spot.at - end).length()))
}

// Where a fault's path meets the line of a piece of bedding, which needn't reach that far.
type Crossing { fault: Trace, seam: Seam, at: Point }

// Returns those that could add an order, on paths that no other fault could have moved.
fn View.crossings(self, known: [Fact]) -> List<Crossing> {
  var crossings = List<Crossing>()
  for fault in @faults().filter(each => @is_named(each)) {
    for seam in @face.seams.filter(each => @face.is_bedding(each)) {
      if order.follows(known, fault.maker, seam.below) { continue }
      at = meets_path(fault, seam.segment.line) else continue
      if @faults().any(other => @could_have_moved(other, fault, at, known)) { continue }
      crossings.push(Crossing { fault, seam, at })
    }
  }

  crossings
}

fn View.unbroken(self, crossing: Crossing) -> Clue? {
  Crossing { fault, seam, at } = crossing
  if seam.segment.distance(at) > touching { return none }
  spot = @spot_at(seam, at)
  if spot.is_plain() { Clue(fault.maker, seam.below, :unbroken, spot) } else { none }
}

fn View.in_line(self, crossing: Crossing, known: [Fact]) -> Clue? {
  Crossing { fault, seam, at } = crossing
  pieces = @face.seams.filter(each => each.is_in_line_with(seam))

  // Most contacts are only on one side, and looking for spots is slow.
  if pieces.all(each => each.segment.end().x < at.x + touching) { return none }
  if pieces.all(each => each.segment.start().x > at.x - touching) { return none }

  // A second fault's step could have undone this one's.
  others = @could_have_shifted(seam.above, known).filter(other => other.maker != fault.maker)
  if others.any(other => @is_lost_beyond(other.maker, crossing, known)) { return none }
  spots = @plain_spots(pieces, at)
    .filter(spot => not others.any(other => comes_between(other, spot.at, at)))

  left = try spots.first_where(spot => spot.at.x < at.x)
  right = try spots.first_where(spot => spot.at.x > at.x)
  Clue(fault.maker, seam.below, :in_line(right, at), left)
}

// Whether the crossing's fault could have moved each path of `other`, to where it can't be seen.
fn View.is_lost_beyond(self, other: Letter, crossing: Crossing, known: [Fact]) -> Bool {
  @faults()
    .filter(piece => piece.maker == other)
    .all(piece => @could_have_moved(crossing.fault, piece, crossing.at, known))
}

// Where a line meets a fault's path, at the fault's upper end or beyond it.
fn meets_path(fault: Trace, line: Line) -> Point? {
  at = try plane(fault).meeting(line)
  if at.y > fault.top().y - touching { at } else { none }
}

// Whether `other` could have moved a fault's path aside, on its way up to a place.
fn View.could_have_moved(self, other: Trace, fault: Trace, up_to: Point, known: [Fact]) -> Bool {
  if other.maker == fault.maker or order.follows(known, other.maker, fault.maker) { return false }
  at = meets_path(fault, plane(other)) else return false
  at.y < up_to.y + touching and not @is_cut_off_below(other.maker, at.y)
}

// Whether a fault is seen to end at an erosion surface, short of this height.
fn View.is_cut_off_below(self, fault: Letter, height: F64) -> Bool {
  @faults().any(piece => {
    piece.maker == fault
      and piece.top().y < height - touching
      and @traces.any(
        line => @face.kinds[line.maker] is :erosion and passes_through(line, piece.top())
      )
  })
}

// The clearest spot on a seam. It has no room unless those of its `rocks` have labels.
fn View.spot_on(self, seam: Seam, rocks: [Letter]) -> Spot {
  spots = seam.segment.places(12.0).map(at => @spot_at(seam, at))
  best = spots.max_by(spot => spot.room) else panic("a segment has a middle")
  if rocks.all(rock => @has_label_beside(seam, rock)) { best } else { Spot { ..best, room: 0.0 } }
}

fn View.spot_at(self, seam: Seam, at: Point) -> Spot {
  Spot { at, room: @room(at, other => not other.is_same_contact(seam)) }
}

fn View.room(self, at: Point, is_in_the_way: fn(Seam) -> Bool) -> F64 {
  min(@face.room(at, is_in_the_way), labels.clearance(@labels, at))
}

// Whether a student can tell which letter a line has.
fn View.is_named(self, line: Trace) -> Bool {
  if line.is_dike_wall() { return @has_label_beside(line.first(), line.maker) }
  @labels.any(label => label.letter == line.maker and passes_through(line, label.at))
}

fn View.has_label_beside(self, seam: Seam, rock: Letter) -> Bool {
  @face.bodies.any(body => {
    body.rock == rock
      and body.borders(seam.segment)
      and @labels.any(label => label.letter == rock and body.holds(label.at))
  })
}
