// Reads the order of events from what covers or cuts what. This is only given the picture, and
// never the history behind it.
import ./face { Face, Seam }
import ./geometry { Point }
import ./labels { Label }
import ./order { Fact, Letter }
import ./traces { Trace, touching }

pub type Evidence =
  | rests_on  // A layer lies on an older layer, or on an erosion surface.
  | cuts  // A fault, a dike or an erosion surface cuts an older rock.
  | stops_at  // An older line ends at a younger one, which carries on.
  | tipped(like: Letter)  // A layer dips just like the one that the tilt is known by.
  | bevels(below: Letter, above: Letter)  // The dip changes across an erosion surface.

// A place on the picture. `room` is how far one can see around it, before something else intrudes.
pub data Spot { at: Point, room: F64 }

pub data Clue { fact: Fact, evidence: Evidence, spot: Spot }

// A circle of this radius is about 3 mm across on a printed sheet.
const least_room = 7.0
const least_length = 2.0 * least_room

pub fn Clue.is_plain(self) -> Bool { @spot.room >= least_room }

// Returns the best clue for each fact that a contact shows, however faintly.
pub fn read_face(face: Face, placed: [Label]) -> List<Clue> {
  view = View { face, labels: placed, traces: traces.find(face) }
  var best = Map<Fact, Clue>()
  for clue in view.bedding() + view.cuts() + view.junctions() + view.tilts() {
    if best.get(clue.fact) is some(known) and known.spot.room >= clue.spot.room { continue }
    best[clue.fact] = clue
  }

  best.values()
}

type View { face: read Face, labels: [Label], traces: List<Trace> }

fn Clue.new(older: Letter, younger: Letter, evidence: Evidence, spot: Spot) -> Clue {
  Clue { fact: Fact { older, younger }, evidence, spot }
}

fn View.bedding(self) -> List<Clue> {
  @face.seams.filter(seam => @face.is_bedding(seam)).map(seam => {
    Clue(seam.below, seam.above, :rests_on, @spot_on(seam, [seam.below, seam.above]))
  })
}

fn View.cuts(self) -> List<Clue> {
  var clues = List<Clue>()
  for line in @traces {
    for seam in line.seams {
      for rock in [seam.below, seam.above] {
        if rock == line.maker { continue }
        var spot = @spot_on(seam, [rock])

        if not @is_named(line) or @might_end_there(rock, seam, line) { spot.room = 0.0 }

        if @face.kinds[line.maker] is :erosion and rock == seam.above {
          clues.push(Clue(line.maker, rock, :rests_on, spot))
        } else {
          clues.push(Clue(rock, line.maker, :cuts, spot))
        }
      }
    }
  }

  clues
}

// Magma can stop against an older fault or dike. So a dike only counts as cut by one if it's seen
// on both sides, and a wall that cuts it has to be seen to carry on past it.
fn View.might_end_there(self, rock: Letter, seam: Seam, line: Trace) -> Bool {
  if @face.kinds[rock] is not :dike or @face.kinds[line.maker] is :erosion { return false }
  if line.is_dike_wall() and line.length() < seam.segment.length() + least_length { return true }
  along = @traces
    .filter(each => each.maker == line.maker)
    .flat_map(each => each.seams.filter(part => part.segment.length() >= least_length))
  not (along.any(each => each.below == rock) and along.any(each => each.above == rock))
}

// A fault can branch off an older one, so it too only counts as cut if it's seen on both sides.
fn View.might_branch(self, line: Trace, through: Trace) -> Bool {
  if @face.kinds[line.maker] is not :fault or @face.kinds[through.maker] is not :fault {
    return false
  }

  pieces = @traces.filter(each => each.maker == line.maker and each.length() >= least_length)
  pieces.count(piece => piece.ends().any(end => passes_through(through, end))) < 2
}

fn View.junctions(self) -> List<Clue> {
  var clues = List<Clue>()
  for line in @traces {
    if line.is_dike_wall() { continue }
    for at in line.ends() {
      [through] = @traces.filter(other => passes_through(other, at)) else continue
      room = if @is_named(line) and @is_named(through) and not @might_branch(line, through) {
        min(through.distance_to_end(at), @room(at, _ => false))
      } else {
        0.0
      }

      clues.push(Clue(line.maker, through.maker, :stops_at, Spot { at, room }))
    }
  }

  clues
}

fn passes_through(line: Trace, at: Point) -> Bool {
  line.distance_to_end(at) > touching and line.distance(at) < touching
}

fn View.tilts(self) -> List<Clue> {
  var clues = List<Clue>()
  for tilt in @face.letters() {
    :tilt(first_tipped) = @face.kinds[tilt] else continue
    dip = @dip_of(first_tipped) else continue
    for seam in @face.seams {
      if @dip_of(seam.below) != dip { continue }
      spot = @spot_on(seam, [seam.below, seam.above])
      if @face.is_bedding(seam) {
        clues.push(Clue(seam.above, tilt, :tipped(first_tipped), spot))
      } else if seam.surface is some(surface) and @face.kinds[surface] is :erosion {
        if @dip_of(seam.above) is some(above) and above != dip {
          clues.push(Clue(tilt, surface, :bevels(seam.below, seam.above), spot))
        }
      }
    }
  }

  clues
}

// A layer's dip can only be seen where it has a fair length of bedding against another layer.
fn View.dip_of(self, layer: Letter) -> Int? {
  seam = try @face.seams.first_where(each => {
    each.touches(layer) and @face.is_bedding(each) and each.segment.length() >= 5.0 * least_room
  })

  seam.segment.line.slope
}

// The clearest spot on a seam. It has no room unless those of its `rocks` have labels.
fn View.spot_on(self, seam: Seam, rocks: [Letter]) -> Spot {
  spots = seam.segment.places(12.0).map(at => {
    Spot { at, room: @room(at, other => Seam { ..other, segment: seam.segment } != seam) }
  })

  best = spots.max_by(spot => spot.room) else panic("a segment has a middle")
  if rocks.all(rock => @has_label_beside(seam, rock)) { best } else { Spot { ..best, room: 0.0 } }
}

fn View.room(self, at: Point, is_in_the_way: fn(Seam) -> Bool) -> F64 {
  min(@face.room(at, is_in_the_way), labels.clearance(@labels, at))
}

// Whether a student can tell which letter a line has.
fn View.is_named(self, line: Trace) -> Bool {
  if line.is_dike_wall() { return @has_label_beside(line.first(), line.maker) }
  @labels.any(label => label.letter == line.maker and passes_through(line, label.at))
}

fn View.has_label_beside(self, seam: Seam, rock: Letter) -> Bool {
  @face.bodies.any(body => {
    body.rock == rock
      and body.borders(seam.segment)
      and @labels.any(label => label.letter == rock and body.holds(label.at))
  })
}
