// Reads the order of events from what covers or cuts what. This is only given the picture, and
// never the history behind it.
//
// A cliff is chosen by what's read here, so an edit can change the cliff that a printed code gets.
import ./clues { Clue, Doubt, Spot, least_room }
import ./face { Seam }
import ./order { Fact, Letter }
import ./traces { Trace }
import ./view { View }

const least_length = 2.0 * least_room

// Returns the best clue for each fact that a contact shows, however faintly.
pub fn read_face(view: View) -> List<Clue> {
  var best = Map<Fact, Clue>()
  for clue in bedding(view) + cuts(view) + junctions(view) + tilts(view) {
    if best.get(clue.fact) is some(known) and clarity(known) >= clarity(clue) { continue }
    best[clue.fact] = clue
  }

  best.values()
}

// A clue with no doubt about it is better than any other, and then one with more room is.
fn clarity(clue: Clue) -> (Bool, F64) { (clue.doubt is none, clue.spot.room) }

fn bedding(view: View) -> List<Clue> {
  view.face.seams.filter(seam => view.face.is_bedding(seam)).map(seam => {
    Clue(seam.below, seam.above, :rests_on, spot_on(view, seam), doubt_of_layers(view, seam))
  })
}

fn doubt_of_layers(view: View, seam: Seam) -> Doubt? {
  is_lettered = [seam.below, seam.above].all(rock => view.has_label_beside(seam, rock))
  if is_lettered { none } else { :no_letter }
}

fn cuts(view: View) -> List<Clue> {
  var clues = List<Clue>()
  for line in view.traces {
    for seam in line.seams {
      spot = spot_on(view, seam)
      for rock in [seam.below, seam.above] {
        if rock == line.maker { continue }
        doubt = doubt_of_cut(view, rock, seam, line)
        if view.face.kinds[line.maker] is :erosion and rock == seam.above {
          clues.push(Clue(line.maker, rock, :rests_on, spot, doubt))
        } else {
          clues.push(Clue(rock, line.maker, :cuts, spot, doubt))
        }
      }
    }
  }

  clues
}

fn doubt_of_cut(view: View, rock: Letter, seam: Seam, line: Trace) -> Doubt? {
  if not view.has_label_beside(seam, rock) or not view.is_named(line) { return :no_letter }
  if might_end_there(view, rock, seam, line) { :might_end_there } else { none }
}

// Magma can stop against an older fault or dike. So a dike only counts as cut by one if it's seen
// on both sides, and a wall that cuts it has to be seen to carry on past it.
fn might_end_there(view: View, rock: Letter, seam: Seam, line: Trace) -> Bool {
  if view.face.kinds[rock] is not :dike or view.face.kinds[line.maker] is :erosion { return false }
  if line.is_dike_wall() and line.length() < seam.segment.length() + least_length { return true }
  along = view.traces
    .filter(each => each.maker == line.maker)
    .flat_map(each => each.seams.filter(part => part.segment.length() >= least_length))
  not (along.any(each => each.below == rock) and along.any(each => each.above == rock))
}

fn junctions(view: View) -> List<Clue> {
  var clues = List<Clue>()
  for line in view.traces {
    if line.is_dike_wall() { continue }
    for at in line.ends() {
      [through] = view.traces.filter(other => other.passes_through(at)) else continue
      spot = Spot { at, room: min(through.distance_to_end(at), view.room(at, _ => false)) }
      doubt = doubt_of_junction(view, line, through)
      clues.push(Clue(line.maker, through.maker, :stops_at, spot, doubt))
    }
  }

  clues
}

fn doubt_of_junction(view: View, line: Trace, through: Trace) -> Doubt? {
  if not view.is_named(line) or not view.is_named(through) { return :no_letter }
  if might_branch(view, line, through) { :might_branch } else { none }
}

// A fault can branch off an older one, so it too only counts as cut if it's seen on both sides.
fn might_branch(view: View, line: Trace, through: Trace) -> Bool {
  if view.face.kinds[line.maker] is not :fault or view.face.kinds[through.maker] is not :fault {
    return false
  }

  pieces = view.traces.filter(each => each.maker == line.maker and each.length() >= least_length)
  pieces.count(piece => piece.ends().any(end => through.passes_through(end))) < 2
}

fn tilts(view: View) -> List<Clue> {
  var clues = List<Clue>()
  for tilt in view.face.letters() {
    :tilt(first_tipped) = view.face.kinds[tilt] else continue
    dip = dip_of(view, first_tipped) else continue
    for seam in view.face.seams {
      if dip_of(view, seam.below) != dip { continue }
      (spot, doubt) = (spot_on(view, seam), doubt_of_layers(view, seam))
      if view.face.is_bedding(seam) {
        clues.push(Clue(seam.above, tilt, :tipped(first_tipped), spot, doubt))
      } else if seam.surface is some(surface) and view.face.kinds[surface] is :erosion {
        if dip_of(view, seam.above) is some(above) and above != dip {
          clues.push(Clue(tilt, surface, :bevels(seam.below, seam.above), spot, doubt))
        }
      }
    }
  }

  clues
}

// A layer's dip can only be seen where it has a fair length of bedding against another layer.
fn dip_of(view: View, layer: Letter) -> Int? {
  seam = try view.face.seams.first_where(each => {
    each.touches(layer) and view.face.is_bedding(each) and each.segment.length() >= 5.0 * least_room
  })

  seam.segment.line.slope
}

// The clearest spot on a seam.
fn spot_on(view: View, seam: Seam) -> Spot {
  spots = seam.segment.places(12.0).map(at => view.spot_at(seam, at))
  spots.max_by(spot => spot.room) else panic("a segment has a middle")
}
