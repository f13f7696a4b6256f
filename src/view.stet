// The picture as a student sees it, with its letters, and how clear each place on it is.
// `contacts` measures with this, so an edit here can change the cliff that a printed code gets.
import ./clues { Spot }
import ./face { Face, Seam }
import ./geometry { Point }
import ./labels { Label }
import ./order { Letter }
import ./traces { Trace }

pub data View { face: Face, labels: List<Label>, traces: List<Trace> }

pub fn View.new(take cliff: Face) -> View {
  (placed, lines) = (labels.place(cliff), traces.find(cliff))
  View { face: cliff, labels: placed, traces: lines }
}

pub fn View.spot_at(self, seam: Seam, at: Point) -> Spot {
  Spot { at, room: @room(at, other => not other.is_same_contact(seam)) }
}

pub fn View.room(self, at: Point, is_in_the_way: fn(Seam) -> Bool) -> F64 {
  min(@face.room(at, is_in_the_way), labels.clearance(@labels, at))
}

// Whether a student can tell which letter a line has.
pub fn View.is_named(self, line: Trace) -> Bool {
  if line.is_dike_wall() { return @has_label_beside(line.first(), line.maker) }
  @labels.any(label => label.letter == line.maker and line.passes_through(label.at))
}

pub fn View.has_label_beside(self, seam: Seam, rock: Letter) -> Bool {
  @face.bodies.any(body => {
    body.rock == rock
      and body.borders(seam.segment)
      and @labels.any(label => label.letter == rock and body.holds(label.at))
  })
}
