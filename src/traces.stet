// Follows each fault, erosion surface and dike wall across the face, as a student's eye would.
import ./face { Face, Seam }
import ./geometry { Point }
import ./order { Letter }

// An unbroken line that one event made. Its seams run from left to right.
pub data Trace { maker: Letter, seams: List<Seam> } where seams.size > 0

pub fn Trace.first(self) -> Seam { @seams[0] }
pub fn Trace.last(self) -> Seam { @seams[@seams.size - 1] }
pub fn Trace.length(self) -> F64 { @seams.sum(seam => seam.segment.length()) }
pub fn Trace.is_dike_wall(self) -> Bool { @first().surface is none }

pub fn Trace.ends(self) -> [Point; 2] { [@first().segment.start(), @last().segment.end()] }

pub fn Trace.top(self) -> Point {
  [start, end] = @ends()
  if start.y > end.y { start } else { end }
}

pub fn Trace.distance_to_end(self, at: Point) -> F64 {
  [start, end] = @ends()
  min((at - start).length(), (at - end).length())
}

pub fn Trace.distance(self, at: Point) -> F64 {
  geometry.least_distance(@seams, seam => seam.segment.distance(at))
}

// Whether the line carries on both ways from a place.
pub fn Trace.passes_through(self, at: Point) -> Bool {
  @distance_to_end(at) > touching and @distance(at) < touching
}

// Corners are exact fractions with small denominators, so two that are this close are the same.
pub const touching = 1e-8

pub fn find(face: Face) -> List<Trace> {
  var traces = List<Trace>()
  for seam in face.seams {
    maker = maker_of(face, seam) else continue
    before = traces.find_where(each => {
      each.maker == maker and (each.last().segment.end() - seam.segment.start()).length() < touching
    })

    if before is some(at) {
      traces[at].seams.push(seam)
    } else {
      traces.push(Trace { maker, seams: [seam] })
    }
  }

  traces
}

// Returns none for bedding, and where two dikes meet if it can't be seen whose wall that is.
fn maker_of(face: Face, seam: Seam) -> Letter? {
  if seam.surface is not none { return seam.surface }
  match (face.kinds[seam.below], face.kinds[seam.above]) {
    (:dike, :dike) => {
      // The wall belongs to the dike that carries on along the same line, past the other.
      in_line = face.seams.filter(other => other.segment.line == seam.segment.line)
      is_lower = in_line.any(other => other.below == seam.below and other.above != seam.above)
      is_upper = in_line.any(other => other.above == seam.above and other.below != seam.below)
      if is_lower == is_upper { none } else if is_lower { seam.below } else { seam.above }
    }
    (:dike, _) => seam.below
    (_, :dike) => seam.above
    else => none
  }
}
