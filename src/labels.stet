// Finds places for the letters on the picture.
import vectors { Vec2 }
import ./face { Body, Face }
import ./geometry { Point }
import ./order { Letter }
import ./traces { Trace }

pub data Label { letter: Letter, at: Point }

pub const radius = 10.0

// Labels each body of rock, and each piece of a fault or an erosion surface, that has room.
pub fn place(face: Face) -> List<Label> {
  var labels = List<Label>()
  for line in traces.find(face) {
    if line.is_dike_wall() { continue }
    if place_on(line, face, labels) is some(at) { labels.push(Label { letter: line.maker, at }) }
  }

  for body in face.bodies {
    if place_in(body, face, labels) is some(at) { labels.push(Label { letter: body.rock, at }) }
  }

  labels
}

// The distance from a place to the edge of the nearest label.
pub fn clearance(labels: [Label], at: Point) -> F64 {
  geometry.least_distance(labels, label => (label.at - at).length()) - radius
}

// A label may cover bedding, but no other line, and not the ends of its own, which are evidence.
fn place_on(line: Trace, face: Face, labels: [Label]) -> Point? {
  places = line.seams.flat_map(seam => seam.segment.places(8.0)).filter(at => {
    line.distance_to_end(at) >= 2.0 * radius
      and clearance(labels, at) >= 2.0 * radius
      and face.room(at, seam => seam.surface != line.maker and not face.is_bedding(seam))
        >= 1.5 * radius
  })

  places.max_by(at => face.room(at, seam => seam.surface != line.maker))
}

fn place_in(body: Body, face: Face, labels: [Label]) -> Point? {
  best = try midline(body).max_by(at => room_in(body, face, labels, at))
  if room_in(body, face, labels, best) >= radius + 1.0 { best } else { none }
}

fn room_in(body: Body, face: Face, labels: [Label], at: Point) -> F64 {
  min(face.room(at, seam => seam.touches(body.rock)), clearance(labels, at) - 4.0)
}

// Returns places that are halfway between the bottom and the top of the body.
fn midline(body: Body) -> List<Point> {
  var places = List<Point>()
  for column in 0..face.width by 5 {
    x = F64(column)
    var bottom = F64.infinity(), top = -F64.infinity()
    for shape in body.shapes {
      if shape.span.left.float() <= x <= shape.span.right.float() {
        bottom = min(bottom, shape.floor.point(x).y)
        top = max(top, shape.ceiling.point(x).y)
      }
    }

    if bottom < top { places.push(Vec2 { x, y: (bottom + top) / 2.0 }) }
  }

  places.filter(at => body.holds(at))
}
