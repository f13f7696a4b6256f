// Draws the patterned cross section. One unit of the page is a decimeter of rock.
import markup
import math { tau }
import vectors { Vec2 }
import ./face { Face, Kind, Segment }
import ./geometry { Point, Trapezoid }
import ./labels
import ./order { Letter }
import ./puzzle { Puzzle }
import ./rocks { Rock, tile_size }
import ./svg

// Where the picture is on its page.
pub const left = 60
pub const bottom = 90 + face.height

pub fn on_page(at: Point) -> Point { Vec2 { x: F64(left) + at.x, y: F64(bottom) - at.y } }

pub fn draw(made: Puzzle) -> Html {
  patterns = made.rocks.map((letter, rock) => pattern(made.face, letter, rock))
  areas = made.rocks.map((letter, _) => area(made.face, letter))
  badges = made.labels.map(label => {
    svg.moved(on_page(label.at), badge(label.letter, made.face.kinds[label.letter]))
  })

  """
    <defs>{patterns}</defs>
    <rect x="{left}" y="{bottom - face.height}" width="{face.width}" height="{face.height}"
      fill="#edf5fb"/>
    {junipers(made.face)}{areas}{lines(made.face)}{scales()}{badges}
    """
}

// A layer's pattern is turned to follow its bedding. In a puzzle, a layer with none is level.
fn pattern(cliff: Face, letter: Letter, rock: Rock) -> Html {
  bedding = cliff.seams.first_where(seam => seam.touches(letter) and cliff.is_bedding(seam))
  dip = bedding.map(seam => seam.segment.line.degrees()) else 0.0
  """
    <pattern id="rock-{letter}" width="{tile_size}" height="{tile_size}"
      patternUnits="userSpaceOnUse" patternTransform="rotate({svg.number(0.0 - dip)}) scale(0.8)">
    <rect x="-1" y="-1" width="{tile_size + 2}" height="{tile_size + 2}" fill="{rock.color}"/>
    <path d="{rock.strokes}" fill="none" stroke="#2b2118" stroke-opacity="0.6" stroke-width="1.1"
      stroke-linecap="round"/>
    </pattern>

    """
}

// All of a rock's polygons go in one path, so that no hairlines show between them.
fn area(cliff: Face, letter: Letter) -> Html {
  bodies = cliff.bodies.filter(body => body.rock == letter)
  path = bodies.flat_map(body => body.shapes.map(outline)).join("")
  "<path fill='url(#rock-{letter})' d='{path}'/>\n"
}

fn outline(shape: Trapezoid) -> Text {
  (from, to) = (shape.span.left.float(), shape.span.right.float())
  (floor, ceiling) = (shape.floor, shape.ceiling)
  corners = [floor.point(from), floor.point(to), ceiling.point(to), ceiling.point(from)]
  svg.polyline(corners.map(on_page)) + "Z"
}

fn lines(cliff: Face) -> Html {
  var contacts = "", erosions = "", faults = ""
  for seam in cliff.seams {
    match seam.surface.map(letter => cliff.kinds[letter]) {
      none => contacts += straight(seam.segment)
      some(:erosion) => erosions += wavy(seam.segment)
      some(_) => faults += straight(seam.segment)
    }
  }

  ground = cliff.ground.map(straight).join("")
  """
    {stroke(contacts, 1.4)}{stroke(erosions, erosion_weight)}
    {stroke(faults, fault_weight)}{stroke(ground, 1.8)}
    """
}

const erosion_weight = 2.6
const fault_weight = 3.6

fn stroke(path: Str, weight: F64) -> Html {
  """
    <path fill="none" stroke="#1d1a17" stroke-linecap="round" stroke-width="{svg.number(weight)}"
      d="{path}"/>

    """
}

fn straight(segment: Segment) -> Text {
  svg.polyline([on_page(segment.start()), on_page(segment.end())])
}

fn wavy(segment: Segment) -> Text {
  points = [segment.start()] + segment.places(1.5) + [segment.end()]
  svg.polyline(points.map(at => rippled(on_page(at))))
}

fn rippled(at: Point) -> Point { Vec2 { ..at, y: at.y + 1.8 * (at.x * tau / 13.0).sin() } }

// A few trees stand on the rim, to show which line is today's ground.
fn junipers(cliff: Face) -> List<Html> {
  tree: Html = "<path fill='#5c7a55' d='M-1 1v-4h-5l4-5h-2l4-7l4 7h-2l4 5h-5v4z'/>"
  [34.0, 51.0, 187.0, 322.0, 336.0, 471.0, 609.0, 748.0, 766.0].filter_map(x => {
    ground = try cliff.ground.first_where(each => each.start().x <= x <= each.end().x)
    if ground.line.slope.abs() > 30 { return none }
    svg.moved(on_page(ground.line.point(x)), tree)
  })
}

// The frame, marked in meters, by which the key says where each contact is.
fn scales() -> Html {
  var marks = List<Html>()
  for x in 0..=face.width by 100 {
    mark: Html = "{stroke("M0 0v5", 1.0)}<text y='18' text-anchor='middle'>{x / 10} m</text>"
    marks.push(svg.moved(on_page(svg.point(x, 0)), mark))
  }

  for y in 0..=face.height by 100 {
    mark: Html = "{stroke("M0 0h-5", 1.0)}<text x='-8' y='4' text-anchor='end'>{y / 10} m</text>"
    marks.push(svg.moved(on_page(svg.point(0, y)), mark))
  }

  frame = stroke("M{left} {bottom}h{face.width}v-{face.height}h-{face.width}z", 1.4)
  "{frame}<g font-size='11'>{marks}</g>"
}

// A sample of how an event looks, 48 wide and 28 high. It needs the picture on the same page.
pub fn swatch(letter: Letter, kind: Kind) -> Html {
  match kind {
    :layer | :dike => "<rect width='48' height='28' fill='url(#rock-{letter})' stroke='#1d1a17'/>"
    :fault => stroke("M16 26L32 2", fault_weight)
    :erosion => {
      stroke(svg.polyline(List.filled_by(48, x => rippled(svg.point(x, 14)))), erosion_weight)
    }
    :tilt(_) => stroke("M2 24H46M2 24L42 4M28 24a26 26 0 0 0-2.7-11.6", 1.4)
  }
}

// A rock's letter is in a circle, and any other event's is in a dark square.
pub fn badge(letter: Letter, kind: Kind) -> Html {
  name: Html = "<text y='5' text-anchor='middle' font-weight='bold'>{order.name(letter)}</text>"
  if kind is :layer | :dike {
    return "<circle r='{svg.number(labels.radius)}' fill='#fff' stroke='#1d1a17'/>{name}"
  }

  "<rect x='-9' y='-9' width='18' height='18' rx='4' stroke='#fff'/><g fill='#fff'>{name}</g>"
}
