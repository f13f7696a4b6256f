// The exposed face: the part of the rock that a student sees, lettered in no particular order.
import graph
import random
import ./geometry { Line, Point, Ratio, Span, Trapezoid }
import ./history { Cell, Event, Time }
import ./order { Letter }

// In decimeters.
pub const width = 800
pub const height = 460
const frame_span = Span(0, width)
const frame_bottom = Line.level(0)
const frame_top = Line.level(height)

// A tilt makes no rock and no line, so it's known by a layer that it was the first to tip.
pub type Kind = layer | dike | fault | erosion | tilt(first_tipped: Letter)

// One connected area of a layer or a dike.
pub data Body { rock: Letter, shapes: List<Trapezoid> }

pub fn Body.holds(self, at: Point) -> Bool { @shapes.any(shape => shape.holds(at)) }

pub fn Body.borders(self, segment: Segment) -> Bool {
  @shapes.any(shape => {
    (shape.floor == segment.line or shape.ceiling == segment.line)
      and shape.span.overlap(segment.span) is not none
  })
}

pub data Segment { span: Span, line: Line }

pub fn Segment.start(self) -> Point { @line.point(@span.left.float()) }
pub fn Segment.end(self) -> Point { @line.point(@span.right.float()) }

pub fn Segment.length(self) -> F64 { (@end() - @start()).length() }

// Returns evenly spaced places along the segment, about `gap` apart. One is its middle.
pub fn Segment.places(self, gap: F64) -> List<Point> {
  count = 1 + 2 * ((@length() / gap / 2.0).to_int() else panic("a segment has a finite length"))
  List.filled_by(count, at => @start().mix(@end(), (F64(at) + 0.5) / F64(count)))
}

pub fn Segment.distance(self, at: Point) -> F64 {
  geometry.distance_to_stroke(at, @start(), @end())
}

// A straight stretch where rock meets rock. `surface` is the fault or erosion surface there.
pub data Seam { segment: Segment, below: Letter, above: Letter, surface: Letter? }

pub fn Seam.touches(self, rock: Letter) -> Bool { @below == rock or @above == rock }

// A fault, a dike or the canyon can break one contact into several seams.
pub fn Seam.is_same_contact(self, other: Seam) -> Bool {
  @below == other.below and @above == other.above and @surface == other.surface
}

// Whether the two are pieces of one contact, with no step between them.
pub fn Seam.is_in_line_with(self, other: Seam) -> Bool {
  @segment.line == other.segment.line and @is_same_contact(other)
}

// Nothing in a Face says when anything happened.
pub data Face {
  kinds: List<Kind>,  // By letter.
  bodies: List<Body>,
  seams: List<Seam>,  // From left to right.
  ground: List<Segment>,
}

pub fn Face.letters(self) -> List<Letter> {
  claim every letter: Letter { result.has(letter) == (letter < @kinds.size) }

  List.filled_by(@kinds.size, at => Letter(at))
}

spec fn is_in_frame(shape: Trapezoid) -> Bool {
  shape.is_between(frame_bottom, frame_top, frame_span)
}

spec fn Body.is_in_view(self) -> Bool {
  any shape in @shapes { is_in_frame(shape) }
}

// Each layer that has a letter has a polygon in the picture, and a polygon always has some area.
pub spec fn Face.shows_every_layer(self) -> Bool {
  every letter, kind in @kinds {
    kind is not :layer or any body in @bodies { body.rock == letter and body.is_in_view() }
  }
}

// The legend names a tilt by a layer, which mustn't be one that's gone either.
pub spec fn Face.names_tilts_by_layers(self) -> Bool {
  every kind in @kinds {
    if kind is :tilt(layer) { @kinds.get(layer) is some(:layer) }
  }
}

// Whether one layer simply rests on another there.
pub fn Face.is_bedding(self, seam: Seam) -> Bool {
  seam.surface is none and @kinds[seam.below] is :layer and @kinds[seam.above] is :layer
}

// The distance from a place to the edge of the rock, or to the nearest seam that's in the way.
pub fn Face.room(self, at: Point, is_in_the_way: fn(Seam) -> Bool) -> F64 {
  var room = min(at.y, min(at.x, F64(width) - at.x))
  for segment in @ground { room = min(room, segment.distance(at)) }
  for seam in @seams {
    if is_in_the_way(seam) { room = min(room, seam.segment.distance(at)) }
  }

  room
}

pub data Exposure {
  face: Face,
  true_times: List<Time>,  // By letter.
}

// Plays the events, and gives a letter to each one that has left something to see.
pub fn expose(events: [Event], edit rng: random.Rng) -> Exposure {
  claim result.true_times.size == result.face.kinds.size

  // A layer that has eroded away completely gets no letter.
  claim every layer in result.true_times { not history.is_lost_layer(events, layer) }
  claim result.face.shows_every_layer()
  claim result.face.names_tilts_by_layers()

  played = history.play(events)
  cells = played.flat_map(in_view)
  prove every rock: Time {
    if history.shows(cells, rock) { history.shows(played, rock) }
  }

  prove every rock: Time {
    if history.is_lost_layer(events, rock) { not history.shows(played, rock) }
  } by {
    history.lost_layer_is_gone(events, rock)
  }

  prove every cell in cells { is_in_frame(cell.shape) }
  prove every time in 0..events.size {
    if events[time] is :deposit(_) { not history.has_cut(cells, time) }
  } by {
    history.layers_cut_nothing(events, time)
  }

  joints = find_joints(cells)

  var times = List<Time>()
  for time in 0..events.size {
    invariant every each in times { each < time }
    invariant every i in 0..times.size {
      every j in 0..i { times[i] != times[j] }
    }

    invariant every layer in times { not history.is_lost_layer(events, layer) }

    invariant every each in times {
      each < events.size and (events[each] is not :deposit(_) or history.has_rock(cells, each))
    }

    is_rock = cells.any(cell => cell.made_by == time)
    is_surface = joints.any(joint => {
      cells[joint.lower].top_cut_by == time and cells[joint.upper].made_by is not none
    })

    if is_rock or is_surface or first_tipped(events, times, time) is not none { times.push(time) }
  }

  rng.shuffle(edit times)

  // No event has two letters.
  prove every i, time in times { times.find(time) == i }
  face = Face {
    kinds: times.map(time => kind_of(events, times, time)),
    bodies: find_bodies(cells, joints, times),
    seams: joined(joints.filter_map(joint => seam_at(joint, cells, times))),
    ground: joints.filter(joint => cells[joint.upper].made_by is none).map(joint => joint.segment),
  }

  Exposure { face, true_times: times }
}

fn in_view(cell: Cell) -> List<Cell> {
  claim every part in result {
    is_in_frame(part.shape) and part.made_by == cell.made_by and part.top_cut_by == cell.top_cut_by
  }

  inside = cell.shape.within(frame_span) else return []
  inside.above(frame_bottom)
    .flat_map(shape => shape.below(frame_top))
    .map(shape => Cell { ..cell, shape })
}

fn letter_at(times: [Time], time: Time) -> Letter {
  times.find(time) else panic("every event in view has a letter")
}

// For a tilt, returns one of the `visible` layers that settled since the tilt before it.
fn first_tipped(events: [Event], visible: [Time], time: Time) -> Time? {
  if events[time] is not :tilt(_) { return none }
  since = events[..time].find_last_where(event => event is :tilt(_)) else 0
  visible.first_where(each => since <= each < time and events[each] is :deposit(_))
}

fn kind_of(events: [Event], times: [Time], time: Time) -> Kind {
  match events[time] {
    :deposit(_) => :layer
    :dike(_, _) => :dike
    :fault(_, _) => :fault
    :erosion(_) => :erosion
    :tilt(_) => {
      layer = first_tipped(events, times, time) else panic("a tilt is only seen in its layers")
      :tilt(letter_at(times, layer))
    }
  }
}

// Where a cell of rock touches the cell above it. Both are positions in the list of cells.
data Joint { segment: Segment, lower: Size, upper: Size }

fn find_joints(cells: [Cell]) -> List<Joint> {
  var joints = List<Joint>()
  for lower, cell in cells {
    if cell.made_by is none { continue }
    for upper, other in cells {
      if other.shape.floor != cell.shape.ceiling { continue }
      span = cell.shape.span.overlap(other.shape.span) else continue
      joints.push(Joint { segment: Segment { span, line: cell.shape.ceiling }, lower, upper })
    }
  }

  joints.sort_with((a, b) => a.segment.span.left.is_less(b.segment.span.left))
  joints
}

fn seam_at(joint: Joint, cells: [Cell], times: [Time]) -> Seam? {
  below = letter_at(times, try cells[joint.lower].made_by)
  above = letter_at(times, try cells[joint.upper].made_by)
  surface = cells[joint.lower].top_cut_by.map(time => letter_at(times, time))
  if below == above and surface is none { return none }
  Seam { segment: joint.segment, below, above, surface }
}

// Joins the pieces that carry on from one another. They have to come from left to right.
fn joined(pieces: [Seam]) -> List<Seam> {
  var seams = List<Seam>()
  for piece in pieces {
    before = seams.find_where(seam => {
      seam.segment.span.right == piece.segment.span.left and seam.is_in_line_with(piece)
    })

    if before is some(at) {
      seams[at].segment.span = Span { ..seams[at].segment.span, right: piece.segment.span.right }
    } else {
      seams.push(piece)
    }
  }

  seams
}

fn find_bodies(cells: [Cell], joints: [Joint], times: [Time]) -> List<Body> {
  proved require every cell in cells { is_in_frame(cell.shape) }
  claim every cell in cells {
    if cell.made_by is some(time) {
      any body in result { times.find(time) == body.rock and body.is_in_view() }
    }
  }

  var groups = graph.UnionFind.new()
  for joint in joints {
    (lower, upper) = (cells[joint.lower], cells[joint.upper])
    if lower.made_by == upper.made_by and lower.top_cut_by is none {
      _ = groups.union(joint.lower, joint.upper)
    }
  }

  for i, left in cells {
    for j, right in cells {
      if left.made_by == right.made_by and left.shape.leads_into(right.shape) {
        _ = groups.union(i, j)
      }
    }
  }

  var bodies = Map<(Letter, Size), Body>()
  for at, cell in cells {
    invariant every key, body in bodies {
      body.rock == key.0 and body.shapes.size > 0 and is_in_frame(body.shapes[0])
    }

    invariant every done in cells[..at] {
      if done.made_by is some(time) {
        any key, _ in bodies { times.find(time) == key.0 }
      }
    }

    rock = letter_at(times, cell.made_by else continue)
    bodies.get_or_insert((rock, groups.find(at)), Body { rock, shapes: [] }).shapes.push(cell.shape)
  }

  bodies.values().sorted_by(body => body.rock)
}
