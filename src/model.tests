// A plain model of the rock, with no polygons. It follows one point back through the history.
import ./face { Seam, Segment }
import ./geometry { Fraction, Line, Point, Span, Trapezoid }
import ./history { Event, Reach, Time, world_left, world_right }
import ./order { Letter }

fn height(line: Line, x: F64) -> F64 { (F64(line.slope) * x + F64(line.intercept)) / 100.0 }

fn covers(span: Span, x: F64) -> Bool { span.left.float() <= x < span.right.float() }

pub fn holds(shape: Trapezoid, at: Point) -> Bool {
  covers(shape.span, at.x) and height(shape.floor, at.x) <= at.y < height(shape.ceiling, at.x)
}

// Returns the event that made the rock which ends up at a place, or none for air.
pub fn rock_at(events: [Event], x: F64, y: F64) -> Time? {
  last = try events.last()
  time = events.size - 1
  earlier = events[..time]
  match last {
    :deposit(level) => {
      found = rock_at(earlier, x, y)
      if found is none and y < F64(level) { time } else { found }
    }
    :tilt(lift) => rock_at(earlier, x, y - height(lift, x))
    :erosion(surface) => {
      is_gone = surface.any(reach => covers(reach.span, x) and y > height(reach.line, x))
      if is_gone { none } else { rock_at(earlier, x, y) }
    }
    :fault(plane, heave) => {
      if y < height(plane, x) { return rock_at(earlier, x, y) }
      rock_at(earlier, x - F64(heave), y - F64(heave * plane.slope) / 100.0)
    }
    :dike(lower, upper) => {
      host = try rock_at(earlier, x, y)
      if height(lower, x) < y < height(upper, x) { time } else { host }
    }
  }
}

// The rest build events and seams, for histories and faces that are written by hand.

pub fn planed_to(level: Int) -> Event {
  :erosion([Reach { span: Span(world_left, world_right), line: Line.level(level) }])
}

// A plateau at the height of `rim`, with a canyon whose floor is 240 up, from 380 to 520 across.
pub fn canyon_below(rim: Int) -> Event {
  wall = (rim - 240) * 5
  :erosion([
    Reach { span: Span(world_left, 360), line: Line.level(rim) },
    Reach { span: Span(360, 380), line: Line.through(360, rim, -wall) },
    Reach { span: Span(380, 520), line: Line.level(240) },
    Reach { span: Span(520, 540), line: Line.through(540, rim, wall) },
    Reach { span: Span(540, world_right), line: Line.level(rim) },
  ])
}

pub fn tilt_by(slope: Int) -> Event { :tilt(Line.through(400, 0, slope)) }

pub fn fault_from(x: Int, slope: Int, heave: Int) -> Event {
  :fault(Line.through(x, 0, slope), heave)
}

pub fn dike_from(x: Int, slope: Int) -> Event {
  :dike(Line.through(x, 0, slope), Line.through(x - 34 * slope.sign(), 0, slope))
}

// This runs to the right from 100 across and 100 up.
pub fn level_seam(millimeters: Int, below: Letter, above: Letter, surface: Letter? = none) -> Seam {
  span = Span { left: geometry.whole(100), right: Fraction(10_000 + millimeters, 100) }
  Seam { segment: Segment { span, line: Line.level(100) }, below, above, surface }
}
