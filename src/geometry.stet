// Exact geometry for a cross section, so that two rocks never touch, or part, by a rounding error.
//
// x is in decimeters. A line's height is in millimeters, which makes its slope a whole percentage.
// Tilting and faulting keep both numbers whole, and only the x where two lines cross is a fraction.
import vectors { Vec2 }

// A place for drawing or measuring, in decimeters both ways, with y upward.
pub type Point = Vec2<F64>

pub fn distance_to_stroke(at: Point, start: Point, end: Point) -> F64 {
  (along, offset) = (end - start, at - start)
  (offset - along.scale((offset.dot(along) / along.length_squared()).clamp(0.0, 1.0))).length()
}

// The distance to the nearest of some things, which is infinite if there are none.
pub fn least_distance<T>(things: [T], distance: fn(T) -> F64) -> F64 {
  var nearest = F64.infinity()
  for thing in things { nearest = min(nearest, distance(thing)) }
  nearest
}

// A length as the key gives it.
pub fn whole_meters(decimeters: F64) -> Int {
  (decimeters / 10.0).round().to_int() else panic("a place on the picture is finite")
}

pub const millimeters_per_decimeter = 100

// This is kept in lowest terms, so that `==` compares values.
pub type Fraction { numerator: Int, denominator: Int } where denominator > 0

pub fn whole(n: Int) -> Fraction { Fraction { numerator: n, denominator: 1 } }

pub fn Fraction.new(numerator: Int, denominator: Int) -> Fraction {
  require denominator != 0
  claim result.numerator * denominator == numerator * result.denominator

  divisor = numerator.gcd(denominator) * denominator.sign()
  Fraction { numerator: numerator / divisor, denominator: denominator / divisor }
}

pub fn Fraction.is_less(self, other: Fraction) -> Bool {
  @numerator * other.denominator < other.numerator * @denominator
}

fn Fraction.plus(self, n: Int) -> Fraction {
  Fraction { ..self, numerator: @numerator + n * @denominator }
}

pub fn Fraction.float(self) -> F64 { F64(@numerator) / F64(@denominator) }

// Any x at all that's a ratio of whole numbers, however large they are.
pub spec data Ratio { top: Int, bottom: Int }

spec fn Ratio.minus(self, n: Int) -> Ratio { Ratio { ..self, top: @top - n * @bottom } }

spec fn Fraction.is_left_of(self, x: Ratio) -> Bool { @numerator * x.bottom < x.top * @denominator }

spec fn Fraction.is_right_of(self, x: Ratio) -> Bool {
  @numerator * x.bottom > x.top * @denominator
}

pub data Line { slope: Int, intercept: Int }

pub spec fn Line.is_above(self, other: Line, x: Ratio) -> Bool {
  @slope * x.top + @intercept * x.bottom > other.slope * x.top + other.intercept * x.bottom
}

// Both x and y are in decimeters.
pub fn Line.through(x: Int, y: Int, slope: Int) -> Line {
  Line { slope, intercept: y * millimeters_per_decimeter - slope * x }
}

pub fn Line.level(y: Int) -> Line { Line.through(0, y, 0) }

pub fn Line.point(self, x: F64) -> Point {
  Vec2 { x, y: (F64(@slope) * x + F64(@intercept)) / F64(millimeters_per_decimeter) }
}

pub fn Line.x_at(self, y: F64) -> F64 {
  require @slope != 0

  (y * F64(millimeters_per_decimeter) - F64(@intercept)) / F64(@slope)
}

pub fn Line.meeting(self, other: Line) -> Point? {
  if @slope == other.slope { return none }
  @point(F64(other.intercept - @intercept) / F64(@slope - other.slope))
}

pub fn Line.degrees(self) -> F64 { (F64(@slope) / 100.0).atan().to_degrees() }

// The smaller of the two angles at which the lines cross.
pub fn Line.degrees_to(self, other: Line) -> F64 {
  turn = (@degrees() - other.degrees()).abs()
  min(turn, 180.0 - turn)
}

pub fn Line.lifted(self, lift: Line) -> Line {
  Line { slope: @slope + lift.slope, intercept: @intercept + lift.intercept }
}

// Moves the line along `plane`, by `heave` decimeters to the right.
pub fn Line.slid(self, plane: Line, heave: Int) -> Line {
  Line { ..self, intercept: @intercept + (plane.slope - @slope) * heave }
}

// A range of x, which is never empty.
pub data Span { left: Fraction, right: Fraction } where left.is_less(right)

pub fn Span.new(left: Int, right: Int) -> Span { Span { left: whole(left), right: whole(right) } }

// The ends don't count.
pub spec fn Span.has(self, x: Ratio) -> Bool {
  x.bottom > 0 and @left.is_left_of(x) and @right.is_right_of(x)
}

proof fn is_not_empty(span: Span) {
  claim any x: Ratio { span.has(x) }

  Span { left, right } = span
  between = Ratio {
    top: left.numerator + right.numerator,
    bottom: left.denominator + right.denominator,
  }

  prove span.has(between)
}

fn Span.from(self, x: Fraction) -> Span? {
  claim every at: Ratio {
    (result is some(span) and span.has(at)) == (@has(at) and x.is_left_of(at))
  }

  if not x.is_less(@right) { return none }
  if @left.is_less(x) { Span { ..self, left: x } } else { self }
}

fn Span.until(self, x: Fraction) -> Span? {
  claim every at: Ratio {
    (result is some(span) and span.has(at)) == (@has(at) and x.is_right_of(at))
  }

  if not @left.is_less(x) { return none }
  if x.is_less(@right) { Span { ..self, right: x } } else { self }
}

pub fn Span.overlap(self, other: Span) -> Span? {
  claim every x: Ratio {
    (result is some(span) and span.has(x)) == (@has(x) and other.has(x))
  }

  (try @from(other.left)).until(other.right)
}

// Returns the part of the span in which `upper` is higher than `lower`.
pub fn Span.where_above(self, upper: Line, lower: Line) -> Span? {
  claim every x: Ratio {
    (result is some(span) and span.has(x)) == (@has(x) and upper.is_above(lower, x))
  }

  gain = upper.slope - lower.slope
  if gain == 0 {
    return if upper.intercept > lower.intercept { self } else { none }
  }

  crossing = Fraction(lower.intercept - upper.intercept, gain)
  if gain > 0 { @from(crossing) } else { @until(crossing) }
}

// A polygon with upright sides, one of which may have no height. All rock is made of these.
pub type Trapezoid { pub readonly span: Span, pub readonly floor: Line, pub readonly ceiling: Line }
  // A cut along an edge leaves no film of rock behind, which would get a letter though it can't be
  // seen.
  claim every x: Ratio {
    if @span.has(x) { @ceiling.is_above(@floor, x) }
  }

pub fn Trapezoid.new(span: Span, floor: Line, ceiling: Line) -> Trapezoid {
  require span.where_above(ceiling, floor) == span

  Trapezoid { span, floor, ceiling }
}

pub proof fn has_some_area(shape: Trapezoid) {
  claim any x: Ratio { shape.span.has(x) and shape.ceiling.is_above(shape.floor, x) }

  is_not_empty(shape.span)
}

pub fn Trapezoid.holds(self, at: Point) -> Bool {
  @span.left.float() <= at.x <= @span.right.float()
    and @floor.point(at.x).y <= at.y <= @ceiling.point(at.x).y
}

pub fn Trapezoid.within(self, span: Span) -> Trapezoid? {
  Trapezoid { ..self, span: try @span.overlap(span) }
}

pub spec fn Trapezoid.is_between(self, floor: Line, ceiling: Line, span: Span) -> Bool {
  every x: Ratio {
    if @span.has(x) {
      span.has(x) and not floor.is_above(@floor, x) and not @ceiling.is_above(ceiling, x)
    }
  }
}

// Whether any of the shape is lower than the line, within the span.
pub spec fn Trapezoid.reaches_below(self, line: Line, span: Span) -> Bool {
  any x: Ratio { @span.has(x) and span.has(x) and line.is_above(@floor, x) }
}

pub fn Trapezoid.below(self, line: Line) -> List<Trapezoid> {
  claim result.is_empty() or @reaches_below(line, @span)
  claim every part in result { part.is_between(@floor, line, @span) }

  proof has_some_area(self)
  if line == @ceiling { return [self] }
  kept = @span.where_above(line, @floor) else return []
  proof is_not_empty(kept)
  var parts = List<Trapezoid>()
  if kept.where_above(line, @ceiling) is some(span) { parts.push(Trapezoid { ..self, span }) }
  if kept.where_above(@ceiling, line) is some(span) {
    parts.push(Trapezoid { ..self, span, ceiling: line })
  }

  parts
}

pub fn Trapezoid.above(self, line: Line) -> List<Trapezoid> {
  claim every part in result { part.is_between(line, @ceiling, @span) }

  if line == @floor { return [self] }
  kept = @span.where_above(@ceiling, line) else return []
  var parts = List<Trapezoid>()
  if kept.where_above(@floor, line) is some(span) { parts.push(Trapezoid { ..self, span }) }
  if kept.where_above(line, @floor) is some(span) {
    parts.push(Trapezoid { ..self, span, floor: line })
  }

  parts
}

pub fn Trapezoid.lifted(self, lift: Line) -> Trapezoid {
  Trapezoid { ..self, floor: @floor.lifted(lift), ceiling: @ceiling.lifted(lift) }
}

pub fn Trapezoid.slid(self, plane: Line, heave: Int) -> Trapezoid {
  span = Span { left: @span.left.plus(heave), right: @span.right.plus(heave) }
  (floor, ceiling) = (@floor.slid(plane, heave), @ceiling.slid(plane, heave))
  prove every x: Ratio {
    if span.has(x) { ceiling.is_above(floor, x) }
  } by {
    prove @span.has(x.minus(heave))
  }

  Trapezoid { span, floor, ceiling }
}

// Whether some length of this shape's right side is shared with the left side of `next`.
pub fn Trapezoid.leads_into(self, next: Trapezoid) -> Bool {
  x = @span.right
  x == next.span.left
    and max(@floor.scaled_height(x), next.floor.scaled_height(x))
      < min(@ceiling.scaled_height(x), next.ceiling.scaled_height(x))
}

// The height at x, times the denominator of x.
fn Line.scaled_height(self, x: Fraction) -> Int {
  @slope * x.numerator + @intercept * x.denominator
}
