// Small numbers make lines meet at corners and lie along edges.
type Small = Int where -6 <= it <= 6

fn area(shape: Trapezoid) -> F64 {
  (left, right) = (shape.span.left.float(), shape.span.right.float())
  middle = (left + right) / 2.0
  (right - left) * (shape.ceiling.point(middle).y - shape.floor.point(middle).y)
}

expect Fraction(6, -4) == Fraction(-3, 2) and Fraction(0, -7) == whole(0)
expect Fraction(1, 3).is_less(Fraction(1, 2)) and not whole(1).is_less(whole(1))
expect Span(0, 5).overlap(Span(3, 9)) == Span(3, 5)
expect Span(0, 5).overlap(Span(5, 9)) is none

expect [4.99, 5.0, 14.99, 25.0].map(whole_meters) == [0, 1, 1, 3]

test "a cut loses no rock, and leaves each part on its own side" (
  x: Small,
  y: Small,
  slope: Small,
) {
  shape = Trapezoid(Span(-4, 4), Line.level(-2), Line.through(0, 2, 100))
  line = Line.through(x, y, slope * 50)
  (lower, upper) = (shape.below(line), shape.above(line))

  expect ((lower + upper).sum(area) - area(shape)).abs() < 1e-9
  expect (lower + upper).all(part => area(part) > 0.0)
  expect lower.all(part => part.span.where_above(part.ceiling, line) is none)
  expect upper.all(part => part.span.where_above(line, part.floor) is none)
}

test "a block slides along its fault without opening a gap" (slope: Small, heave: Small) {
  plane = Line.through(3, 4, slope * 50)
  expect plane.slid(plane, heave) == plane
  expect Line.level(0).slid(plane, heave).intercept == slope * 50 * heave
}
