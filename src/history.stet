// The events of a geologic history, and what each does to the polygons of a cross section.
import ./geometry { Line, Span, Trapezoid }

// A straight stretch of an eroded surface.
pub data Reach { span: Span, line: Line }

pub type Event =
  | deposit(level: Int)  // Sediment fills all open space below this height.
  | tilt(lift: Line)  // Each place rises by this line's height there.
  | erosion(surface: List<Reach>)  // The reaches have to cover `world`.
  | fault(plane: Line, heave: Int)  // The block above the plane slides this far to the right.
  | dike(lower_wall: Line, upper_wall: Line)  // Magma replaces the rock between the walls.

// An event's position in its history.
pub type Time = Size

// A polygon of one rock, or of air.
pub data Cell {
  shape: Trapezoid,
  made_by: Time?,            // The deposit or dike, or none for air.
  top_cut_by: Time? = none,  // The fault or erosion that left its ceiling.
}

// The world is so much larger than a cliff that no fault or tilt brings its edges into view.
pub const world_left = -2_000
pub const world_right = 3_000
const world = Span(world_left, world_right)
const depths = Line.level(-10_000)
const sky = Line.level(10_000)

pub fn play(events: [Event]) -> List<Cell> {
  var cells: List<Cell> = [air(world, depths)]
  for time, event in events {
    cells = match event {
      :deposit(level) => cells.flat_map(cell => cell.filled(Line.level(level), time))
      :tilt(lift) => cells.map(cell => Cell { ..cell, shape: cell.shape.lifted(lift) })
      :erosion(surface) => surface.flat_map(reach => eroded(cells, reach, time))
      :fault(plane, heave) => cells.flat_map(cell => cell.faulted(plane, heave, time))
      :dike(lower, upper) => cells.flat_map(cell => cell.intruded(lower, upper, time))
    }
  }

  cells
}

fn air(span: Span, floor: Line) -> Cell {
  Cell { shape: Trapezoid(span, floor, sky), made_by: none }
}

fn Cell.below(self, line: Line, cut_by: Time?) -> List<Cell> {
  @shape.below(line).map(shape => {
    Cell { ..self, shape, top_cut_by: if shape.ceiling == line { cut_by } else { @top_cut_by } }
  })
}

fn Cell.above(self, line: Line) -> List<Cell> {
  @shape.above(line).map(shape => Cell { ..self, shape })
}

fn Cell.filled(self, level: Line, time: Time) -> List<Cell> {
  if @made_by is not none { return [self] }
  @shape.below(level).map(shape => Cell { shape, made_by: time }) + @above(level)
}

fn eroded(cells: [Cell], reach: Reach, time: Time) -> List<Cell> {
  var left: List<Cell> = [air(reach.span, reach.line)]
  for cell in cells {
    shape = cell.shape.within(reach.span) else continue
    left += Cell { ..cell, shape }.below(reach.line, time)
  }

  left
}

fn Cell.faulted(self, plane: Line, heave: Int, time: Time) -> List<Cell> {
  moved = @above(plane).map(cell => Cell { ..cell, shape: cell.shape.slid(plane, heave) })
  @below(plane, time) + moved
}

fn Cell.intruded(self, lower: Line, upper: Line, time: Time) -> List<Cell> {
  if @made_by is none { return [self] }
  melted = @shape.above(lower).flat_map(shape => shape.below(upper))
  @below(lower, none) + melted.map(shape => Cell { shape, made_by: time }) + @above(upper)
}
