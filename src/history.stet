// The events of a geologic history, and what each does to the polygons of a cross section.
part proofs/history

import ./geometry { Line, Span, Trapezoid }

// A straight stretch of an eroded surface.
pub data Reach { span: Span, line: Line }

pub type Event =
  | deposit(level: Int)  // Sediment fills all open space below this height.
  | tilt(lift: Line)  // Each place rises by this line's height there.
  | erosion(surface: List<Reach>)  // The reaches have to cover `world`.
  | fault(plane: Line, heave: Int)  // The block above the plane slides this far to the right.
  | dike(lower_wall: Line, upper_wall: Line)  // Magma replaces the rock between the walls.

// An event's position in its history.
pub type Time = Size

// A polygon of one rock, or of air.
pub data Cell {
  shape: Trapezoid,
  made_by: Time?,            // The deposit or dike, or none for air.
  top_cut_by: Time? = none,  // The fault or erosion that left its ceiling.
}

// The world is so much larger than a cliff that no fault or tilt brings its edges into view.
pub const world_left = -2_000
pub const world_right = 3_000
const world = Span(world_left, world_right)
const depths = Line.level(-10_000)
const sky = Line.level(10_000)

pub fn play(events: [Event]) -> List<Cell> {
  last = events.last() else return [air(world, depths)]
  time = events.size - 1
  apply(play(events[..time]), last, time)
}

// Whether an event has left any rock, or any fault or erosion surface.
pub spec fn shows(cells: [Cell], event: Time) -> Bool {
  any cell in cells { cell.made_by == event or cell.top_cut_by == event }
}

// Whether no part of the rock is lower than the surface.
spec fn lies_above(cells: [Cell], rock: Time, surface: [Reach]) -> Bool {
  every cell in cells {
    every reach in surface {
      cell.made_by != rock or not cell.shape.reaches_below(reach.line, reach.span)
    }
  }
}

// Whether the event at `time` is an erosion that cuts at least as deep as what's left of a layer.
spec fn erodes_away(events: [Event], time: Time, layer: Time) -> Bool {
  layer < time < events.size <= Size.max_items()
    and events[layer] is :deposit(_)
    and events[time] is :erosion(surface)
    and if play(events[..time]) returns before { lies_above(before, layer, surface) }
}

pub spec fn is_lost_layer(events: [Event], layer: Time) -> Bool {
  any time: Time { erodes_away(events, time, layer) }
}

// Whatever happens after a layer has eroded away, no sign of it comes back.
pub proof fn lost_layer_is_gone(events: [Event], layer: Time) {
  require is_lost_layer(events, layer)
  claim if play(events) returns cells { not shows(cells, layer) }

  layers_cut_nothing(events, layer)
  prove every time: Time {
    if erodes_away(events, time, layer) {
      if play(events) returns cells { not has_rock(cells, layer) }
    }
  } by {
    eroded_rock_is_gone(events, time, layer)
  }
}

pub spec fn has_rock(cells: [Cell], rock: Time) -> Bool {
  any cell in cells { cell.made_by == rock }
}

pub spec fn has_cut(cells: [Cell], cut: Time) -> Bool {
  any cell in cells { cell.top_cut_by == cut }
}

fn apply(cells: [Cell], event: Event, time: Time) -> List<Cell> {
  claim every rock: Time {
    if has_rock(result, rock) { rock == time or has_rock(cells, rock) }
  }

  claim every cut: Time {
    if has_cut(result, cut) {
      has_cut(cells, cut) or (cut == time and event is not :deposit(_))
    }
  }

  claim every rock: Time {
    if event is :erosion(surface) and lies_above(cells, rock, surface) {
      not has_rock(result, rock)
    }
  }

  match event {
    :deposit(level) => cells.flat_map(cell => cell.filled(Line.level(level), time))
    :tilt(lift) => cells.map(cell => Cell { ..cell, shape: cell.shape.lifted(lift) })
    :erosion(surface) => surface.flat_map(reach => eroded(cells, reach, time))
    :fault(plane, heave) => cells.flat_map(cell => cell.faulted(plane, heave, time))
    :dike(lower, upper) => cells.flat_map(cell => cell.intruded(lower, upper, time))
  }
}

fn air(span: Span, floor: Line) -> Cell {
  Cell { shape: Trapezoid(span, floor, sky), made_by: none }
}

fn Cell.below(self, line: Line, cut_by: Time?) -> List<Cell> {
  @shape.below(line).map(shape => {
    Cell { ..self, shape, top_cut_by: if shape.ceiling == line { cut_by } else { @top_cut_by } }
  })
}

fn Cell.above(self, line: Line) -> List<Cell> {
  @shape.above(line).map(shape => Cell { ..self, shape })
}

fn Cell.filled(self, level: Line, time: Time) -> List<Cell> {
  if @made_by is not none { return [self] }
  @shape.below(level).map(shape => Cell { shape, made_by: time }) + @above(level)
}

spec fn is_spared(cells: [Cell], reach: Reach, part: Cell) -> Bool {
  part.made_by is none or any cell in cells {
    cell.made_by == part.made_by and cell.shape.reaches_below(reach.line, reach.span)
  }
}

fn eroded(cells: [Cell], reach: Reach, time: Time) -> List<Cell> {
  claim every part in result { is_spared(cells, reach, part) }

  var left: List<Cell> = [air(reach.span, reach.line)]
  for cell in cells {
    shape = cell.shape.within(reach.span) else continue
    left += Cell { ..cell, shape }.below(reach.line, time)
  }

  left
}

fn Cell.faulted(self, plane: Line, heave: Int, time: Time) -> List<Cell> {
  moved = @above(plane).map(cell => Cell { ..cell, shape: cell.shape.slid(plane, heave) })
  @below(plane, time) + moved
}

fn Cell.intruded(self, lower: Line, upper: Line, time: Time) -> List<Cell> {
  if @made_by is none { return [self] }
  melted = @shape.above(lower).flat_map(shape => shape.below(upper))
  @below(lower, none) + melted.map(shape => Cell { shape, made_by: time }) + @above(upper)
}
