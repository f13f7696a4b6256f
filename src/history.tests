import vectors { Vec2 }
import ./model { dike_from, fault_from, planed_to, tilt_by }

fn cells_at(cells: [Cell], x: F64, y: F64) -> List<Time?> {
  cells.filter(cell => model.holds(cell.shape, Vec2 { x, y })).map(cell => cell.made_by)
}

test "each layer settles on the one before" {
  cells = play([:deposit(100), :deposit(150)])
  expect cells_at(cells, 10.0, 99.0) == [0]
  expect cells_at(cells, 10.0, 101.0) == [1]
  expect cells_at(cells, 10.0, 151.0) == [none]
}

test "erosion can take a whole layer" {
  expect play([:deposit(100), :deposit(150), planed_to(100)]).all(cell => cell.made_by != 1)
}

test "a fault drops the block above it, and leaves the other" {
  cells = play([:deposit(100), :deposit(300), fault_from(400, 200, -20)])
  expect cells_at(cells, 100.0, 61.0) == [1] and cells_at(cells, 100.0, 59.0) == [0]
  expect cells_at(cells, 700.0, 99.0) == [0]
}

test "a dike stops at the ground" {
  cells = play([:deposit(100), dike_from(400, 200), :deposit(300)])
  expect cells_at(cells, 440.0, 99.0) == [1] and cells_at(cells, 440.0, 101.0) == [2]
}

// Round numbers make new cuts fall exactly on old ones.
type Notch = Int where 0 <= it <= 8
type Step = deposit(Notch) | tilt(Notch) | erode(Notch) | fault(Notch, Bool) | dike(Notch, Bool)
type Steps = List<Step> where it.size <= 12

fn event_for(step: Step) -> Event {
  match step {
    :deposit(notch) => :deposit(notch * 50)
    :tilt(notch) => tilt_by((notch - 4) * 5)
    :erode(notch) => planed_to(notch * 50)
    :fault(notch, leans_right) => fault_from(notch * 100, if leans_right { 200 } else { -200 }, 25)
    :dike(notch, leans_right) => dike_from(notch * 100, if leans_right { 200 } else { -200 })
  }
}

test "every place is in one polygon, of the rock that the model has there" (steps: Steps) {
  events = steps.map(event_for)
  cells = play(events)
  for column in 0..24 {
    for row in 0..12 {
      (x, y) = (F64(column) * 33.0 + 0.3183, F64(row) * 37.0 + 0.2718)
      expect cells_at(cells, x, y) == [model.rock_at(events, x, y)]
    }
  }
}
