import ./geometry { Line }
import ./helpers { exposed, invented }
import ./history { Event }
import ./model

fn flaw_in(events: [Event]) -> Flaw? { Draft(View(exposed(events).face)).flaw() }

expect flaw_in([:deposit(100), :deposit(200)]) is none
expect flaw_in([:deposit(100), :deposit(105), :deposit(200)]) == :no_room_for_label
expect flaw_in([:deposit(200), model.tilt_by(20)]) == :broken_column

expect flaw_in([:deposit(400), model.dike_from(300, 300), model.dike_from(240, 150)])
  == :glancing_cut

fn glances(first_slope: Int, second_slope: Int) -> Bool {
  var events: List<Event> = [:deposit(500)]
  for slope in [first_slope, second_slope] { events.push(:fault(Line.through(400, 200, slope), 1)) }
  has_glancing_cut(View(exposed(events + [model.planed_to(400)]).face))
}

test "two nearly upright faults that lean opposite ways meet at a glancing angle" {
  expect glances(1000, -1000)
}

// Counts steps of 2° from upright. Each lean is an odd number of degrees, so none is quite upright.
type Lean = Int where -18 <= it < 18

fn slope_of(lean: Lean) -> Int {
  (100.0 / F64(2 * lean + 1).to_radians().tan()).round().to_int() else panic("no lean is upright")
}

test "faults glance just if they cross at under 25°, however they lean" (a: Lean, b: Lean) {
  if a != b {
    expect glances(slope_of(a), slope_of(b)) == (2 * (a - b).abs() < 25)
  }
}

test "faults glance at 24.998°, and not at 25.003°" {
  expect glances(118, 366) and not glances(114, 343)
}

test "a cliff is passed over if two faults only cross at its very edge" {
  faults = [model.fault_from(400, 200, 1), model.fault_from(403, -200, 1)]
  expect flaw_in([:deposit(400), faults[0], faults[1], model.planed_to(300)]) == :faint_evidence
}

// The hidden fault has moved the other one's path, and the cliff has no flaw besides.
test "a cliff is passed over if one of its faults is wholly hidden" {
  (events, exposure) = invented(:medium, 10052)
  kinds = exposure.face.kinds
  expect events.count(event => event is :fault(_, _)) == 2
  expect kinds.count(kind => kind is :fault) == 1
  expect Level.medium.fewest_events <= kinds.size <= Level.medium.most_events
  expect not suits(:medium, kinds)
}
