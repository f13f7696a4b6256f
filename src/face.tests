import ./helpers { exposed }
import ./model { dike_from, fault_from, planed_to, tilt_by }

fn seen(events: [Event]) -> List<Time> { exposed(events).true_times.sorted() }

test "a layer that has eroded away gets no letter" {
  expect seen([:deposit(100), :deposit(200), planed_to(100), :deposit(300)]) == [0, 2, 3]
}

test "a layer gets no letter if it eroded in two bites, or its place was later cut through" {
  tipped: List<Event> = [:deposit(100), :deposit(130), tilt_by(10), planed_to(100)]
  expect seen(tipped) == [0, 1, 2]
  expect seen(tipped + [planed_to(60), :deposit(300)]) == [0, 2, 4, 5]

  cut = each(fault_from(300, 200, 15), dike_from(300, 200))
  expect seen([:deposit(100), :deposit(200), planed_to(100), :deposit(300), cut]) == [0, 2, 3, 4]
}

test "a layer that's still buried, a fault out of view and today's ground get no letter" {
  expect seen([:deposit(0), :deposit(200), fault_from(1500, 200, -10), planed_to(150)]) == [1]
}

test "a tilt is seen only if a layer that it was the first to tip is" {
  expect seen([:deposit(200), tilt_by(10), tilt_by(10)]) == [0, 1]
  expect seen([:deposit(200), tilt_by(10), planed_to(-50), :deposit(100)]) == [3]
}

test "a dike parts each layer in two, and is one body itself" {
  Exposure { face, true_times } = exposed([:deposit(100), :deposit(200), dike_from(400, 200)])
  expect face.bodies.map(body => true_times[body.rock]).sorted() == [0, 0, 1, 1, 2]
  expect face.seams.size == 6
}

test "a fault is a seam even with the same layer on both sides" {
  Exposure { face, true_times } = exposed([:deposit(200), fault_from(400, 200, 10), planed_to(150)])
  [seam] = face.seams else panic("expected one seam")
  expect seam.below == seam.above and seam.surface == letter_at(true_times, 1)
  expect seam.segment.span == Span(400, 475)
}
