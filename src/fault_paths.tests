import vectors { Vec2 }
import ./clues { plain_facts, reading }
import ./geometry { Span }
import ./helpers { code_of, exposed }
import ./history { Event, Reach, world_left, world_right }
import ./invent { Level }
import ./labels { Label }
import ./model { canyon_below, dike_from, fault_from, planed_to, tilt_by }
import ./puzzle { Code, Invention, Puzzle, history_of }

// The fault lifts the base of the top layer from 300 to 330 on its left.
const faulted: List<Event> = [:deposit(100), :deposit(300), :deposit(500), fault_from(300, 200, 15)]

test "a step dates a fault if both sides have room for a ring, even with none for a letter" {
  expect reading(faulted + [canyon_below(each(400, 337))]) == "0<1 1<2 2<3"
  expect reading(faulted + [canyon_below(each(336, 330))]) == "0<1 1<2 1<3"
}

test "a step that either of two faults could have made dates neither" {
  expect reading(faulted + [fault_from(400, 300, 5), canyon_below(400)]) == "0<1 1<2 1<3 1<4"
}

// The dike hides the place where the fault meets the erosion surface.
fn buried_fault(ground: Int) -> List<Event> {
  [
    :deposit(300),
    fault_from(300, 200, 15),
    planed_to(200),
    :deposit(300),
    :deposit(ground),
    dike_from(480, -200),
  ]
}

test "an unbroken contact dates a fault if there's room for a ring where they cross" {
  expect reading(buried_fault(400)) == "0<1 0<2 1<3 2<3 3<4 4<5"
  expect reading(buried_fault(307)) == "0<1 0<2 1<3 2<3 3<5"
  expect reading(buried_fault(306)) == "0<1 0<2 1<5 2<3 3<5"
}

test "an unbroken contact doesn't date a fault whose path another could have moved" {
  expect reading(buried_fault(400) + [fault_from(570, -200, 10)]) == "0<1 0<2 1<5 2<3 3<4 4<5 4<6"
  expect reading(buried_fault(400) + [fault_from(650, -200, 10)]) == "0<1 0<2 1<3 2<3 3<4 4<5 4<6"
}

test "a fault that an unbroken contact dates can't account for a step above that" {
  events: List<Event> = [
    :deposit(300),
    fault_from(300, 200, 10),
    planed_to(120),
    :deposit(190),
    :deposit(300),
    :deposit(500),
    dike_from(405, -200),
    fault_from(590, -300, 10),
    canyon_below(400),
  ]
  expect reading(events) == "0<1 0<2 1<3 2<3 3<4 4<5 5<6 5<7"
}

type Obstacle = dike | letter | canyon | filled_canyon
type Shift = Int where -20 <= it <= 20

// The fault's path meets the top of layer 3 at 450 across, whatever the tilt.
test "a contact that stays in line dates a fault, whatever is in the way" (
  obstacle: Obstacle,
  shift: Shift,
  dip: Shift,
) {
  var events = buried_fault(400), more_labels = List<Label>()
  match obstacle {
    :dike => events.push(dike_from(583 + shift, -200))
    :letter => more_labels.push(Label { letter: 0, at: Vec2 { x: F64(450 + shift), y: 311.0 } })
    :canyon => events.push(canyon_below(380 + shift))
    :filled_canyon => events += [canyon_below(340 + shift), :deposit(420)]
  }

  exposure = exposed(events + [tilt_by(dip)])
  var view = View(exposure.face)
  view.labels += more_labels
  facts = plain_facts(all_clues(Draft(view)))
  [fault, layer] =
    [1, 3].filter_map(time => exposure.true_times.find(time)) else panic("both are in view")
  expect order.follows(facts, fault, layer)
}

// The faults lean together and drop both rims of the canyon by as much, so the rims stay in line.
test "an in-line contact doesn't date a fault whose step another could have undone" {
  faults: List<Event> = [fault_from(280, 200, -15), fault_from(620, -200, 15)]
  expect reading([:deposit(100), :deposit(330), :deposit(500)] + faults + [canyon_below(400)])
    == "0<1 1<2 1<3 1<4"
}

// The first fault's line passes left of the canyon, but the second has carried its top half into
// it.
test "an in-line contact doesn't date a fault that could have moved another in between, unseen" {
  faults: List<Event> = [fault_from(685, -100, -30), fault_from(385, 300, 10)]
  expect reading([:deposit(100), :deposit(305), :deposit(500)] + faults + [canyon_below(360)])
    == "0<1 1<2 1<3 1<4"
}

test "an in-line contact doesn't date a fault if one side has no room for a ring" {
  rim = each(306, 307)
  ground: List<Reach> = [
    Reach { span: Span(world_left, 450), line: Line.level(400) },
    Reach { span: Span(450, world_right), line: Line.level(rim) },
  ]
  expect reading(buried_fault(400) + [:erosion(ground), canyon_below(400)]).contains("1<3")
    == (rim == 307)
}

// The rest check real cliffs against a slow model, which shares no code with fault_paths.stet.

data Sighting { seam: Seam, at: Point }

// Walks along each contact between two layers, and pairs each clear place with the next, whatever
// is between them. Each has a little more room than a ring needs.
fn strides(puzzle: Puzzle) -> List<(Sighting, Sighting)> {
  var latest = Map<(Letter, Letter), Sighting>(), pairs = List<(Sighting, Sighting)>()
  for seam in puzzle.face.seams.filter(each => puzzle.face.is_bedding(each)) {
    for at in seam.segment.places(1.5) {
      room = min(puzzle.face.room(at, other => other != seam), labels.clearance(puzzle.labels, at))
      if room < 8.0 { continue }
      if latest.get((seam.below, seam.above)) is some(last) {
        pairs.push((last, Sighting { seam, at }))
      }

      latest[(seam.below, seam.above)] = Sighting { seam, at }
    }
  }

  pairs
}

fn divides(line: Line, places: [Point]) -> Bool {
  0 < places.count(at => at.y > line.point(at.x).y) < places.size
}

// Wherever a contact is seen across a fault's line, and no other fault interferes, the key has to
// give the fault and both layers their true order.
fn expect_faults_dated(code: Code) {
  invention = Invention(code)
  puzzle = invention.puzzle
  (_, true_times) = history_of(invention)
  (cliff, facts, pairs) = (puzzle.face, puzzle.facts(), strides(puzzle))
  for label in puzzle.labels {
    fault = label.letter
    if cliff.kinds[fault] is not :fault { continue }
    lettered = cliff.seams.first_where(seam => {
      seam.surface == fault and seam.segment.distance(label.at) < 0.001
    }) else panic("a letter is on its fault")

    for (from, to) in pairs {
      if not divides(lettered.segment.line, [from.at, to.at]) { continue }
      is_in_doubt = cliff.seams.any(seam => {
        other = seam.surface else return false
        other != fault
          and cliff.kinds[other] is :fault
          and divides(seam.segment.line, [label.at, from.at, to.at])
          and not [fault, from.seam.below].all(later => order.follows(facts, other, later))
      })

      if is_in_doubt { continue }
      for layer in [from.seam.below, from.seam.above] {
        expect order.follows(facts, layer, fault) == (true_times[layer] < true_times[fault])
        expect order.follows(facts, fault, layer) == (true_times[fault] < true_times[layer])
      }
    }
  }
}

test "no fault is left open that the layers date" (level: Level, seed: u64) {
  set_time_limit(120s)
  expect_faults_dated(Code { level, seed })
}

// Most faults touch every layer that dates them, so a few drawn cliffs can miss the other kind.
test "no fault is left open that the layers date, on any of the first cliffs" {
  set_time_limit(120s)
  expect_faults_dated(Code { level: each(Level.all), seed: u64(each(0..40)) })
}

test "no fault is left open just because a dike or a letter is on its path" {
  code = each("medium-494870", "hard-1562", "hard-563955")
  expect_faults_dated(code_of(code))
}
