import random
import vectors { Vec2 }
import ./face { Segment }
import ./geometry { Span }
import ./history { Event, Reach, world_left, world_right }
import ./invent { Level }
import ./model { canyon_below, dike_from, fault_from, level_seam, planed_to, tilt_by }

fn all_clues(cliff: Face, more_labels: [Label] = []) -> List<Clue> {
  placed = labels.place(cliff) + more_labels
  found = read_face(cliff, placed)
  found + read_paths(cliff, placed, found.filter(clue => clue.is_plain()).map(clue => clue.fact))
}

// Returns the essential facts that are plain to see, with each event named by its true time.
fn reading(events: [Event]) -> Text {
  var rng = random.new(1)
  exposure = face.expose(events, edit rng)
  plain = all_clues(exposure.face).filter(clue => clue.is_plain())
  order.essential(plain.map(clue => clue.fact))
    .map(fact => "{exposure.true_times[fact.older]}<{exposure.true_times[fact.younger]}")
    .sorted()
    .join(" ")
}

test "layers are read from the bottom up" {
  expect reading([:deposit(100), :deposit(200), :deposit(300)]) == "0<1 1<2"
}

test "a dike and a fault that never meet aren't ordered" {
  expect reading([:deposit(400), dike_from(100, 300), fault_from(600, 300, 10), planed_to(300)])
    == "0<1 0<2"
}

test "of two cuts that cross, the unbroken one is younger" {
  first = each(dike_from(300, 200), fault_from(300, 200, 15))
  second = each(dike_from(480, -200), fault_from(480, -200, 15))
  expect reading([:deposit(450), first, second, planed_to(380)]) == "0<1 1<2"
}

test "a cut that ends at a fault isn't ordered unless its other half shows" {
  first = each(dike_from(300, 200), fault_from(300, 200, 15))
  expect reading([:deposit(600), first, fault_from(560, -200, -30), planed_to(300)]) == "0<1 0<2"
}

test "nor is a dike that ends against another dike" {
  expect reading([:deposit(280), dike_from(300, 200), dike_from(550, -200)]) == "0<1 0<2"
}

test "a cut that ends at an erosion surface is older than it, and one that crosses is younger" {
  cut = each(dike_from(300, 200), fault_from(300, 200, 15))
  expect reading([:deposit(300), cut, planed_to(200), :deposit(400)]) == "0<1 1<2 2<3"
  expect reading([:deposit(300), planed_to(200), :deposit(400), cut]) == "0<1 1<2 2<3"
}

test "an angular unconformity dates a tilt, but a dike below it could be older or younger" {
  events: List<Event> = [
    :deposit(100),
    :deposit(400),
    tilt_by(20),
    dike_from(300, 200),
    planed_to(250),
    :deposit(320),
    :deposit(400),
  ]
  expect reading(events) == "0<1 1<2 1<3 2<4 3<4 4<5 5<6"
}

test "an erosion surface between parallel layers is older than their tilt" {
  events: List<Event> = [
    :deposit(100),
    :deposit(300),
    planed_to(200),
    :deposit(280),
    :deposit(360),
    tilt_by(15),
  ]
  expect reading(events) == "0<1 1<2 2<3 3<4 4<5"
}

test "a sliver is no evidence" {
  expect reading([:deposit(100), :deposit(102), :deposit(300)]) == ""
}

// The fault lifts the base of the top layer from 300 to 330 on its left.
const faulted: List<Event> = [:deposit(100), :deposit(300), :deposit(500), fault_from(300, 200, 15)]

test "a step dates a fault if both sides have room for a ring, even with none for a letter" {
  expect reading(faulted + [canyon_below(each(400, 337))]) == "0<1 1<2 2<3"
  expect reading(faulted + [canyon_below(each(336, 330))]) == "0<1 1<2 1<3"
}

test "a step that either of two faults could have made dates neither" {
  expect reading(faulted + [fault_from(400, 300, 5), canyon_below(400)]) == "0<1 1<2 1<3 1<4"
}

// The dike hides the place where the fault meets the erosion surface.
fn buried_fault(ground: Int) -> List<Event> {
  [
    :deposit(300),
    fault_from(300, 200, 15),
    planed_to(200),
    :deposit(300),
    :deposit(ground),
    dike_from(480, -200),
  ]
}

test "an unbroken contact dates a fault if there's room for a ring where they cross" {
  expect reading(buried_fault(400)) == "0<1 0<2 1<3 2<3 3<4 4<5"
  expect reading(buried_fault(307)) == "0<1 0<2 1<3 2<3 3<5"
  expect reading(buried_fault(306)) == "0<1 0<2 1<5 2<3 3<5"
}

test "but not if another fault could have moved the path on its way there" {
  expect reading(buried_fault(400) + [fault_from(570, -200, 10)]) == "0<1 0<2 1<5 2<3 3<4 4<5 4<6"
  expect reading(buried_fault(400) + [fault_from(650, -200, 10)]) == "0<1 0<2 1<3 2<3 3<4 4<5 4<6"
}

test "a fault that an unbroken contact dates can't account for a step above that" {
  events: List<Event> = [
    :deposit(300),
    fault_from(300, 200, 10),
    planed_to(120),
    :deposit(190),
    :deposit(300),
    :deposit(500),
    dike_from(405, -200),
    fault_from(590, -300, 10),
    canyon_below(400),
  ]
  expect reading(events) == "0<1 0<2 1<3 2<3 3<4 4<5 5<6 5<7"
}

type Obstacle = dike | letter | canyon | filled_canyon
type Shift = Int where -20 <= it <= 20

// The fault's path meets the top of layer 3 at 450 across, whatever the tilt.
test "a contact that stays in line dates a fault, whatever is in the way" (
  obstacle: Obstacle,
  shift: Shift,
  dip: Shift,
) {
  var events = buried_fault(400), more_labels = List<Label>(), rng = random.new(1)
  match obstacle {
    :dike => events.push(dike_from(583 + shift, -200))
    :letter => more_labels.push(Label { letter: 0, at: Vec2 { x: F64(450 + shift), y: 311.0 } })
    :canyon => events.push(canyon_below(380 + shift))
    :filled_canyon => events += [canyon_below(340 + shift), :deposit(420)]
  }

  exposure = face.expose(events + [tilt_by(dip)], edit rng)
  facts =
    all_clues(exposure.face, more_labels).filter(clue => clue.is_plain()).map(clue => clue.fact)
  [fault, layer] =
    [1, 3].filter_map(time => exposure.true_times.find(time)) else panic("both are in view")
  expect order.follows(facts, fault, layer)
}

// The faults lean together and drop both rims of the canyon by as much, so the rims stay in line.
test "but not if a second fault could have undone the step" {
  faults: List<Event> = [fault_from(280, 200, -15), fault_from(620, -200, 15)]
  expect reading([:deposit(100), :deposit(330), :deposit(500)] + faults + [canyon_below(400)])
    == "0<1 1<2 1<3 1<4"
}

// The first fault's line passes left of the canyon, but the second has carried its top half into
// it.
test "nor if that fault could have been moved in between, out of sight" {
  faults: List<Event> = [fault_from(685, -100, -30), fault_from(385, 300, 10)]
  expect reading([:deposit(100), :deposit(305), :deposit(500)] + faults + [canyon_below(360)])
    == "0<1 1<2 1<3 1<4"
}

test "nor if one side has no room for a ring" {
  rim = each(306, 307)
  ground: List<Reach> = [
    Reach { span: Span(world_left, 450), line: Line.level(400) },
    Reach { span: Span(450, world_right), line: Line.level(rim) },
  ]
  expect reading(buried_fault(400) + [:erosion(ground), canyon_below(400)]).contains("1<3")
    == (rim == 307)
}

test "no clue, however faint, goes against what happened" (level: Level, seed: u32) {
  var rng = random.new(seed)
  exposure = face.expose(invent.history(level, edit rng), edit rng)
  cliff = exposure.face

  // A cliff with a hidden cut is passed over before its paths are read.
  shows_every_cut = cliff.kinds.count(kind => kind is :fault | :dike) == level.cuts
  clues = if shows_every_cut { all_clues(cliff) } else { read_face(cliff, labels.place(cliff)) }
  expect clues.size > 0
  for clue in clues {
    expect exposure.true_times[clue.fact.older] < exposure.true_times[clue.fact.younger]
  }
}

// The lengths below help to decide which cliff a code gets, but hardly any cliff comes near them.
// So each is tried a millimeter short and a millimeter long, on loose lines.
const bare = Face {
  kinds: [:layer, :layer, :dike, :dike, :fault, :fault],
  bodies: [],
  seams: [],
  ground: [],
}

test "a dip takes 3.5 m of bedding to see" {
  length = each(3499, 3501)
  cliff = Face { ..bare, seams: [level_seam(length, 0, 1)] }
  view = View { face: cliff, labels: [], traces: [] }
  expect (view.dip_of(0) is not none) == (length > 3500)
}

test "a dike that's cut has to show for 1.4 m on each side" {
  length = each(1399, 1401)
  fault = Trace { maker: 4, seams: [level_seam(3000, 2, 0, 4), level_seam(length, 0, 2, 4)] }
  view = View { face: bare, labels: [], traces: [fault] }
  expect view.might_end_there(2, fault.first(), fault) == (length < 1400)
}

test "a wall that cuts a dike has to carry on for 1.4 m past it" {
  length = each(1399, 1401)
  wall = Trace { maker: 3, seams: [level_seam(3000, 2, 3), level_seam(length, 0, 3)] }
  far_wall = Trace { maker: 3, seams: [level_seam(3000, 3, 2)] }
  view = View { face: bare, labels: [], traces: [wall, far_wall] }
  expect view.might_end_there(2, wall.first(), wall) == (length < 1400)
}

test "a fault that's cut has to show for 1.4 m on each side" {
  length = each(1399, 1401)
  long = Trace { maker: 4, seams: [level_seam(3000, 0, 0, 4)] }
  short = Trace { maker: 4, seams: [level_seam(length, 0, 0, 4)] }
  across = Segment { span: Span(50, 150), line: Line.through(100, 100, 200) }
  cut = Trace { maker: 5, seams: [Seam { segment: across, below: 0, above: 0, surface: 5 }] }
  view = View { face: bare, labels: [], traces: [long, short, cut] }
  expect view.might_branch(long, cut) == (length < 1400)
}
