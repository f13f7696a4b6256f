import ./clues { reading }
import ./face { Face, Segment }
import ./geometry { Line, Span }
import ./history { Event }
import ./model { dike_from, fault_from, level_seam, planed_to, tilt_by }

test "layers are read from the bottom up" {
  expect reading([:deposit(100), :deposit(200), :deposit(300)]) == "0<1 1<2"
}

test "a dike and a fault that never meet aren't ordered" {
  expect reading([:deposit(400), dike_from(100, 300), fault_from(600, 300, 10), planed_to(300)])
    == "0<1 0<2"
}

test "of two cuts that cross, the unbroken one is younger" {
  first = each(dike_from(300, 200), fault_from(300, 200, 15))
  second = each(dike_from(480, -200), fault_from(480, -200, 15))
  expect reading([:deposit(450), first, second, planed_to(380)]) == "0<1 1<2"
}

test "a cut that ends at a fault isn't ordered unless its other half shows" {
  first = each(dike_from(300, 200), fault_from(300, 200, 15))
  expect reading([:deposit(600), first, fault_from(560, -200, -30), planed_to(300)]) == "0<1 0<2"
}

test "a dike that ends against another dike isn't ordered" {
  expect reading([:deposit(280), dike_from(300, 200), dike_from(550, -200)]) == "0<1 0<2"
}

test "a cut that ends at an erosion surface is older than it, and one that crosses is younger" {
  cut = each(dike_from(300, 200), fault_from(300, 200, 15))
  expect reading([:deposit(300), cut, planed_to(200), :deposit(400)]) == "0<1 1<2 2<3"
  expect reading([:deposit(300), planed_to(200), :deposit(400), cut]) == "0<1 1<2 2<3"
}

test "an angular unconformity dates a tilt, but a dike below it could be older or younger" {
  events: List<Event> = [
    :deposit(100),
    :deposit(400),
    tilt_by(20),
    dike_from(300, 200),
    planed_to(250),
    :deposit(320),
    :deposit(400),
  ]
  expect reading(events) == "0<1 1<2 1<3 2<4 3<4 4<5 5<6"
}

test "an erosion surface between parallel layers is older than their tilt" {
  events: List<Event> = [
    :deposit(100),
    :deposit(300),
    planed_to(200),
    :deposit(280),
    :deposit(360),
    tilt_by(15),
  ]
  expect reading(events) == "0<1 1<2 2<3 3<4 4<5"
}

test "a sliver is no evidence" {
  expect reading([:deposit(100), :deposit(102), :deposit(300)]) == ""
}

// The lengths below help to decide which cliff a code gets, but hardly any cliff comes near them.
// So each is tried a millimeter short and a millimeter long, on loose lines.
const bare = Face {
  kinds: [:layer, :layer, :dike, :dike, :fault, :fault],
  bodies: [],
  seams: [],
  ground: [],
}

test "a dip takes 3.5 m of bedding to see" {
  length = each(3499, 3501)
  cliff = Face { ..bare, seams: [level_seam(length, 0, 1)] }
  view = View { face: cliff, labels: [], traces: [] }
  expect (dip_of(view, 0) is not none) == (length > 3500)
}

test "a dike that's cut has to show for 1.4 m on each side" {
  length = each(1399, 1401)
  fault = Trace { maker: 4, seams: [level_seam(3000, 2, 0, 4), level_seam(length, 0, 2, 4)] }
  view = View { face: bare, labels: [], traces: [fault] }
  expect might_end_there(view, 2, fault.first(), fault) == (length < 1400)
}

test "a wall that cuts a dike has to carry on for 1.4 m past it" {
  length = each(1399, 1401)
  wall = Trace { maker: 3, seams: [level_seam(3000, 2, 3), level_seam(length, 0, 3)] }
  far_wall = Trace { maker: 3, seams: [level_seam(3000, 3, 2)] }
  view = View { face: bare, labels: [], traces: [wall, far_wall] }
  expect might_end_there(view, 2, wall.first(), wall) == (length < 1400)
}

test "a fault that's cut has to show for 1.4 m on each side" {
  length = each(1399, 1401)
  long = Trace { maker: 4, seams: [level_seam(3000, 0, 0, 4)] }
  short = Trace { maker: 4, seams: [level_seam(length, 0, 0, 4)] }
  across = Segment { span: Span(50, 150), line: Line.through(100, 100, 200) }
  cut = Trace { maker: 5, seams: [Seam { segment: across, below: 0, above: 0, surface: 5 }] }
  view = View { face: bare, labels: [], traces: [long, short, cut] }
  expect might_branch(view, long, cut) == (length < 1400)
}
