// Invents histories. Each is a few eras, and in each era layers settle, are disturbed, and erode.
// Lengths are in decimeters and slopes in percent.
import random { Rng }
import ./face
import ./geometry { Line, Span }
import ./history { Event, Reach, world_left, world_right }

// `cuts` counts faults and dikes together, and `thickness` is that of a typical level layer.
pub table Level | eras: Int | cuts: Int | thickness: Int | fewest_events: Int | most_events: Int {
  easy          | 2         | 1         | 110            | 7                  | 9
  medium        | 2         | 3         | 78             | 11                 | 13
  hard          | 3         | 4         | 72             | 15                 | 18
}

data Era {
  floor: Int,  // The height of the ground when the era begins.
  top: Int,    // And when it ends.
  dip: Int,    // The slope of its layers today.
  tilt: Int,   // The part of that which comes from this era.
  cuts: List<Cut> = [],
}

type Cut = fault | dike

const most_throw = 42
const buried_relief = 16

pub fn history(level: Level, edit rng: Rng) -> List<Event> {
  eras = plan(level, edit rng)
  var events = List<Event>()
  for at, era in eras {
    events += layers(era, level.thickness, edit rng)
    events += disturbances(era, edit rng)
    surface = if at == eras.size - 1 {
      skyline(era.top, edit rng)
    } else {
      plain(era.top, edit rng)
    }

    events.push(:erosion(surface))
  }

  events
}

fn plan(level: Level, edit rng: Rng) -> List<Era> {
  ground = face.height - 30
  var eras = List<Era>()
  if level.eras == 2 {
    top = rng.between(220, 290)
    dip = if rng.chance(0.85) { either_way(rng.between(16, 40), edit rng) } else { 0 }
    eras = [Era { floor: 0, top, dip, tilt: dip }, Era { floor: top, top: ground, dip: 0, tilt: 0 }]
  } else {
    // The dips are far enough apart, and from level, to be told apart by eye.
    (low, high) = (rng.between(150, 185), rng.between(310, 345))
    steep = either_way(rng.between(32, 45), edit rng)
    gentle = if rng.chance(0.75) { either_way(rng.between(12, 16), edit rng) } else { 0 }
    eras = [
      Era { floor: 0, top: low, dip: steep, tilt: steep - gentle },
      Era { floor: low, top: high, dip: gentle, tilt: gentle },
      Era { floor: high, top: ground, dip: 0, tilt: 0 },
    ]
  }

  var cut: Cut = if rng.chance(0.5) { :fault } else { :dike }
  for _ in 0..level.cuts {
    at = rng.below(eras.size)
    eras[at].cuts.push(cut)
    cut = if cut is :fault { :dike } else { :fault }
  }

  eras
}

fn either_way(amount: Int, edit rng: Rng) -> Int {
  if rng.chance(0.5) { amount } else { -amount }
}

// The pile is made so deep that the era's erosion bites everywhere, even where the rock has sunk.
// Otherwise a later layer could settle against a fault's scarp, and seem to be cut by it.
fn layers(era: Era, thickness: Int, edit rng: Rng) -> List<Event> {
  sag = era.tilt.abs() * (face.width / 2 + 100) / 100
  needed = era.top + buried_relief + sag + most_throw * era.cuts.count(cut => cut is :fault)

  // Tilting brings more of the pile into view, so those layers are thicker and start lower.
  usual = thickness + era.dip.abs() * 3 / 2
  var level = if era.floor == 0 { -sag } else { era.floor }, events = List<Event>()
  while level <= needed {
    level += rng.between(usual * 7 / 10, usual * 13 / 10)
    events.push(:deposit(level))
  }

  events
}

fn disturbances(era: Era, edit rng: Rng) -> List<Event> {
  var events = List<Event>()
  if era.tilt != 0 {
    events.push(:tilt(Line.through(face.width / 2, 0, era.tilt)))
  }

  for cut in era.cuts {
    (x, y) = (rng.between(110, face.width - 110), era.top / 2)
    slope = either_way(rng.between(150, 380), edit rng)
    line = Line.through(x, y, slope)
    events.push(match cut {
      :dike => :dike(line, Line.through(x - rng.between(32, 40) * slope.sign(), y, slope))
      :fault => {
        rise = rng.between(26, most_throw) * if rng.chance(0.7) { -1 } else { 1 }
        :fault(line, rise * 100 / slope)
      }
    })
  }

  rng.shuffle(edit events)
  events
}

// This divides 100, so that a whole rise over one reach is a whole percentage.
const reach_length = 20
const first_post = -100
const post_count = (face.width - 2 * first_post) / reach_length + 1

// A gently rolling surface.
fn plain(level: Int, edit rng: Rng) -> List<Reach> {
  surface_through(rolling(buried_relief, edit rng).map(rise => level + rise))
}

// A plateau with a side canyon cut into it.
fn skyline(level: Int, edit rng: Rng) -> List<Reach> {
  (middle, depth) = (rng.between(10, post_count - 11), rng.between(45, 110))
  var heights = rolling(10, edit rng).map(rise => level + rise)
  for side in [-1, 1] {
    var post = middle + max(side, 0), drop = depth
    while drop > 0 and 0 <= post < post_count {
      heights[post] -= drop
      drop -= if rng.chance(0.55) { rng.between(18, 34) } else { rng.between(3, 8) }
      post += side
    }
  }

  surface_through(heights)
}

// Returns a height for each post, within `relief` of 0.
fn rolling(relief: Int, edit rng: Rng) -> List<Int> {
  var heights = List<Int>(), height = 0, climb = 0
  for _ in 0..post_count {
    heights.push(height)
    climb = (climb + rng.between(-1, 1)).clamp(-2, 2)
    if (height + climb).abs() > relief { climb = 0 }
    height += climb
  }

  heights
}

fn surface_through(heights: [Int]) -> List<Reach> {
  var surface: List<Reach> = [
    Reach { span: Span(world_left, first_post), line: Line.level(heights[0]) },
  ]
  var x = first_post
  for at in 1..heights.size {
    slope = (heights[at] - heights[at - 1]) * 100 / reach_length
    line = Line.through(x, heights[at - 1], slope)
    surface.push(Reach { span: Span(x, x + reach_length), line })
    x += reach_length
  }

  surface + [Reach { span: Span(x, world_right), line: Line.level(heights[heights.size - 1]) }]
}
