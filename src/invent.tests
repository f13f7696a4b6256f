import vectors { Vec2 }
import ./helpers { invented }
import ./model

test "the face shows the rock that the model has at each place" (level: Level, seed: u32) {
  (events, exposure) = invented(level, seed)
  for column in 0..16 {
    for row in 0..10 {
      at = Vec2 { x: F64(column) * 53.0 + 0.3183, y: F64(row) * 51.0 + 0.2718 }
      bodies = exposure.face.bodies.filter(body => body.shapes.any(shape => model.holds(shape, at)))
      expect bodies.size <= 1
      shown = bodies.first().map(body => exposure.true_times[body.rock])
      expect shown == model.rock_at(events, at.x, at.y)
    }
  }
}

test "nothing settles against a fault or a dike" (level: Level, seed: u32) {
  (_, exposure) = invented(level, seed)
  (kinds, times) = (exposure.face.kinds, exposure.true_times)
  for seam in exposure.face.seams {
    if seam.surface is some(surface) {
      if kinds[surface] is :fault {
        expect times[seam.below] < times[surface] and times[seam.above] < times[surface]
      }
    } else if kinds[seam.below] is :dike and kinds[seam.above] is :layer {
      expect times[seam.above] < times[seam.below]
    }
  }
}

test "no tilt comes between a layer and the one that it simply rests on" (level: Level, seed: u32) {
  (events, exposure) = invented(level, seed)
  (cliff, times) = (exposure.face, exposure.true_times)
  for seam in cliff.seams.filter(each => cliff.is_bedding(each)) {
    expect not events[times[seam.below]..times[seam.above]].any(event => event is :tilt(_))
  }
}

test "the ground runs right across the picture" (level: Level, seed: u32) {
  (_, exposure) = invented(level, seed)
  length = exposure.face.ground.sum(segment => segment.end().x - segment.start().x)
  expect (length - F64(face.width)).abs() < 1e-6
}
