import ./helpers { exposed, invented }
import ./invent { Level }
import ./model

test "each label is on the thing that it names, and clear of the others" (level: Level, seed: u32) {
  (events, exposure) = invented(level, seed)
  labels = place(exposure.face)
  expect labels.size > 0

  for index, label in labels {
    expect clearance(labels[..index], label.at) >= radius
    if exposure.face.kinds[label.letter] is :layer | :dike {
      for (right, up) in [(0.0, 0.0), (9.9, 0.0), (-9.9, 0.0), (0.0, 9.9), (0.0, -9.9)] {
        expect model.rock_at(events, label.at.x + right, label.at.y + up)
          == exposure.true_times[label.letter]
      }
    } else {
      expect exposure.face.seams.any(seam => {
        seam.surface == label.letter and seam.segment.distance(label.at) < 0.001
      })
    }
  }
}

test "a layer that's too thin for a label gets none" {
  exposure = exposed([:deposit(100), :deposit(110), :deposit(200)])
  expect place(exposure.face).map(label => exposure.true_times[label.letter]).sorted() == [0, 2]
}

// This helps to decide which cliff a code gets, but hardly any cliff comes near it. The fault is so
// short that its label can only go in the middle.
test "a line's label needs 2 m from its middle to the edge of another" {
  gap = each(19.99, 20.01)
  fault = Trace { maker: 1, seams: [model.level_seam(4200, 0, 0, 1)] }
  cliff = Face { kinds: [:layer, :fault, :fault], bodies: [], seams: fault.seams, ground: [] }
  other = Label { letter: 2, at: Vec2 { x: 121.0, y: 110.0 + gap } }
  expect (place_on(fault, cliff, [other]) is not none) == (gap > 20.0)
}
