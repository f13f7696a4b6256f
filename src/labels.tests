import random
import ./invent { Level }
import ./model

test "each label is on the thing that it names, and clear of the others" (level: Level, seed: u32) {
  var rng = random.new(seed)
  events = invent.history(level, edit rng)
  exposure = face.expose(events, edit rng)
  labels = place(exposure.face)
  expect labels.size > 0

  for index, label in labels {
    expect clearance(labels[..index], label.at) >= radius
    if exposure.face.kinds[label.letter] is :layer | :dike {
      for (right, up) in [(0.0, 0.0), (9.9, 0.0), (-9.9, 0.0), (0.0, 9.9), (0.0, -9.9)] {
        expect model.rock_at(events, label.at.x + right, label.at.y + up)
          == exposure.true_times[label.letter]
      }
    } else {
      expect exposure.face.seams.any(seam => {
        seam.surface == label.letter and seam.segment.distance(label.at) < 0.001
      })
    }
  }
}

test "a layer that's too thin for a label gets none" {
  var rng = random.new(1)
  exposure = face.expose([:deposit(100), :deposit(110), :deposit(200)], edit rng)
  expect place(exposure.face).map(label => exposure.true_times[label.letter]).sorted() == [0, 2]
}
