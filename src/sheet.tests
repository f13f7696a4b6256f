import ./invent { Level }
import ./puzzle { Code }

test "the sheet lists each event, and has a box for it" {
  made = Puzzle(Code { level: each(Level.all), seed: 1 })
  page = draw(made)
  expect page.count("height='44'") == made.face.kinds.size
  for letter in 0..order.letter_count {
    on_picture = made.labels.count(label => label.letter == letter)
    in_legend = if letter < made.face.kinds.size { 1 } else { 0 }
    expect page.count(">{order.name(letter)}</text>") == on_picture + in_legend
  }
}

test "the fullest sheet gives the rule about a fault's path, and still fits its page" {
  made = Puzzle(Code { level: :hard, seed: 305 })
  expect made.face.kinds.size == Level.hard.most_events
  page = draw(made)
  expect page.contains("stepped across its path, and older than layers that cross it unbroken.")

  // The boxes and their captions are 64 high, which leaves as much margin as the title has.
  expect page.contains("translate(60 1067)'>{answer_boxes(18, []).xml()}")
  expect page.contains("0 0 900 1164")
}
