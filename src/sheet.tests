import ./invent { Level }
import ./puzzle { Code }

test "the sheet lists each event, and has a box for it" {
  made = Puzzle(Code { level: each(Level.all), seed: 1 })
  page = draw(made)
  expect page.count("height='44'") == made.face.kinds.size
  for letter in 0..order.letter_count {
    on_picture = made.labels.count(label => label.letter == letter)
    in_legend = if letter < made.face.kinds.size { 1 } else { 0 }
    expect page.count(">{order.name(letter)}</text>") == on_picture + in_legend
  }
}
