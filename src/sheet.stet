// The student's sheet: the cliff, the events to put in order, and boxes for the answer.
import markup
import ./face
import ./order { Letter }
import ./picture { left }
import ./puzzle { Puzzle }
import ./svg

// The key assumes these, and nothing else.
const ground_rules: List<Text> = [
  "Layers settle level, each on top of what was there. None here has been turned upside down.",
  "A fault, a dike or an erosion surface is younger than any rock or line that it cuts.",
  "Layers that dip alike were tilted together, before any erosion that left them under layers with another dip.",
  "A dike is a sheet of molten rock that hardened. Dikes and faults can form at any angle.",
  "A fault is younger than layers that are stepped across its path, and older than layers that cross it unbroken.",
  "A layer dips like the one that it rests on, unless an erosion surface lies between them.",
  "A layer that lies alongside a fault was cut by it. A fault shifts the path of any older fault that it crosses.",
]

// With more than this, a sheet of 18 events would run into its bottom margin.
const rule_height = 18

pub fn draw(made: Puzzle, given: Size = 0) -> Text {
  count = made.face.kinds.size
  var parts: List<Html> = [
    svg.title(left, 48, "Read the Canyon Wall"),
    svg.text(left, 76, "Put the {count} lettered events in order, from oldest to youngest."),
    svg.text_ending_at(left + face.width, 48, "Name ______________________________"),
    svg.text_ending_at(left + face.width, 76, "Cliff {made.code}"),
    picture.draw(made),
  ]

  var y = picture.bottom + 60
  parts.push(svg.heading(left, y, "The events"))
  rows = count.ceil_div(3)
  for letter in made.face.letters() {
    at = svg.point(left + letter / rows * 270, y + 28 + letter % rows * 36)
    parts.push(svg.moved(at, legend_entry(made, letter)))
  }

  y += rows * 36 + 50
  parts.push(svg.heading(left, y, "What you may assume"))
  for at, rule in ground_rules {
    parts.push(svg.text(left, y + 21 + at * rule_height, "• {rule}"))
  }

  y += ground_rules.size * rule_height + 32
  parts += [
    svg.heading(left, y, "Your answer"),
    svg.text(
      left,
      y + 21,
      "Where the rock doesn't show which of two events came first, either order is right.",
    ),
    svg.moved(svg.point(left, y + 33), answer_boxes(count, made.head_start(given))),
  ]
  svg.page("Read the Canyon Wall: cliff {made.code}", svg.letter_height, parts)
}

fn legend_entry(made: Puzzle, letter: Letter) -> Html {
  kind = made.face.kinds[letter]
  badge = svg.moved(svg.point(10, 0), picture.badge(letter, kind))
  swatch = svg.moved(svg.point(28, -14), picture.swatch(letter, kind))
  "{badge}{swatch}{svg.text(84, 5, caption(made, letter))}"
}

fn caption(made: Puzzle, letter: Letter) -> Text {
  match made.face.kinds[letter] {
    :layer => "{made.rocks[letter].title} settles"
    :dike => "{made.rocks[letter].title} dike intrudes"
    :fault => "Fault slips"
    :erosion => "Erosion cuts a surface"
    :tilt(layer) => "Layer {order.name(layer)} is first tilted"
  }
}

fn answer_boxes(count: Int, head_start: [Letter]) -> Html {
  pitch = min(face.width / count, 64)
  size = pitch - 6
  var boxes = List<Html>()
  for at in 0..count {
    boxes.push("<rect x='{at * pitch}' width='{size}' height='44' rx='4'/>")
  }

  var letters = List<Html>()
  for at, letter in head_start {
    middle = F64(at * pitch) + F64(size) / 2.0
    letters.push(given_letter(middle, letter))
  }

  ends = [svg.text(0, 64, "oldest"), svg.text_ending_at((count - 1) * pitch + size, 64, "youngest")]
  "<g fill='none' stroke='#1d1a17'>{boxes}</g>{letters}{Html.join(ends)}"
}

// A capital of this size is 16 high, so this baseline centers it in a box of 44.
fn given_letter(x: F64, letter: Letter) -> Html {
  """
    <text x='{svg.number(x)}' y='30' text-anchor='middle' font-size='22'
      font-weight='bold'>{order.name(letter)}</text>
    """
}
