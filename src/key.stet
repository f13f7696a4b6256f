// The words of the teacher's key.
import unicode/wrapping
import ./clues { Clue, Step }
import ./geometry { Point }
import ./marking { Verdict }
import ./order { Letter }
import ./puzzle { Invention, Puzzle }

// A conclusion has a number, which also marks its contact on the key's picture.
pub data Paragraph { number: Int? = none, words: Text }
pub data Section { heading: Text, paragraphs: List<Paragraph> }

pub fn sections(invention: Invention, given: Size) -> List<Section> {
  made = invention.puzzle
  conclusions = List.filled_by(made.conclusions.size, at => conclusion(made, at))
  [
    Section {
      heading: "One right answer, oldest first",
      paragraphs: right_answer(invention, given),
    },
    Section { heading: "Either order is right", paragraphs: open_pairs(made) },
    Section { heading: "What the contacts show", paragraphs: conclusions },
  ]
}

fn right_answer(invention: Invention, given: Size) -> List<Paragraph> {
  var paragraphs: List<Paragraph> = [
    Paragraph { words: invention.true_order().map(order.name).join(" ") },
    Paragraph { words: "Any order that keeps all of the numbered conclusions is right." },
  ]
  if given > 0 { paragraphs.push(given_boxes(invention.puzzle, given)) }

  paragraphs
}

fn given_boxes(made: Puzzle, given: Size) -> Paragraph {
  var boxes = made.head_start(given).map(order.name)
  boxes.grow_to(made.face.kinds.size, "_")
  Paragraph { words: "Given on the sheet: {boxes.join(" ")}" }
}

fn open_pairs(made: Puzzle) -> List<Paragraph> {
  pairs = made.open_pairs()
  if pairs.is_empty() {
    return [Paragraph { words: "None: the rock settles every pair." }]
  }

  pairs.chunks_by(pair => pair.first).map(group => {
    others = group.map(pair => noun(made, pair.second)).join(", ")
    Paragraph { words: sentence("{noun(made, group[0].first)} may come before or after: {others}") }
  })
}

pub fn conclusion(made: Puzzle, at: Size) -> Paragraph {
  clue = made.conclusions[at]
  (older, younger) = (order.name(clue.fact.older), order.name(clue.fact.younger))
  Paragraph { number: at + 1, words: "{older} before {younger}. {reason(made, clue)}" }
}

// Says what the contact shows, and where to find it.
fn reason(made: Puzzle, clue: Clue) -> Text {
  (older, younger) = (noun(made, clue.fact.older), noun(made, clue.fact.younger))
  at = clue.spot.at
  match clue.evidence {
    :rests_on => seen_at(at, "{younger} rests on {older}")
    :cuts => seen_at(at, "{younger} cuts {older}")
    :stops_at => seen_at(at, "{older} is cut off by {younger}")
    :tipped(like) if like == clue.fact.older =>
      seen_at(at, "the base of {older} is no longer level")
    :tipped(like) => seen_at(at, "the base of {older} dips just as {noun(made, like)} does")
    :bevels(below, above) => {
      (tilted, cover) = (noun(made, below), noun(made, above))
      seen_at(at, "{younger} cuts tilted {tilted}, and {cover} above it lacks that dip")
    }
    :stepped(step) => step_reason(older, younger, at, step)
    :unbroken => seen_at(at, "the top of {younger} runs unbroken across the path of {older}")
    :in_line(_, crossing) =>
      seen_at(crossing, "the top of {younger} stays in line across the path of {older}")
  }
}

fn seen_at(at: Point, words: Str) -> Text {
  sentence("{words} ({meters(at.x)} across, {meters(at.y)} up)")
}

// Where the contact dips, the two heights alone could point the wrong way.
fn step_reason(layer: Str, fault: Str, left: Point, step: Step) -> Text {
  heights = "{meters(left.y)} up on the left, {meters(step.right.at.y)} up on the right"
  words = sentence("the base of {layer} is stepped across {fault} ({heights})")
  if not step.dips { return words }

  side = if step.is_lower_on_right { "right" } else { "left" }
  "{words} Allowing for its dip, it's lower on the {side}."
}

fn noun(made: Puzzle, letter: Letter) -> Text {
  kind: Text = match made.face.kinds[letter] {
    :layer => made.rocks[letter].title.lower_ascii()
    :dike => "dike"
    :fault => "fault"
    :erosion => "erosion surface"
    :tilt(_) => "tilting"
  }

  "{kind} {order.name(letter)}"
}

fn meters(decimeters: F64) -> Text { "{geometry.whole_meters(decimeters)} m" }

fn sentence(words: Str) -> Text { "{words[..1].upper_ascii()}{words[1..]}." }

pub fn text(invention: Invention, given: Size = 0) -> Text {
  var output = "Key to cliff {invention.puzzle.code}\n"
  for section in sections(invention, given) {
    output += "\n{section.heading}\n"
    for paragraph in section.paragraphs { output += paragraph.indented() }
  }

  output
}

pub fn explain(made: Puzzle, verdict: Verdict) -> Text {
  match verdict {
    :accepted => "Accepted.\n"
    :unknown(letter) => "Not accepted: this cliff has no {order.name(letter)}.\n"
    :missing(letter) => "Not accepted: {noun(made, letter)} is left out.\n"
    :repeated(letter) => "Not accepted: {noun(made, letter)} is listed more than once.\n"
    :contradicts(facts) => {
      var output = "Not accepted. It goes against:\n"
      for at, clue in made.conclusions {
        if facts.has(clue.fact) { output += conclusion(made, at).indented() }
      }

      output
    }
  }
}

fn Paragraph.indented(self) -> Text {
  margin: Text = if @number is some(number) { "{number}. ".pad_start(6) } else { "  " }
  rows = wrapping.at_spaces(@words, F64(100 - margin.size), word => F64(word.size))
  margin + rows.join("\n" + " ".repeat(margin.size)) + "\n"
}
