// Invents cliffs until one makes a fair question, and works out its key.
import random
import ./clues { Clue }
import ./contacts
import ./face { Face, Kind }
import ./fault_paths
import ./history { Event, Time }
import ./invent { Level }
import ./labels { Label }
import ./marking { Verdict }
import ./order { Fact, Letter, Pair, Past, fits }
import ./rocks { Rock }
import ./scoring { Score }
import ./view { View }

// What's printed on a sheet so that it can be made again, such as medium-4711.
pub data Code { level: Level, seed: u64 }

pub Code is Shown {
  fn text(self) -> Text { "{@level.name}-{@seed}" }
}

pub Code is FromText {
  misfit = "must be a sheet's code, such as medium-4711"

  fn read(text: Str) -> Code? {
    (level, seed) = text.cut('-')
    Code { level: try Level.from_name(level.lower_ascii()), seed: try (try seed).to_u64() }
  }
}

// This keeps nothing of the history, so a sheet, a conclusion, the either-order list, a mark or a
// score can't tell more than the rock does.
pub type Puzzle {
  pub readonly code: Code,
  pub readonly face: Face,
  pub readonly rocks: Map<Letter, Rock>,
  pub readonly labels: List<Label>,
  found: List<Clue>,                     // All that was read from the face, however faintly.
  pub readonly conclusions: List<Clue>,  // Oldest first.
}
  claim every clue in @conclusions {
    clue.is_plain() and any each in @found { identical(each, clue) }
  }

  // The key allows just the histories that the plain contacts do, whether it cites them or not.
  claim every past: Past {
    fits(past, @conclusions.map(clue => clue.fact)) == fits_plain_clues(past, @found)
  }

  // Every layer that's asked about is there to be seen.
  claim @face.shows_every_layer() and @face.names_tilts_by_layers()

  // The conclusions are about the sheet's own letters, and never contradict one another.
  claim every clue in @conclusions {
    clue.fact.older < @face.kinds.size and clue.fact.younger < @face.kinds.size
  }
  claim order.is_possible(@conclusions.map(clue => clue.fact))

spec fn fits_plain_clues(past: Past, found: [Clue]) -> Bool {
  past.times.size == order.letter_count and every clue in found {
    if clue.is_plain() { past.times[clue.fact.older] < past.times[clue.fact.younger] }
  }
}

// With no ports, nothing but the code can choose the cliff.
pub fn Puzzle.new(code: Code) -> Puzzle uses nothing {
  claim result.code == code

  Invention(code).puzzle
}

pub fn Puzzle.facts(self) -> List<Fact> { @conclusions.map(clue => clue.fact) }

pub fn Puzzle.mark(self, answer: [Letter]) -> Verdict {
  // An answer is judged by the sheet's letters and the key's conclusions, and by nothing else.
  claim (result is :accepted)
    == (marking.lists_each_once(answer, @face.letters())
      and every clue in @conclusions { not marking.reverses(answer, clue.fact) })

  marking.mark(@face.letters(), @facts(), answer)
}

pub fn Puzzle.score(self, answer: [Letter]) -> Score {
  claim result.is_full() == (@mark(answer) is :accepted)

  (facts, events) = (@facts(), @face.letters())
  proof scoring.full_marks_mean_accepted(events, facts, answer)
  scoring.score(events, facts, answer)
}

// The pairs that the key lists as right in either order.
pub fn Puzzle.open_pairs(self) -> List<Pair> {
  // A pair is listed just if one accepted answer has it one way around, and another the other way.
  claim every a: Letter, b: Letter {
    (result.has(Pair { first: a, second: b }) or result.has(Pair { first: b, second: a }))
      == (@may_come_before(a, b) and @may_come_before(b, a))
  }

  (facts, events) = (@facts(), @face.letters())
  prove marking.is_well_posed(events, facts)
  prove every a: Letter, b: Letter {
    @may_come_before(a, b)
      == (events.has(a) and events.has(b) and a != b and not order.follows(facts, b, a))
  } by {
    marking.only_chains_rule_out_an_order(events, facts, a, b)
  }

  order.open_pairs(facts, order.some_order(facts, events))
}

spec fn Puzzle.may_come_before(self, a: Letter, b: Letter) -> Bool {
  marking.may_come_before(@face.letters(), @facts(), a, b)
}

const fewest_empty_boxes = 2

// The letters to print in the first answer boxes. They stop at a box that more than one event could
// fill, since any letter there would shut out a right answer.
pub fn Puzzle.head_start(self, wanted: Size) -> List<Letter> {
  claim every at in 0..result.size { at < wanted and at < @face.kinds.size - 2 }

  // Whichever right answer a student has in mind, it fits the letters that are printed.
  claim every at, letter in result { @is_settled(at, letter) }

  // No letter is held back without one of those reasons.
  claim if result.size < wanted and result.size < @face.kinds.size - 2 {
    every letter: Letter { not @is_settled(result.size, letter) }
  }

  room = max(@face.kinds.size - fewest_empty_boxes, 0)
  marking.settled_start(@face.letters(), @facts()).first_items(min(wanted, room))
}

spec fn Puzzle.is_settled(self, at: Int, letter: Letter) -> Bool {
  marking.is_settled(@face.letters(), @facts(), at, letter)
}

// A puzzle and the history behind it. Other modules can only see the order of its lettered events.
pub type Invention {
  pub readonly puzzle: Puzzle,
  events: List<Event>,
  true_times: List<Time>,  // By letter.
}
  claim @true_times.size == @puzzle.face.kinds.size

  // What really happened fits the key. That's only because each run checks it, in `Invention.new`.
  claim fits(past_with(@true_times), @puzzle.conclusions.map(clue => clue.fact))

spec fn past_with(times: [Time]) -> Past {
  Past { times: range_list(0, order.letter_count).map(letter => times.get(letter) else 0) }
}

// The right answer that the key prints. Another accepted order might be one that a faint step or a
// longer argument rules out.
pub fn Invention.true_order(self) -> List<Letter> {
  claim @puzzle.mark(result) is :accepted
  claim every i in 0..result.size {
    every j in i..result.size { @true_times[result[i]] <= @true_times[result[j]] }
  }

  @puzzle.face.letters().sorted_by(letter => @true_times[letter])
}

pub fn Invention.new(code: Code) -> Invention uses nothing {
  claim result.puzzle.code == code

  // None of the puzzle's letters stands for a layer that has eroded away.
  claim every time in result.true_times { not history.is_lost_layer(result.events, time) }

  var rng = random.stream(code.seed, Int(code.level))
  loop {
    events = invent.history(code.level, edit rng)
    exposure = face.expose(events, edit rng)
    (cliff, true_times) = (exposure.face, exposure.true_times)
    if not suits(code.level, cliff.kinds) { continue }

    view = View(cliff)
    var found = contacts.read_face(view)
    if flaw(view, found) is not none { continue }

    // The paths have no say in which cliff is chosen, or printed codes would change their meaning.
    found += fault_paths.read_paths(view, plain_facts(found))
    if found.any(clue => true_times[clue.fact.older] >= true_times[clue.fact.younger]) {
      panic("the rock was misread")
    }

    prove fits(past_with(true_times), plain_facts(found))

    puzzle = Puzzle {
      code,
      face: cliff,
      rocks: rocks.assign(cliff.kinds, edit rng),
      labels: view.labels,
      found,
      conclusions: conclude(cliff, found),
    }

    return Invention { puzzle, events, true_times }
  }
}

// This also ensures that every fault shows, which `fault_paths` relies on.
fn suits(level: Level, kinds: [Kind]) -> Bool {
  level.fewest_events <= kinds.size <= level.most_events and kinds.count(is_steep) == level.cuts
}

fn plain_facts(found: [Clue]) -> List<Fact> {
  claim every past: Past { fits(past, result) == fits_plain_clues(past, found) }

  found.filter(clue => clue.is_plain()).map(clue => clue.fact)
}

// Picks the clues that the key cites.
fn conclude(cliff: Face, found: [Clue]) -> List<Clue> {
  claim every clue in result {
    clue.is_plain() and any each in found { identical(each, clue) }
  }

  // Citing fewer clues neither adds an order nor loses one.
  claim every past: Past {
    fits(past, result.map(clue => clue.fact)) == fits_plain_clues(past, found)
  }

  facts = order.essential(plain_facts(found))
  sequence = order.some_order(facts, cliff.letters())
  var cited = found.filter(clue => clue.is_plain() and facts.has(clue.fact))
  prove every fact in facts {
    any clue in cited { clue.fact == fact }
  }

  cited.sort_by(clue => {
    (place_in(sequence, clue.fact.younger), place_in(sequence, clue.fact.older))
  })

  prove every fact in facts { cited.map(clue => clue.fact).has(fact) }
  prove every past: Past {
    if fits(past, cited.map(clue => clue.fact)) { fits(past, facts) }
  }

  cited
}

fn place_in(sequence: [Letter], letter: Letter) -> Size {
  sequence.find(letter) else panic("clues are about the face's letters")
}

type Flaw =
  | no_room_for_label  // Something shows, but too little of it to ask about.
  | broken_column      // Two layers, erosions or tilts aren't joined by contacts.
  | faint_evidence     // An order hangs on a contact that only some students would make out.
  | glancing_cut       // Two lines meet at so slight an angle that it's hard to see which is cut.

fn flaw(view: View, found: [Clue]) -> Flaw? {
  cliff = view.face
  for letter, kind in cliff.kinds {
    if kind is not :tilt(_) and not view.labels.any(label => label.letter == letter) {
      return :no_room_for_label
    }
  }

  facts = plain_facts(found)
  column = cliff.letters().filter(letter => not is_steep(cliff.kinds[letter]))
  if column.any(a => column.any(b => order.is_open(facts, a, b))) { return :broken_column }
  if found.any(clue => not order.follows(facts, clue.fact.older, clue.fact.younger)) {
    return :faint_evidence
  }

  if has_glancing_cut(view) { :glancing_cut } else { none }
}

fn is_steep(kind: Kind) -> Bool { kind is :fault | :dike }

const least_crossing_degrees = 25.0

fn has_glancing_cut(view: View) -> Bool {
  steep = view.traces.filter(line => is_steep(view.face.kinds[line.maker]))
  steep.any(a => steep.any(b => {
    a.maker != b.maker
      and a.first().segment.line.degrees_to(b.first().segment.line) < least_crossing_degrees
      and a.ends().any(end => b.distance(end) < 2.0 * labels.radius)
  }))
}
