// Invents cliffs until one makes a fair question, and works out its key.
import random
import ./clues { Clue, fits_plain_clues, plain_facts }
import ./draft { Draft, suits }
import ./face { Face }
import ./fault_paths
import ./history { Event, Time }
import ./invent { Level }
import ./labels { Label }
import ./marking { Verdict }
import ./order { Fact, Letter, Pair, Past, fits }
import ./rocks { Rock }
import ./scoring { Score }
import ./view { View }

// What's printed on a sheet so that it can be made again, such as medium-4711.
pub data Code { level: Level, seed: u64 }

pub Code is Shown {
  fn text(self) -> Text { "{@level.name}-{@seed}" }
}

pub Code is FromText {
  misfit = "must be a sheet's code, such as medium-4711"

  fn read(text: Str) -> Code? {
    (level, seed) = text.cut('-')
    Code { level: try Level.from_name(level.lower_ascii()), seed: try (try seed).to_u64() }
  }
}

// This keeps nothing of the history, so a sheet, a conclusion, the either-order list, a mark or a
// score can't tell more than the rock does.
pub type Puzzle {
  pub readonly code: Code,
  pub readonly face: Face,
  pub readonly rocks: Map<Letter, Rock>,
  pub readonly labels: List<Label>,
  found: List<Clue>,                     // All that was read from the face, however faintly.
  pub readonly conclusions: List<Clue>,  // Oldest first.
}
  claim every clue in @conclusions {
    clue.is_plain() and any each in @found { identical(each, clue) }
  }

  // The key allows just the histories that the plain contacts do, whether it cites them or not.
  claim every past: Past {
    fits(past, @conclusions.map(clue => clue.fact)) == fits_plain_clues(past, @found)
  }

  // Every layer that's asked about is there to be seen.
  claim @face.shows_every_layer() and @face.names_tilts_by_layers()

  // The conclusions are about the sheet's own letters, and never contradict one another.
  claim every clue in @conclusions {
    clue.fact.older < @face.kinds.size and clue.fact.younger < @face.kinds.size
  }
  claim order.is_possible(@conclusions.map(clue => clue.fact))

// With no ports, nothing but the code can choose the cliff.
pub fn Puzzle.new(code: Code) -> Puzzle uses nothing {
  claim result.code == code

  Invention(code).puzzle
}

pub fn Puzzle.facts(self) -> List<Fact> { @conclusions.map(clue => clue.fact) }

pub fn Puzzle.mark(self, answer: [Letter]) -> Verdict {
  // An answer is judged by the sheet's letters and the key's conclusions, and by nothing else.
  claim (result is :accepted)
    == (marking.lists_each_once(answer, @face.letters())
      and every clue in @conclusions { not marking.reverses(answer, clue.fact) })

  marking.mark(@face.letters(), @facts(), answer)
}

pub fn Puzzle.score(self, answer: [Letter]) -> Score {
  claim result.is_full() == (@mark(answer) is :accepted)

  (facts, events) = (@facts(), @face.letters())
  proof scoring.full_marks_mean_accepted(events, facts, answer)
  scoring.score(events, facts, answer)
}

// The pairs that the key lists as right in either order.
pub fn Puzzle.open_pairs(self) -> List<Pair> {
  // A pair is listed just if one accepted answer has it one way around, and another the other way.
  claim every a: Letter, b: Letter {
    (result.has(Pair { first: a, second: b }) or result.has(Pair { first: b, second: a }))
      == (@may_come_before(a, b) and @may_come_before(b, a))
  }

  (facts, events) = (@facts(), @face.letters())
  prove marking.is_well_posed(events, facts)
  prove every a: Letter, b: Letter {
    @may_come_before(a, b)
      == (events.has(a) and events.has(b) and a != b and not order.follows(facts, b, a))
  } by {
    marking.only_chains_rule_out_an_order(events, facts, a, b)
  }

  order.open_pairs(facts, order.some_order(facts, events))
}

spec fn Puzzle.may_come_before(self, a: Letter, b: Letter) -> Bool {
  marking.may_come_before(@face.letters(), @facts(), a, b)
}

const fewest_empty_boxes = 2

// The letters to print in the first answer boxes. They stop at a box that more than one event could
// fill, since any letter there would shut out a right answer.
pub fn Puzzle.head_start(self, wanted: Size) -> List<Letter> {
  claim every at in 0..result.size { at < wanted and at < @face.kinds.size - 2 }

  // Whichever right answer a student has in mind, it fits the letters that are printed.
  claim every at, letter in result { @is_settled(at, letter) }

  // No letter is held back without one of those reasons.
  claim if result.size < wanted and result.size < @face.kinds.size - 2 {
    every letter: Letter { not @is_settled(result.size, letter) }
  }

  room = max(@face.kinds.size - fewest_empty_boxes, 0)
  marking.settled_start(@face.letters(), @facts()).first_items(min(wanted, room))
}

spec fn Puzzle.is_settled(self, at: Int, letter: Letter) -> Bool {
  marking.is_settled(@face.letters(), @facts(), at, letter)
}

// A puzzle and the history behind it. Other modules can only see the order of its lettered events.
pub type Invention {
  pub readonly puzzle: Puzzle,
  events: List<Event>,
  true_times: List<Time>,  // By letter.
}
  claim @true_times.size == @puzzle.face.kinds.size

  // What really happened fits the key. That's only because each run checks it, in `Invention.new`.
  claim fits(past_with(@true_times), @puzzle.conclusions.map(clue => clue.fact))

spec fn past_with(times: [Time]) -> Past {
  Past { times: range_list(0, order.letter_count).map(letter => times.get(letter) else 0) }
}

// The right answer that the key prints. Another accepted order might be one that a faint step or a
// longer argument rules out.
pub fn Invention.true_order(self) -> List<Letter> {
  claim @puzzle.mark(result) is :accepted
  claim every i in 0..result.size {
    every j in i..result.size { @true_times[result[i]] <= @true_times[result[j]] }
  }

  @puzzle.face.letters().sorted_by(letter => @true_times[letter])
}

pub fn Invention.new(code: Code) -> Invention uses nothing {
  claim result.puzzle.code == code

  // None of the puzzle's letters stands for a layer that has eroded away.
  claim every time in result.true_times { not history.is_lost_layer(result.events, time) }

  var rng = random.stream(code.seed, Int(code.level))
  loop {
    events = invent.history(code.level, edit rng)
    exposure = face.expose(events, edit rng)
    if not suits(code.level, exposure.face.kinds) { continue }

    draft = Draft(View(exposure.face))
    if draft.flaw() is none {
      return finish(code, events, exposure.true_times, draft, edit rng)
    }
  }
}

// Works out the key to a cliff that has been chosen, and deals its kinds of rock.
fn finish(
  code: Code,
  take events: List<Event>,
  take true_times: List<Time>,
  take draft: Draft,
  edit rng: random.Rng,
) -> Invention {
  proved require true_times.size == draft.view.face.kinds.size
  proved require draft.view.face.shows_every_layer() and draft.view.face.names_tilts_by_layers()
  claim result.puzzle.code == code and result.events == events and result.true_times == true_times

  found = fault_paths.all_clues(draft)
  if found.any(clue => true_times[clue.fact.older] >= true_times[clue.fact.younger]) {
    panic("the rock was misread")
  }

  prove fits(past_with(true_times), plain_facts(found))

  cliff = draft.view.face
  puzzle = Puzzle {
    code,
    face: cliff,
    rocks: rocks.assign(cliff.kinds, edit rng),
    labels: draft.view.labels,
    found,
    conclusions: conclude(cliff, found),
  }

  Invention { puzzle, events, true_times }
}

// Picks the clues that the key cites.
fn conclude(cliff: Face, found: [Clue]) -> List<Clue> {
  claim every clue in result {
    clue.is_plain() and any each in found { identical(each, clue) }
  }

  // Citing fewer clues neither adds an order nor loses one.
  claim every past: Past {
    fits(past, result.map(clue => clue.fact)) == fits_plain_clues(past, found)
  }

  facts = order.essential(plain_facts(found))
  sequence = order.some_order(facts, cliff.letters())
  var cited = found.filter(clue => clue.is_plain() and facts.has(clue.fact))
  prove every fact in facts {
    any clue in cited { clue.fact == fact }
  }

  cited.sort_by(clue => {
    (place_in(sequence, clue.fact.younger), place_in(sequence, clue.fact.older))
  })

  prove every fact in facts { cited.map(clue => clue.fact).has(fact) }

  cited
}

fn place_in(sequence: [Letter], letter: Letter) -> Size {
  sequence.find(letter) else panic("clues are about the face's letters")
}
