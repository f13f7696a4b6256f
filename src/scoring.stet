// Gives an answer partial credit: a point for each event that it can be said to have in order.
import ./marking
import ./order { Fact, Letter, Pair, follows }

pub data Score {
  points: Int,
  out_of: Int,
  lost: List<Letter>,
  against: List<Size>,    // The places, in the list of facts, of those that the answer reverses.
  unknown: List<Letter>,  // The letters that aren't events.
}

pub fn Score.is_full(self) -> Bool { @points == @out_of }

// Halves are rounded up.
pub fn Score.percent(self) -> Int {
  require @out_of > 0

  (200 * @points + @out_of) / (2 * @out_of)
}

// The events have to be in alphabetical order, which settles ties.
pub fn score(events: [Letter], facts: [Fact], answer: [Letter]) -> Score {
  kept = kept_events(events, facts, answer)
  unknown = Set.of(answer.filter(letter => not events.has(letter))).keys().sorted()
  Score {
    points: if unknown.is_empty() { kept.size } else { min(kept.size, events.size - 1) },
    out_of: events.size,
    lost: events.filter(event => not kept.has(event)),
    against: List.filled_by(facts.size, at => Size(at)).filter(at => is_against(answer, facts[at])),
    unknown,
  }
}

fn is_listed_once(answer: [Letter], event: Letter) -> Bool {
  answer.count(letter => letter == event) == 1
}

fn is_against(answer: [Letter], fact: Fact) -> Bool {
  is_listed_once(answer, fact.older)
    and is_listed_once(answer, fact.younger)
    and marking.is_reversed(answer, fact)
}

fn kept_events(events: [Letter], facts: [Fact], answer: [Letter]) -> List<Letter> {
  listed = events.filter(event => is_listed_once(answer, event))
  clashes = order.all_pairs(listed).filter(pair => {
    is_backward(facts, answer, pair.first, pair.second)
      or is_backward(facts, answer, pair.second, pair.first)
  })

  most_without_clash(listed, Set.of(clashes))
}

fn is_backward(facts: [Fact], answer: [Letter], older: Letter, younger: Letter) -> Bool {
  marking.is_reversed(answer, Fact { older, younger }) and follows(facts, older, younger)
}

// Tries keeping the first event and losing it. That's only a choice if keeping it costs another
// event, so 18 events take some thousands of calls at worst, and not one for each subset.
fn most_without_clash(events: [Letter], clashes: Set<Pair>) -> List<Letter> {
  first = events.first() else return []
  rest = events[1..]
  compatible = rest.filter(second => not clashes.has(Pair { first, second }))
  with_first = [first] + most_without_clash(compatible, clashes)
  if compatible.size == rest.size { return with_first }

  // In a tie, the earlier letter is the one to lose.
  without_first = most_without_clash(rest, clashes)
  if with_first.size > without_first.size { with_first } else { without_first }
}
