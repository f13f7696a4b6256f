// Gives an answer partial credit: a point for each event that it can be said to have in order.
part proofs/scoring

import ./marking
import ./order { Fact, Letter, Pair, comes_before, follows }

pub data Score {
  points: Int,
  out_of: Int,
  lost: List<Letter>,
  against: List<Size>,    // The places, in the list of facts, of those that the answer reverses.
  unknown: List<Letter>,  // The letters that aren't events.
}

pub fn Score.is_full(self) -> Bool { @points == @out_of }

// Halves are rounded up.
pub fn Score.percent(self) -> Int {
  require @out_of > 0
  claim if @points >= 0 { -@out_of < 2 * (result * @out_of - 100 * @points) <= @out_of }

  (200 * @points + @out_of) / (2 * @out_of)
}

// The events have to be in alphabetical order, which settles ties.
pub fn score(events: [Letter], facts: [Fact], answer: [Letter]) -> Score {
  proved require is_alphabetical(events)
  claim every letter: Letter {
    result.lost.has(letter)
      == (events.has(letter) and not kept_events(events, facts, answer).has(letter))
  }

  claim result.lost.size == events.size - kept_events(events, facts, answer).size
  claim result.out_of == events.size

  // An unknown letter only costs a point if no event is lost.
  claim result.points == events.size - max(result.lost.size, Int(not result.unknown.is_empty()))
  claim every letter: Letter {
    result.unknown.has(letter) == (answer.has(letter) and not events.has(letter))
  }

  claim every at, fact in facts {
    result.against.has(at)
      == (answer.count(letter => letter == fact.older) == 1
        and answer.count(letter => letter == fact.younger) == 1
        and marking.reverses(answer, fact))
  }

  kept = kept_events(events, facts, answer)
  unknown = Set.of(answer.filter(letter => not events.has(letter))).keys().sorted()
  Score {
    points: if unknown.is_empty() { kept.size } else { min(kept.size, events.size - 1) },
    out_of: events.size,
    lost: events.filter(event => not kept.has(event)),
    against: List.filled_by(facts.size, at => Size(at)).filter(at => is_against(answer, facts[at])),
    unknown,
  }
}

fn is_listed_once(answer: [Letter], event: Letter) -> Bool {
  answer.count(letter => letter == event) == 1
}

fn is_against(answer: [Letter], fact: Fact) -> Bool {
  is_listed_once(answer, fact.older)
    and is_listed_once(answer, fact.younger)
    and marking.is_reversed(answer, fact)
}

// Each of these events is listed once, and no two of them are against a chain of facts.
spec fn may_keep(facts: [Fact], answer: [Letter], kept: [Letter]) -> Bool {
  every older in kept {
    answer.count(letter => letter == older) == 1 and every younger in kept {
      older == younger
        or not (follows(facts, older, younger) and comes_before(answer, younger, older))
    }
  }
}

pub spec fn is_alphabetical(events: [Letter]) -> Bool {
  every i in 0..events.size {
    every j in i + 1..events.size { events[i] < events[j] }
  }
}

spec fn count_kept(events: [Letter], kept: [Letter]) -> Int {
  events.count(event => kept.has(event))
}

// Some of the events, once each.
spec fn is_choice_of(events: [Letter], kept: [Letter]) -> Bool {
  kept.size == count_kept(events, kept) and every event in kept { events.has(event) }
}

// The other choice keeps fewer events. Or it keeps as many, and the first letter on which the two
// differ is one that `kept` loses.
spec fn is_preferred(events: [Letter], kept: [Letter], other: [Letter]) -> Bool {
  other_size = count_kept(events, other)
  other_size < kept.size
    or other_size == kept.size and every event in kept {
      other.has(event) or any earlier in events {
        earlier < event and other.has(earlier) and not kept.has(earlier)
      }
    }
}

fn kept_events(events: [Letter], facts: [Fact], answer: [Letter]) -> List<Letter> {
  proved require is_alphabetical(events)
  claim is_choice_of(events, result)
  claim may_keep(facts, answer, result)
  claim every other: List<Letter> {
    if may_keep(facts, answer, other) { is_preferred(events, result, other) }
  }

  listed = events.filter(event => is_listed_once(answer, event))
  clashes = find_clashes(listed, facts, answer)
  kept = most_without_clash(listed, clashes)
  prove may_keep(facts, answer, kept)
  proof only_listed_count(events, answer, kept)
  prove every other: List<Letter> {
    if may_keep(facts, answer, other) { is_preferred(events, kept, other) }
  } by {
    prove has_no_clash(other, clashes)
    prove is_preferred(listed, kept, other)
    only_listed_count(events, answer, other)
  }

  kept
}

// The pairs of events that the answer has against a chain of facts.
fn find_clashes(events: [Letter], facts: [Fact], answer: [Letter]) -> Set<Pair> {
  proved require is_alphabetical(events)
  claim every first in events {
    every second in events {
      if first < second {
        result.has(Pair { first, second })
          == (is_backward(facts, answer, first, second)
            or is_backward(facts, answer, second, first))
      }
    }
  }

  claim every pair in result { events.has(pair.first) and events.has(pair.second) }

  Set.of(order.all_pairs(events).filter(pair => {
    is_backward(facts, answer, pair.first, pair.second)
      or is_backward(facts, answer, pair.second, pair.first)
  }))
}

fn is_backward(facts: [Fact], answer: [Letter], older: Letter, younger: Letter) -> Bool {
  claim if older != younger {
    result == (follows(facts, older, younger) and comes_before(answer, younger, older))
  }

  marking.is_reversed(answer, Fact { older, younger }) and follows(facts, older, younger)
}

// Tries keeping the first event and losing it. That's only a choice if keeping it costs another
// event, so 18 events take some thousands of calls at worst, and not one for each subset.
fn most_without_clash(events: [Letter], clashes: Set<Pair>) -> List<Letter> {
  proved require is_alphabetical(events)
  claim terminates
  claim is_choice_of(events, result)
  claim has_no_clash(result, clashes)
  claim every other: List<Letter> {
    if has_no_clash(other, clashes) { is_preferred(events, result, other) }
  }

  first = events.first() else return []
  rest = events[1..]
  compatible = rest.filter(second => not clashes.has(Pair { first, second }))
  beside_first = most_without_clash(compatible, clashes)
  proof keeping_first(events, clashes, compatible, beside_first)
  with_first = [first] + beside_first
  if compatible.size == rest.size { return with_first }

  // In a tie, the earlier letter is the one to lose.
  without_first = most_without_clash(rest, clashes)
  if with_first.size > without_first.size { with_first } else { without_first }
}

pub proof fn full_marks_mean_accepted(events: [Letter], facts: [Fact], answer: [Letter]) {
  require is_alphabetical(events), marking.is_well_posed(events, facts)
  claim score(events, facts, answer).is_full() == (marking.mark(events, facts, answer) is :accepted)

  kept = kept_events(events, facts, answer)
  found = score(events, facts, answer)
  if marking.mark(events, facts, answer) is :accepted {
    accepted_answer_keeps_all(events, facts, answer)
  } else if found.is_full() {
    prove every event in events { kept.has(event) }
    prove marking.lists_each_once(answer, events)
    prove every fact in facts { not marking.reverses(answer, fact) }
  }
}

// `moved` is an accepted answer whose letter at `from` has been moved to `to`.
pub proof fn moving_a_letter_costs_one_point_at_most(
  events: [Letter],
  facts: [Fact],
  right: [Letter],
  moved: [Letter],
  from: Size,
  to: Size,
) {
  require is_alphabetical(events), marking.is_well_posed(events, facts)
  require marking.mark(events, facts, right) is :accepted
  require from < right.size, to < moved.size
  require moved[to] == right[from], moved.without(to) == right.without(from)
  claim score(events, facts, moved).points >= events.size - 1

  others = events.filter(event => event != right[from])
  accepted_answer_keeps_all(events, facts, right)
  prove every a in others {
    every b in others {
      if comes_before(moved, a, b) { comes_before(right, a, b) }
    }
  } by {
    removal_keeps_order(moved, to, a, b)
  }

  prove every event in others { moved.count(letter => letter == event) == 1 } by {
    removal_keeps_count(moved, to, event)
  }

  // All of the other events could be kept, and no choice keeps more than the score's does.
  prove may_keep(facts, moved, others)
  all_but_one(events, right[from])
}

pub proof fn swapping_an_open_pair_keeps_the_score(
  events: [Letter],
  facts: [Fact],
  answer: [Letter],
  swapped: [Letter],
  at: Size,
) {
  require is_alphabetical(events),
    at + 1 < answer.size,
    order.is_open(facts, answer[at], answer[at + 1])
  require swapped == answer.with_item_at(at, answer[at + 1]).with_item_at(at + 1, answer[at])
  claim score(events, facts, swapped).points == score(events, facts, answer).points

  (before, after) = (kept_events(events, facts, answer), kept_events(events, facts, swapped))
  swap_keeps_choice(facts, answer, swapped, at, before)
  swap_keeps_choice(facts, swapped, answer, at, after)
  prove is_preferred(events, before, after) and is_preferred(events, after, before)
  prove before.size == after.size
  prove every letter: Letter { swapped.has(letter) == answer.has(letter) }
  prove score(events, facts, swapped).unknown.is_empty()
    == score(events, facts, answer).unknown.is_empty()
}
