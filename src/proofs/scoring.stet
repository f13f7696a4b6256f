// Shows that the search keeps the best choice of events, and what a move or a swap leaves alone.
part of scoring

spec fn has_no_clash(kept: [Letter], clashes: Set<Pair>) -> Bool {
  every first in kept {
    every second in kept { not (first < second and clashes.has(Pair { first, second })) }
  }
}

spec fn compatible_with(first: Letter, rest: [Letter], clashes: Set<Pair>) -> [Letter] {
  rest.filter(second => not clashes.has(Pair { first, second }))
}

// A choice that has the first event has nothing else but what's compatible with it.
proof fn only_compatible_count(first: Letter, rest: [Letter], clashes: Set<Pair>, kept: [Letter]) {
  require kept.has(first), has_no_clash(kept, clashes), every event in rest { first < event }
  claim count_kept(rest, kept) == count_kept(compatible_with(first, rest, clashes), kept)
}

proof fn count_from_first(events: [Letter], kept: [Letter]) {
  require events.size > 0
  claim count_kept(events, kept) == Int(kept.has(events[0])) + count_kept(events[1..], kept)
}

// The first event, with the best of those that are compatible, is the best choice that has it.
proof fn keeping_first(events: [Letter], clashes: Set<Pair>, compatible: [Letter], best: [Letter]) {
  require events.size > 0, is_alphabetical(events)
  require compatible == compatible_with(events[0], events[1..], clashes)
  require is_choice_of(compatible, best), has_no_clash(best, clashes)
  require every other: List<Letter> {
    if has_no_clash(other, clashes) { is_preferred(compatible, best, other) }
  }

  spec kept = [events[0]] + best
  claim is_choice_of(events, kept) and has_no_clash(kept, clashes)
  claim every other: List<Letter> {
    if has_no_clash(other, clashes) and other.has(events[0]) { is_preferred(events, kept, other) }
  } by {
    only_compatible_count(events[0], events[1..], clashes, other)
    count_from_first(events, other)
    prove is_preferred(compatible, best, other)
  }

  only_compatible_count(events[0], events[1..], clashes, kept)
  count_same(compatible, event => kept.has(event), event => best.has(event))
}

proof fn only_listed_count(events: [Letter], answer: [Letter], kept: [Letter]) {
  require every event in kept { answer.count(letter => letter == event) == 1 }
  claim count_kept(events, kept)
    == count_kept(events.filter(event => answer.count(letter => letter == event) == 1), kept)
}

proof fn accepted_answer_keeps_all(events: [Letter], facts: [Fact], answer: [Letter]) {
  require marking.is_well_posed(events, facts), marking.mark(events, facts, answer) is :accepted
  claim may_keep(facts, answer, events) and count_kept(events, events) == events.size

  prove every a: Letter, b: Letter {
    if comes_before(answer, a, b) { not follows(facts, b, a) }
  } by {
    marking.accepted_answer_keeps_chains(events, facts, answer, a, b)
  }
}

proof fn removal_keeps_order(answer: [Letter], at: Size, a: Letter, b: Letter) {
  require at < answer.size, a != answer[at], b != answer[at]
  claim comes_before(answer.without(at), a, b) == comes_before(answer, a, b)
}

proof fn removal_keeps_count(answer: [Letter], at: Size, event: Letter) {
  require at < answer.size, event != answer[at]
  claim answer.without(at).count(letter => letter == event)
    == answer.count(letter => letter == event)
}

proof fn all_but_one(events: [Letter], left_out: Letter) {
  require events.count(event => event == left_out) == 1
  claim count_kept(events, events.filter(event => event != left_out)) == events.size - 1
}

proof fn swap_keeps_choice(
  facts: [Fact],
  answer: [Letter],
  swapped: [Letter],
  at: Size,
  kept: [Letter],
) {
  require at + 1 < answer.size, not follows(facts, answer[at], answer[at + 1])
  require swapped == answer.with_item_at(at, answer[at + 1]).with_item_at(at + 1, answer[at])
  require may_keep(facts, answer, kept)
  claim may_keep(facts, swapped, kept)
}
