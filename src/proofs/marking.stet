// Builds an accepted answer that has two events in a chosen order.
part of marking

proof fn unchained_order_is_accepted(events: [Letter], facts: [Fact], a: Letter, b: Letter) {
  require is_well_posed(events, facts)
  require events.has(a), events.has(b), a != b, not follows(facts, b, a)
  claim may_come_before(events, facts, a, b)

  // Take any right answer, and move `b` to its end, with all that has to follow `b`.
  is_late = range_list(0, order.letter_count).map(event => event == b or follows(facts, b, event))
  put_off(events, facts, order.some_order(facts, events), is_late, a, b)
}

proof fn put_off(
  events: [Letter],
  facts: [Fact],
  right: [Letter],
  is_late: [Bool],
  a: Letter,
  b: Letter,
) {
  require lists_each_once(right, events), every fact in facts { not reverses(right, fact) }
  require is_late.size == order.letter_count, right.size <= Size.max_items()
  require every fact in facts { is_late[fact.younger] or not is_late[fact.older] }
  require events.has(a), events.has(b), is_late[b], not is_late[a]
  claim may_come_before(events, facts, a, b)

  (early, late) = (share(right, is_late, false), share(right, is_late, true))
  answer = early + late
  prove answer.size == right.size
  prove lists_each_once(answer, events)
  prove every fact in facts { not reverses(answer, fact) } by {
    share_keeps_order(right, is_late, false, fact)
    share_keeps_order(right, is_late, true, fact)
  }

  prove mark(events, facts, answer) is :accepted and comes_before(answer, a, b)
}

spec fn share(answer: [Letter], is_late: [Bool], side: Bool) -> [Letter] {
  answer.filter(event => (is_late.get(event) else false) == side)
}

proof fn share_keeps_order(answer: [Letter], is_late: [Bool], side: Bool, fact: Fact) {
  require not reverses(answer, fact)
  claim not reverses(share(answer, is_late, side), fact)

  if answer.size > 0 {
    share_keeps_order(answer[..answer.size - 1], is_late, side, fact)
  }
}
