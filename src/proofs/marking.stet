// Builds an accepted answer that has two events in a chosen order, and shows how far all accepted
// answers agree.
part of marking

proof fn unchained_order_is_accepted(events: [Letter], facts: [Fact], a: Letter, b: Letter) {
  require is_well_posed(events, facts)
  require events.has(a), events.has(b), a != b, not follows(facts, b, a)
  claim may_come_before(events, facts, a, b)

  // Take any right answer, and move `b` to its end, with all that has to follow `b`.
  is_late = range_list(0, order.letter_count).map(event => event == b or follows(facts, b, event))
  put_off(events, facts, order.some_order(facts, events), is_late, a, b)
}

proof fn put_off(
  events: [Letter],
  facts: [Fact],
  right: [Letter],
  is_late: [Bool],
  a: Letter,
  b: Letter,
) {
  require lists_each_once(right, events), every fact in facts { not reverses(right, fact) }
  require is_late.size == order.letter_count, right.size <= Size.max_items()
  require every fact in facts { is_late[fact.younger] or not is_late[fact.older] }
  require events.has(a), events.has(b), is_late[b], not is_late[a]
  claim may_come_before(events, facts, a, b)

  (early, late) = (share(right, is_late, false), share(right, is_late, true))
  answer = early + late
  prove answer.size == right.size
  prove lists_each_once(answer, events)
  prove every fact in facts { not reverses(answer, fact) } by {
    share_keeps_order(right, is_late, false, fact)
    share_keeps_order(right, is_late, true, fact)
  }

  prove mark(events, facts, answer) is :accepted and comes_before(answer, a, b)
}

spec fn share(answer: [Letter], is_late: [Bool], side: Bool) -> [Letter] {
  answer.filter(event => (is_late.get(event) else false) == side)
}

proof fn share_keeps_order(answer: [Letter], is_late: [Bool], side: Bool, fact: Fact) {
  require not reverses(answer, fact)
  claim not reverses(share(answer, is_late, side), fact)

  if answer.size > 0 {
    share_keeps_order(answer[..answer.size - 1], is_late, side, fact)
  }
}

spec fn start_alike(answer: [Letter], right: [Letter], end: Int) -> Bool {
  end <= answer.size and end <= right.size and every at in 0..end { answer[at] == right[at] }
}

spec fn starts_chained(events: [Letter], facts: [Fact], right: [Letter], end: Int) -> Bool {
  end <= right.size and every at in 0..end {
    every other in events { not order.is_open(facts, right[at], other) }
  }
}

proof fn each_has_one_place(events: [Letter], answer: [Letter]) {
  require lists_each_once(answer, events)
  claim every event in events { answer.has(event) }
  claim every i in 0..answer.size {
    every j in i + 1..answer.size { answer[i] != answer[j] }
  }
}

// Where two accepted answers first differ, each has its own letter before the other's, so no chain
// joins those two.
proof fn answers_start_alike(
  events: [Letter],
  facts: [Fact],
  right: [Letter],
  answer: [Letter],
  end: Size,
) {
  require is_well_posed(events, facts), starts_chained(events, facts, right, end)
  require mark(events, facts, right) is :accepted, mark(events, facts, answer) is :accepted
  claim start_alike(answer, right, end)

  if end == 0 { return }
  last = end - 1
  answers_start_alike(events, facts, right, answer, last)
  each_has_one_place(events, right)
  each_has_one_place(events, answer)
  if answer[last] != right[last] {
    accepted_answer_keeps_chains(events, facts, answer, answer[last], right[last])
    accepted_answer_keeps_chains(events, facts, right, right[last], answer[last])
  }
}

proof fn open_event_can_move(events: [Letter], facts: [Fact], right: [Letter], at: Size) {
  require is_well_posed(events, facts), mark(events, facts, right) is :accepted
  require at < right.size, starts_chained(events, facts, right, at)
  require any other in events { order.is_open(facts, right[at], other) }
  claim not is_settled(events, facts, at, right[at])

  other = events.first_where(each => order.is_open(facts, right[at], each)) else return
  unchained_order_is_accepted(events, facts, other, right[at])
  prove every answer: List<Letter> {
    if mark(events, facts, answer) is :accepted and comes_before(answer, other, right[at]) {
      at >= answer.size or answer[at] != right[at]
    }
  } by {
    answers_start_alike(events, facts, right, answer, at)
    each_has_one_place(events, answer)
  }
}
