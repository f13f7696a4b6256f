// Marks a student's answer, which lists the events from oldest to youngest.
part proofs/marking

import ./order { Fact, Letter, Past, comes_before, fits, follows }

pub type Verdict =
  | accepted
  | unknown(Letter)
  | missing(Letter)
  | repeated(Letter)
  | contradicts(List<Fact>)

// Reads letters in either case. Spaces, commas and the like may come between them.
pub fn parse(text: Str) -> List<Letter>? {
  var answer = List<Letter>()
  for byte in text.upper_ascii().bytes {
    match byte {
      'A'..='Z' => answer.push(byte - 'A')
      ' ' | '\t' | ',' | ';' | '-' => {}
      else => return none
    }
  }

  answer
}

pub spec fn lists_each_once(answer: [Letter], events: [Letter]) -> Bool {
  (every letter in answer { events.has(letter) })
    and every event in events { answer.count(letter => letter == event) == 1 }
}

pub spec fn reverses(answer: [Letter], fact: Fact) -> Bool {
  any i in 0..answer.size {
    any j in i..answer.size { answer[i] == fact.younger and answer[j] == fact.older }
  }
}

pub fn is_reversed(answer: [Letter], fact: Fact) -> Bool {
  claim result == reverses(answer, fact)

  younger_at = answer.find(fact.younger) else return false
  older_at = answer.find_last_where(letter => letter == fact.older) else return false
  younger_at <= older_at
}

pub fn mark(events: [Letter], facts: [Fact], answer: [Letter]) -> Verdict {
  claim never panics
  claim (result is :accepted)
    == (lists_each_once(answer, events) and every fact in facts { not reverses(answer, fact) })

  // The reason for a refusal is true, and leaves out no fact that the answer reverses.
  claim match result {
    :accepted => true
    :unknown(letter) => answer.has(letter) and not events.has(letter)
    :missing(event) => events.has(event) and not answer.has(event)
    :repeated(event) => events.has(event) and answer.count(letter => letter == event) > 1
    :contradicts(broken) => lists_each_once(answer, events) and every fact: Fact {
      broken.has(fact) == (facts.has(fact) and reverses(answer, fact))
    }
  }

  for letter in answer {
    if not events.has(letter) { return :unknown(letter) }
  }

  for event in events {
    mentions = answer.count(letter => letter == event)
    if mentions == 0 { return :missing(event) }
    if mentions > 1 { return :repeated(event) }
  }

  broken = facts.filter(fact => is_reversed(answer, fact))
  if broken.is_empty() { :accepted } else { :contradicts(broken) }
}

// Nobody is marked wrong for an order in which the events could have happened.
pub proof fn possible_order_is_accepted(
  events: [Letter],
  facts: [Fact],
  answer: [Letter],
  past: Past,
) {
  require fits(past, facts), lists_each_once(answer, events)
  require every i in 0..answer.size {
    every j in i..answer.size { past.times[answer[i]] <= past.times[answer[j]] }
  }

  claim mark(events, facts, answer) is :accepted
}

// No event is listed twice, and the facts are about those events and could all be true.
pub spec fn is_well_posed(events: [Letter], facts: [Fact]) -> Bool {
  lists_each_once(events, events)
    and order.is_possible(facts)
    and every fact in facts { events.has(fact.older) and events.has(fact.younger) }
}

// Nobody is marked right for reversing two events that a chain of facts joins, however long it is.
pub proof fn accepted_answer_keeps_chains(
  events: [Letter],
  facts: [Fact],
  answer: [Letter],
  a: Letter,
  b: Letter,
) {
  require is_well_posed(events, facts), mark(events, facts, answer) is :accepted
  require comes_before(answer, a, b)
  claim events.has(a) and events.has(b) and a != b
  claim not follows(facts, b, a)

  // The answer is itself a past that fits, with each event's place in it as its time.
  past = Past {
    times: range_list(0, order.letter_count)
      .map(letter => answer.find_where(each => each == letter) else 0),
  }

  prove fits(past, facts)
  prove past.times[a] < past.times[b]
}

// Whether some answer that has `a` before `b` is accepted.
pub spec fn may_come_before(events: [Letter], facts: [Fact], a: Letter, b: Letter) -> Bool {
  any answer: List<Letter> {
    mark(events, facts, answer) is :accepted and comes_before(answer, a, b)
  }
}

// And any two events that no chain joins are accepted both ways.
pub proof fn only_chains_rule_out_an_order(events: [Letter], facts: [Fact], a: Letter, b: Letter) {
  require is_well_posed(events, facts)
  claim may_come_before(events, facts, a, b)
    == (events.has(a) and events.has(b) and a != b and not follows(facts, b, a))

  is_free = events.has(a) and events.has(b) and a != b and not follows(facts, b, a)
  if is_free { unchained_order_is_accepted(events, facts, a, b) }
  prove every answer: List<Letter> {
    if mark(events, facts, answer) is :accepted and comes_before(answer, a, b) { is_free }
  } by {
    accepted_answer_keeps_chains(events, facts, answer, a, b)
  }
}

// Whether every accepted answer has this letter in this place.
pub spec fn is_settled(events: [Letter], facts: [Fact], at: Int, letter: Letter) -> Bool {
  every answer: List<Letter> {
    if mark(events, facts, answer) is :accepted { 0 <= at < answer.size and answer[at] == letter }
  }
}

// Returns the letters that every accepted answer begins with.
pub fn settled_start(events: [Letter], facts: [Fact]) -> List<Letter> {
  proved require is_well_posed(events, facts)
  claim every at, letter in result { is_settled(events, facts, at, letter) }
  claim every letter: Letter { not is_settled(events, facts, result.size, letter) }

  right = order.some_order(facts, events)
  first_open = right.find_where(event => events.any(other => order.is_open(facts, event, other)))
  end = first_open else right.size
  prove mark(events, facts, right) is :accepted
  prove every answer: List<Letter> {
    if mark(events, facts, answer) is :accepted { start_alike(answer, right, end) }
  } by {
    answers_start_alike(events, facts, right, answer, end)
  }

  prove if end < right.size { not is_settled(events, facts, end, right[end]) } by {
    open_event_can_move(events, facts, right, end)
  }

  right[..end]
}
