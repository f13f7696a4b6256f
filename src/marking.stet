// Marks a student's answer, which lists the events from oldest to youngest.
import ./order { Fact, Letter, Past, fits }

pub type Verdict =
  | accepted
  | unknown(Letter)
  | missing(Letter)
  | repeated(Letter)
  | contradicts(List<Fact>)

// Reads letters in either case. Spaces, commas and the like may come between them.
pub fn parse(text: Str) -> List<Letter>? {
  var answer = List<Letter>()
  for byte in text.upper_ascii().bytes {
    match byte {
      'A'..='Z' => answer.push(byte - 'A')
      ' ' | '\t' | ',' | ';' | '-' => {}
      else => return none
    }
  }

  answer
}

spec fn lists_each_once(answer: [Letter], events: [Letter]) -> Bool {
  (every letter in answer { events.has(letter) })
    and every event in events { answer.count(letter => letter == event) == 1 }
}

spec fn reverses(answer: [Letter], fact: Fact) -> Bool {
  any i in 0..answer.size {
    any j in i..answer.size { answer[i] == fact.younger and answer[j] == fact.older }
  }
}

fn is_reversed(answer: [Letter], fact: Fact) -> Bool {
  claim result == reverses(answer, fact)

  younger_at = answer.find(fact.younger) else return false
  older_at = answer.find_last_where(letter => letter == fact.older) else return false
  younger_at <= older_at
}

pub fn mark(events: [Letter], facts: [Fact], answer: [Letter]) -> Verdict {
  claim never panics
  claim (result is :accepted)
    == (lists_each_once(answer, events) and every fact in facts { not reverses(answer, fact) })
  claim if result is :contradicts(broken) {
    every fact in broken { facts.has(fact) and reverses(answer, fact) }
  }

  for letter in answer {
    if not events.has(letter) { return :unknown(letter) }
  }

  for event in events {
    mentions = answer.count(letter => letter == event)
    if mentions == 0 { return :missing(event) }
    if mentions > 1 { return :repeated(event) }
  }

  broken = facts.filter(fact => is_reversed(answer, fact))
  if broken.is_empty() { :accepted } else { :contradicts(broken) }
}

// Nobody is marked wrong for an order in which the events could have happened.
pub proof fn possible_order_is_accepted(
  events: [Letter],
  facts: [Fact],
  answer: [Letter],
  past: Past,
) {
  require fits(past, facts), lists_each_once(answer, events)
  require every i in 0..answer.size {
    every j in i..answer.size { past.times[answer[i]] <= past.times[answer[j]] }
  }

  claim mark(events, facts, answer) is :accepted
}
