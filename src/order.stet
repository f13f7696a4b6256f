// What follows from facts of the form "this event is older than that one". There's no geology here.

// An event is known by its letter on the sheet, and 0 stands for A.
pub const letter_count = 26
pub type Letter = Int where 0 <= it < letter_count

pub fn name(letter: Letter) -> Text { "{Char(u8(letter) + 'A')}" }

pub data Fact { older: Letter, younger: Letter }

// One way that things might have gone, which gives a time to each letter.
pub spec data Past { times: List<Int> }

pub spec fn fits(past: Past, facts: [Fact]) -> Bool {
  past.times.size == letter_count
    and every fact in facts { past.times[fact.older] < past.times[fact.younger] }
}

// Whether the facts could all be true, which they can't if they go around in a circle.
pub spec fn is_possible(facts: [Fact]) -> Bool {
  any past: Past { fits(past, facts) }
}

type Marks = [Bool; letter_count]

spec fn all_later(past: Past, marked: Marks, start: Letter) -> Bool {
  past.times.size == letter_count and every letter in 0..letter_count {
    if marked[letter] { past.times[start] < past.times[letter] }
  }
}

// Marks each event that a chain of one or more facts leads to from `start`.
fn younger_than(facts: [Fact], start: Letter) -> Marks {
  claim terminates
  claim every fact in facts {
    if fact.older == start or result[fact.older] { result[fact.younger] }
  }

  claim every past: Past {
    if fits(past, facts) { all_later(past, result, start) }
  }

  var reached = [false; letter_count]
  loop {
    decreases reached.count(is_reached => not is_reached)

    next = facts.first_where(fact => {
      (fact.older == start or reached[fact.older]) and not reached[fact.younger]
    }) else return reached

    reached[next.younger] = true
  }
}

pub fn follows(facts: [Fact], older: Letter, younger: Letter) -> Bool {
  // An order is only claimed if it holds in every past that fits the facts.
  claim every past: Past {
    if result and fits(past, facts) { past.times[older] < past.times[younger] }
  }

  claim if facts.has(Fact { older, younger }) { result }

  younger_than(facts, older)[younger]
}

// No order is overlooked: if `a` before `b` doesn't follow, some past that fits has `b` first.
pub proof fn could_be_reversed(facts: [Fact], past: Past, a: Letter, b: Letter) {
  require fits(past, facts), a != b, not follows(facts, a, b)
  claim any other: Past { fits(other, facts) and other.times[b] < other.times[a] }

  // Put off `a`, and all that has to follow it, until after `b`.
  later = younger_than(facts, a)
  delay = max(past.times[b] - past.times[a] + 1, 0)
  other = Past {
    times: range_list(0, letter_count).map(letter => {
      past.times[letter] + if letter == a or later[letter] { delay } else { 0 }
    }),
  }

  prove fits(other, facts) and other.times[b] < other.times[a]
}

// Leaves out each fact that follows from the others.
pub fn essential(facts: [Fact]) -> List<Fact> {
  claim every fact in result { facts.has(fact) }
  claim every past: Past { fits(past, result) == fits(past, facts) }

  var kept = copy facts
  for fact in facts {
    others = kept.filter(other => other != fact)
    if follows(others, fact.older, fact.younger) { kept = others }
  }

  kept
}

pub fn is_open(facts: [Fact], a: Letter, b: Letter) -> Bool {
  a != b and not follows(facts, a, b) and not follows(facts, b, a)
}

pub data Pair { first: Letter, second: Letter }

// Returns each pair of events that no chain of facts joins, in the order that `events` has them.
pub fn open_pairs(facts: [Fact], events: [Letter]) -> List<Pair> {
  claim every pair: Pair {
    result.has(pair)
      == (comes_before(events, pair.first, pair.second) and is_open(facts, pair.first, pair.second))
  }

  all_pairs(events).filter(pair => is_open(facts, pair.first, pair.second))
}

pub spec fn comes_before(sequence: [Letter], a: Letter, b: Letter) -> Bool {
  any i in 0..sequence.size {
    any j in i + 1..sequence.size { sequence[i] == a and sequence[j] == b }
  }
}

pub fn all_pairs(events: [Letter]) -> List<Pair> {
  claim every pair: Pair {
    result.has(pair) == comes_before(events, pair.first, pair.second)
  }

  var pairs = List<Pair>()
  for at, first in events {
    invariant every i in 0..at {
      every j in i + 1..events.size { pairs.has(Pair { first: events[i], second: events[j] }) }
    }

    for later in at + 1..events.size { pairs.push(Pair { first, second: events[later] }) }
  }

  pairs
}

// Returns one order of the events that keeps all of the facts, oldest first.
pub fn some_order(facts: [Fact], events: [Letter]) -> List<Letter> {
  claim is_permutation(result, events)
  claim if is_possible(facts) {
    every i in 0..result.size {
      every j in i..result.size { not facts.has(Fact { older: result[j], younger: result[i] }) }
    }
  }

  // All that comes before a fact's older event comes before its younger one, and so does the older.
  prove every past: Past {
    every fact in facts {
      if fits(past, facts) and events.has(fact.older) {
        count_older(facts, events, fact.older) < count_older(facts, events, fact.younger)
      }
    }
  }

  events.sorted_by(event => count_older(facts, events, event))
}

fn count_older(facts: [Fact], events: [Letter], event: Letter) -> Int {
  events.count(other => follows(facts, other, event))
}
