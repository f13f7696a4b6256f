import random
import ./invent { Level }
import ./puzzle { Code, Puzzle }

// A, then B and C in either order, then D, then E.
const five_events: List<Letter> = [0, 1, 2, 3, 4]
const diamond: List<Fact> = [fact(0, 1), fact(0, 2), fact(1, 3), fact(2, 3), fact(3, 4)]

fn fact(older: Letter, younger: Letter) -> Fact { Fact { older, younger } }
fn spelled(letters: [Letter]) -> Text { letters.map(order.name).join("") }

// The points, the lost events, the facts that are reversed and the unknown letters.
fn outcome(text: Str) -> (Int, Text, List<Size>, Text) {
  answer = marking.parse(text) else panic("not letters")
  found = score(five_events, diamond, answer)
  (found.points, spelled(found.lost), found.against, spelled(found.unknown))
}

test outcome {
  "ABCDE"    => (5, "", [], "")
  "ACBDE"    => (5, "", [], "")
  "EABCD"    => (4, "E", [4], "")
  "ABCED"    => (4, "D", [4], "")  // Losing E would do too.
  "EDCBA"    => (2, "ADE", [0, 1, 2, 3, 4], "")
  "EA"       => (1, "ABCD", [], "")  // A chain joins them, through events that are lost.
  "EABCDE"   => (4, "E", [], "")
  "AABCDE"   => (4, "A", [], "")
  "ZABXCDEZ" => (4, "", [], "XZ")
  "ABZDE"    => (4, "C", [], "Z")  // A miswritten letter isn't charged twice.
  "Z"        => (0, "ABCDE", [], "Z")
  ""         => (0, "ABCDE", [], "")
}

fn percent_of(points: Int, out_of: Int) -> Int {
  Score { points, out_of, lost: [], against: [], unknown: [] }.percent()
}

test percent_of {
  0, 9   => 0
  1, 8   => 13
  3, 9   => 33
  10, 16 => 63
  7, 9   => 78
  18, 18 => 100
}

// A slow model, which tries every set of events to lose. Its events are the first `count` letters.
fn model_lost(count: Size, facts: [Fact], answer: [Letter]) -> List<Letter> {
  events = List.filled_by(count, at => Letter(at))
  var chains = Set.of(facts)
  for middle in events {
    for a in events {
      for b in events {
        if chains.has(fact(a, middle)) and chains.has(fact(middle, b)) { chains.add(fact(a, b)) }
      }
    }
  }

  unplaced = events.filter(event => answer.count(letter => letter == event) != 1)
  broken = chains.keys().filter(chain => {
    answer.find(chain.older) is some(at) and answer[..at].has(chain.younger)
  })

  var best = copy events
  for subset in 0..1 << count {
    lost = events.filter(event => ((subset >> event) & 1) == 1)
    is_enough = unplaced.all(event => lost.has(event))
      and broken.all(chain => lost.has(chain.older) or lost.has(chain.younger))
    if is_enough and (lost.size, lost) < (best.size, best) { best = lost }
  }

  best
}

test "any answer loses what the model loses, under any facts" (seed: u64, slips: List<Letter>) {
  var rng = random.new(seed)
  events = List.filled_by(8, at => Letter(at))
  var history = copy events, facts = List<Fact>()
  rng.shuffle(edit history)
  for at, older in history {
    for younger in history[at + 1..] {
      if rng.below(3) == 0 { facts.push(fact(older, younger)) }
    }
  }

  var answer = history[rng.below(2)..] + slips
  rng.shuffle(edit answer)
  expect score(events, facts, answer).lost == model_lost(events.size, facts, answer)
}

test "a shuffled answer on a real cliff loses what the model loses" (level: Level, seed: u64) {
  set_time_limit(120s)
  made = Puzzle(Code { level, seed })
  var rng = random.new(seed), answer = made.face.letters()
  rng.shuffle(edit answer)
  expect made.score(answer).lost == model_lost(answer.size, made.facts(), answer)
}

test "a moved letter costs one point, unless `mark` accepts it" (level: Level, seed: u64) {
  set_time_limit(120s)
  made = Puzzle(Code { level, seed })
  right = order.some_order(made.facts(), made.face.letters())
  for from, letter in right {
    for to in 0..right.size {
      var moved = right[..from] + right[from + 1..]
      moved.insert(to, letter)
      expect made.score(moved).points == right.size - Int(made.mark(moved) is not :accepted)
    }
  }
}
