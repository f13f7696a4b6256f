// A is older than B and C, which may come in either order.
const facts: List<Fact> = [Fact { older: 0, younger: 1 }, Fact { older: 0, younger: 2 }]

fn verdict(text: Str) -> Verdict {
  mark([0, 1, 2], facts, parse(text) else panic("not letters"))
}

expect verdict("ABC") == :accepted
expect verdict("a, c, b") == :accepted
expect verdict("BAC") == :contradicts([facts[0]])
expect verdict("CBA") == :contradicts(facts)
expect verdict("") == :missing(0)
expect verdict("AB") == :missing(2)
expect verdict("ABCB") == :repeated(1)
expect verdict("ABCZ") == :unknown(25)

expect settled_start([2, 1, 0], facts) == [0]
expect settled_start([0, 1, 2], facts + [Fact { older: 2, younger: 1 }]) == [0, 2, 1]
expect settled_start([], []).is_empty()

// Nothing dates D, so it could even come before A.
expect settled_start([0, 1, 2, 3], facts).is_empty()

expect parse(each("a z B", "A\tZ\tb", "a;z;b", "A-Z-B", " a, z -b; ")) == [0, 25, 1]

// An arrow could mean "older" or "younger", so it isn't guessed at.
expect parse("A>B") is none
expect parse("A1") is none
expect parse("É") is none
