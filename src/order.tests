fn fact(older: Letter, younger: Letter) -> Fact { Fact { older, younger } }

// A is first and D is last, with B and C in between.
const diamond: List<Fact> = [fact(0, 1), fact(0, 2), fact(0, 3), fact(1, 3), fact(2, 3)]

expect name(0) == "A" and name(25) == "Z"
expect essential(diamond) == [fact(0, 1), fact(0, 2), fact(1, 3), fact(2, 3)]
expect essential([]).is_empty()
expect some_order(diamond, [3, 2, 1, 0]) == [0, 2, 1, 3]
expect open_pairs(diamond, [0, 2, 1, 3]) == [Pair { first: 2, second: 1 }]
expect open_pairs([], [2, 0, 1]).map(pair => (pair.first, pair.second)) == [(2, 0), (2, 1), (0, 1)]

test "a chain settles its ends, whatever order its links are listed in" {
  chain = [fact(2, 3), fact(1, 2), fact(0, 1)]
  expect follows(chain, 0, 3) and not follows(chain, 3, 0)
}

test "only events that no chain joins are open" {
  expect is_open(diamond, 1, 2) and is_open(diamond, 2, 1)
  expect not is_open(diamond, 0, 3) and not is_open(diamond, 3, 0) and not is_open(diamond, 1, 1)
}
