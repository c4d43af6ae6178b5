test "the front has moved nine samples in by the tenth day" {
  expect [9 * 9, 8 * 8, 1].map(depth => softness(Exposure { depth }, 10)) == [60, 90, 302]
}

test "the front of an opening made on November 20 has moved nine samples in by November 30" {
  expect [9 * 9, 8 * 8, 1].map(depth => softness(Exposure { depth, since: 20 }, 30))
    == [180, 210, 422]
}

test "an old opening outdoes a new one that's nearer, unless its air is still far enough off" {
  (nick, near, far) =
    (Exposure { depth: 1, since: 10 }, Exposure { depth: 9 * 9 }, Exposure { depth: 11 * 11 })
  expect near.or_worse(nick) == near and far.or_worse(nick) == nick
}
