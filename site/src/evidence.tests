fn lit(on: [Int]) -> Answer { Answer { on: Set.of(on), is_lit: true } }

fn dark(on: [Int]) -> Answer { Answer { on: Set.of(on), is_lit: false } }

test "one dark answer doesn't rule a channel out, but two do" {
  expect suspects([dark([1, 2])], 3) == [1, 2, 3]
  expect suspects([dark([1, 2]), dark([2, 3])], 3) == [1, 3]
}

test "if every channel is ruled out, each gets one more chance and no more" {
  expect suspects([dark([1, 2]), dark([1, 2]), dark([2])], 2) == [1]
  expect suspects([dark([1, 2]), dark([1, 2]), dark([1, 2])], 2) == []
}

test "a feed is known only when it has lit the lamp twice" {
  expect known_feeds([dark([1, 3]), dark([1, 3]), lit([1, 2])], 3) is none
  expect known_feeds([dark([1, 3]), dark([1, 3]), lit([1, 2]), lit([2, 3])], 3) == some([2])
}

test "each of two crossed feeds has to light the lamp without the other" {
  together = [dark([3]), dark([3]), lit([1, 2]), lit([1, 2]), lit([1]), lit([1, 3]), lit([2])]
  expect known_feeds(together, 3) is none
  expect known_feeds(together + [lit([2, 3])], 3) == some([1, 2])
}

test "a lamp that has never been dark may be always live" {
  expect known_feeds([lit([1]), lit([1])], 1) is none
}
