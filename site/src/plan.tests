fn drawn(pattern: [Bool]) -> Text {
  pattern.map(is_on => if is_on { "#" } else { "." }).join("")
}

test "every number of channels has a plan, in as many rounds as the README says" {
  set_time_limit(120s)
  for count in 1..=max_channels {
    expected = match count {
      1..=7 => 7
      8 | 9 => count
      10..=30 => 10
      31..=66 => 11
      67..=72 => 12
      else => 13
    }

    plan = Plan(count)
    expect plan.rounds.size == expected and rounds_needed(count) == expected
    expect plan.rounds.all(setting => setting.all(channel => 1 <= channel <= count))
  }
}

test "any two patterns differ in four rounds, and are never all on between them" {
  plan = Plan(each(7, 8, 9, 30, 66, 72, 150))
  patterns = channels_up_to(plan.channel_count).map(channel => plan.pattern(channel))
  for i, a in patterns {
    for b in patterns[..i] {
      var differences = 0, both_off = 0
      for round in 0..a.size {
        if a[round] != b[round] { differences += 1 }
        if not a[round] and not b[round] { both_off += 1 }
      }

      expect differences >= 4 and both_off >= 1
    }
  }
}

test "forty channels keep the patterns that saved answers refer to" {
  plan = Plan(40)
  expect drawn(plan.pattern(1)) == "#.####....."
  expect drawn(plan.pattern(2)) == ".#.####...."
  expect drawn(plan.pattern(12)) == "###..##...."
  expect drawn(plan.pattern(40)) == "#.#...##.#."
  expect plan.spare_rounds() == 5
}

// This has a paragraph for each number of rounds, which lists the patterns from channel 1 up.
// Saved jobs hold only lit or dark for each round, so never change it to suit the code.
const saved_patterns: [u8] = embed "golden/patterns.txt"

test "every number of channels keeps the patterns that saved answers refer to" {
  set_time_limit(120s)
  paragraphs = saved_patterns.utf8_lossy()
    .split_text("\n\n")
    .list()
    .map(paragraph => paragraph.words().list().map(word => Text(word)))
  for count in 1..=max_channels {
    expected = paragraphs.first_where(patterns => patterns.size >= count) else panic("too few")
    plan = Plan(count)
    expect channels_up_to(count).map(channel => drawn(plan.pattern(channel))) == expected[..count]
  }
}
