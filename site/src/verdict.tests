import ./helpers { flipped, true_marks }

test "right answers name the channel" {
  plan = Plan(40)
  for channel in 1..=40 {
    expect judge(plan, true_marks(plan, Wiring { feeds: [channel] }), []) == :on_channel(channel)
  }
}

test "a lamp has no verdict until every round is answered" {
  plan = Plan(40)
  var marks = true_marks(plan, Wiring { feeds: [3] })
  _ = marks.swap_remove(each(0..11))
  expect judge(plan, marks, []) == :unfinished
}

test "always dark is a fault at once, and always lit is one after two retests" {
  plan = Plan(each(1, 40, 150))
  expect judge(plan, true_marks(plan, Wiring {}), []) == :always_dark
  marks = true_marks(plan, Wiring { is_always_live: true })
  lit = Answer { on: Set(), is_lit: true }
  expect judge(plan, marks, []) == :needs_retest and judge(plan, marks, [lit]) == :needs_retest
  expect judge(plan, marks, [lit, lit]) == :always_lit
}

test "any one slip sends a lamp for a retest" {
  plan = Plan(40)
  for channel in 1..=40 {
    marks = true_marks(plan, Wiring { feeds: [channel] })
    for round in 0..11 {
      expect judge(plan, flipped(marks, round), []) == :needs_retest
    }
  }
}

test "a lamp on two channels goes for a retest" {
  plan = Plan(40)
  for a in 1..=40 {
    for b in 1..a {
      expect judge(plan, true_marks(plan, Wiring { feeds: [a, b] }), []) == :needs_retest
    }
  }
}

test "a retest settles a slip" {
  plan = Plan(40)
  marks = flipped(true_marks(plan, Wiring { feeds: [1] }), 0)
  expect judge(plan, marks, [Answer { on: Set.of([1]), is_lit: true }]) == :on_channel(1)
  expect judge(plan, marks, [Answer { on: Set.of([1, 2]), is_lit: true }]) == :needs_retest
}

test "a lamp that was wrongly called dark can be accepted on its channel" {
  set_time_limit(120s)
  plan = Plan(each(1, 7, 8, 9, 30, 40, 72, 150))
  for channel in 1..=plan.channel_count {
    marks = true_marks(plan, Wiring { feeds: [channel] })
    for round in plan.round_indexes().filter(it => plan.rounds[it].has(channel)) {
      expect acceptable_channel(plan, flipped(marks, round), []) == channel
    }
  }
}

test "a lamp that's one lit round from a channel can't be accepted, since it may not be on it" {
  plan = Plan(40)
  on_first = flipped(true_marks(plan, Wiring { feeds: [1] }), 1)
  crossed = flipped(true_marks(plan, Wiring { feeds: [2, 12] }), 6)
  expect on_first == crossed and acceptable_channel(plan, crossed, []) is none
}

test "a lamp that has had a retest, or has a round unanswered, can't be accepted" {
  plan = Plan(40)
  var marks = flipped(true_marks(plan, Wiring { feeds: [1] }), 2)
  seen = Answer { on: Set.of([each(1, 2)]), is_lit: each(false, true) }
  expect acceptable_channel(plan, marks, [seen]) is none
  _ = marks.swap_remove(each(0..11))
  expect acceptable_channel(plan, marks, []) is none
}

// A bit for each round that a lamp is lit in.
fn lit_rounds(plan: Plan, wiring: Wiring) -> Int {
  plan.round_indexes().sum(round => Int(wiring.is_lit_by(plan.rounds[round])) << round)
}

// More feeds only light more rounds, so if three or more are this close to a pattern, two are.
test "any answers can be accepted just if one channel, and no other wiring, is a slip away" {
  set_time_limit(120s)
  plan = Plan(each(1, 2, 3, 7, 8, 9, 10, 24, 31, 40, 73))
  var wirings = List<Wiring>()
  wirings.extend([Wiring {}, Wiring { is_always_live: true }])
  for b in 1..=plan.channel_count {
    wirings.push(Wiring { feeds: [b] })
    for a in 1..b { wirings.push(Wiring { feeds: [a, b] }) }
  }

  patterns = wirings.map(wiring => (wiring.feeds, lit_rounds(plan, wiring)))
  for seen in 0..1 << plan.rounds.size {
    near = patterns.filter(((_, lit)) => (lit ^ seen).count_ones() <= 1)
    expected: Int? = if near is [([channel], lit)] and lit != seen { channel } else { none }
    marks = Map.of(plan.round_indexes(), round => (round, ((seen >> round) & 1) == 1))
    expect acceptable_channel(plan, marks, []) == expected
  }
}
