import ./helpers { flipped, true_marks }

test "right answers name the channel" {
  plan = Plan(40)
  for channel in 1..=40 {
    expect judge(plan, true_marks(plan, Wiring { feeds: [channel] }), []) == :on_channel(channel)
  }
}

test "a lamp has no verdict until every round is answered" {
  plan = Plan(40)
  var marks = true_marks(plan, Wiring { feeds: [3] })
  _ = marks.swap_remove(each(0..11))
  expect judge(plan, marks, []) == :unfinished
}

test "always dark is a fault at once, and always lit is one after two retests" {
  plan = Plan(each(1, 40, 150))
  expect judge(plan, true_marks(plan, Wiring {}), []) == :always_dark
  marks = true_marks(plan, Wiring { is_always_live: true })
  lit = Answer { on: Set(), is_lit: true }
  expect judge(plan, marks, []) == :needs_retest and judge(plan, marks, [lit]) == :needs_retest
  expect judge(plan, marks, [lit, lit]) == :always_lit
}

test "any one slip sends a lamp for a retest" {
  plan = Plan(40)
  for channel in 1..=40 {
    marks = true_marks(plan, Wiring { feeds: [channel] })
    for round in 0..11 {
      expect judge(plan, flipped(marks, round), []) == :needs_retest
    }
  }
}

test "a lamp on two channels goes for a retest" {
  plan = Plan(40)
  for a in 1..=40 {
    for b in 1..a {
      expect judge(plan, true_marks(plan, Wiring { feeds: [a, b] }), []) == :needs_retest
    }
  }
}

test "a retest settles a slip" {
  plan = Plan(40)
  marks = flipped(true_marks(plan, Wiring { feeds: [1] }), 0)
  expect judge(plan, marks, [Answer { on: Set.of([1]), is_lit: true }]) == :on_channel(1)
  expect judge(plan, marks, [Answer { on: Set.of([1, 2]), is_lit: true }]) == :needs_retest
}
