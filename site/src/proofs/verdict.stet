part of verdict

spec fn are_rounds(answers: [Answer], plan: Plan, marks: Marks) -> Bool {
  answers.size == plan.rounds.size and every round in 0..plan.rounds.size {
    identical(answers[round].on, plan.rounds[round])
      and answers[round].is_lit == (marks.get(round) == true)
  }
}

// What `judge`'s claims need to know about each step of `decide`.
proof fn steps_are_sound(plan: Plan, marks: Marks, retests: [Answer], answers: [Answer]) {
  require answers.size >= plan.rounds.size and are_rounds(answers[..plan.rounds.size], plan, marks)
  require answers.size <= Size.max_items() and identical(answers[plan.rounds.size..], retests)
  claim every channel in 1..=plan.channel_count {
    if fits(plan, marks, channel) and retests.is_empty() { singles_out(plan, answers, channel) }
  }

  claim every wiring: Wiring {
    if wiring.explains(answers, plan.channel_count) {
      shows_no_other_fault(plan, marks, retests, answers, wiring)
    }
  }

  claim if known_feeds(answers, plan.channel_count) is some(feeds) {
    (every wiring: Wiring {
      if wiring.explains(answers, plan.channel_count) { times_contradicted(answers, feeds) <= 1 }
    })
      and if is_always(plan, marks, true) and feeds.size == 1 {
        times_contradicted(answers, feeds) >= 3
      }
  }

  prove every channel in 1..=plan.channel_count {
    if fits(plan, marks, channel) and retests.is_empty() { singles_out(plan, answers, channel) }
  } by {
    pattern_is_enough(plan, marks, answers, channel)
  }

  prove every wiring: Wiring {
    if wiring.explains(answers, plan.channel_count) {
      shows_no_other_fault(plan, marks, retests, answers, wiring)
    }
  } by {
    slip_is_no_other_fault(plan, marks, retests, answers, wiring)
  }

  feeds = known_feeds(answers, plan.channel_count) else return
  no_channel_is_always_on(plan, marks, answers, feeds)
  prove every wiring: Wiring {
    if wiring.explains(answers, plan.channel_count) { times_contradicted(answers, feeds) <= 1 }
  } by {
    only_slips_contradict(wiring, answers, plan.channel_count, feeds)
  }
}

// This restates the test with every channel off in the terms that the claims use.
pub proof fn always_live_by_marks(plan: Plan, marks: Marks, retests: [Answer], answers: [Answer]) {
  require answers.size >= plan.rounds.size and are_rounds(answers[..plan.rounds.size], plan, marks)
  require answers.size <= Size.max_items() and identical(answers[plan.rounds.size..], retests)
  claim may_be_always_live(plan, answers)
    == (is_always(plan, marks, true) and times_dark_with_all_off(retests) < 2)
  claim times_lit_with_all_off(retests) == retests.count(it => it.is_lit and it.on.size == 0)
  claim times_dark_with_all_off(retests) == retests.count(it => not it.is_lit and it.on.size == 0)
  claim if is_always(plan, marks, true) { not is_always(plan, marks, false) }
}

spec fn is_wrong(answer: Answer, wiring: Wiring) -> Bool {
  answer.is_lit != wiring.is_lit_by(answer.on)
}

spec fn is_slip(answer: Answer, channel: Int) -> Bool { answer.is_lit != answer.on.has(channel) }

proof fn slips_are_contrary(answers: [Answer], channel: Int) {
  spec sound = Wiring { feeds: [channel] }
  claim answers.count(it => is_slip(it, channel)) == sound.contrary_answers(answers)
}

// Each test for a fault is met only by a lamp that has it.
spec fn shows_no_other_fault(
  plan: Plan,
  marks: Marks,
  retests: [Answer],
  answers: [Answer],
  wiring: Wiring,
) -> Bool {
  is_dead = not wiring.is_always_live and wiring.feeds.is_empty()
  (if is_always(plan, marks, false) or times_dark_with_all_on(plan, retests) >= 2 { is_dead })
    and (if is_always(plan, marks, true) or times_lit(answers) >= 2 { not is_dead })
    and (if times_lit_with_all_off(retests) >= 2 { wiring.is_always_live })
}

// Each of those tests takes two answers, and one of them is right.
proof fn slip_is_no_other_fault(
  plan: Plan,
  marks: Marks,
  retests: [Answer],
  answers: [Answer],
  wiring: Wiring,
) {
  require wiring.explains(answers, plan.channel_count)
  require answers.size >= plan.rounds.size and are_rounds(answers[..plan.rounds.size], plan, marks)
  require identical(answers[plan.rounds.size..], retests)
  claim shows_no_other_fault(plan, marks, retests, answers, wiring)

  rounds = answers[..plan.rounds.size]
  rounds_show_no_other_fault(plan, marks, rounds, wiring)
  retests_show_no_other_fault(plan, retests, wiring)
  if not wiring.is_always_live and wiring.feeds.is_empty() {
    counts_no_more(answers, answers, it => it.is_lit, it => is_wrong(it, wiring))
  }
}

proof fn rounds_show_no_other_fault(plan: Plan, marks: Marks, rounds: [Answer], wiring: Wiring) {
  require are_rounds(rounds, plan, marks) and rounds.count(it => is_wrong(it, wiring)) <= 1
  require every channel in wiring.feeds { 1 <= channel <= plan.channel_count }
  claim if is_always(plan, marks, false) { not wiring.is_always_live and wiring.feeds.is_empty() }
  claim if is_always(plan, marks, true) { wiring.is_always_live or not wiring.feeds.is_empty() }

  channel = wiring.feeds.first() else 1
  prove is_varied(plan.rounds, channel)
  is_dead = not wiring.is_always_live and wiring.feeds.is_empty()
  if is_always(plan, marks, is_dead) {
    counts_no_more(plan.rounds, rounds, on => on.has(channel), it => is_wrong(it, wiring))
  }
}

proof fn retests_show_no_other_fault(plan: Plan, retests: [Answer], wiring: Wiring) {
  require retests.count(it => is_wrong(it, wiring)) <= 1
  require every channel in wiring.feeds { 1 <= channel <= plan.channel_count }
  claim if times_dark_with_all_on(plan, retests) >= 2 {
    not wiring.is_always_live and wiring.feeds.is_empty()
  }

  claim if times_lit_with_all_off(retests) >= 2 { wiring.is_always_live }

  if wiring.is_always_live or not wiring.feeds.is_empty() {
    prove if not wiring.is_always_live { 1 <= wiring.feeds[0] <= plan.channel_count }
  }
}

// Retests take no strike away, so what the rounds have ruled out stays so. With one wrong answer,
// only a dead lamp gets that many.
pub proof fn no_suspect_comes_back(plan: Plan, marks: Marks, retests: [Answer], answers: [Answer]) {
  require answers.size >= plan.rounds.size and are_rounds(answers[..plan.rounds.size], plan, marks)
  require answers.size <= Size.max_items() and identical(answers[plan.rounds.size..], retests)
  claim if may_have_died(plan, answers) {
    not is_always(plan, marks, true)
      and times_dark(answers) >= 2
      and suspects(answers, plan.channel_count).is_empty()
      and every wiring: Wiring {
        if wiring.explains(answers, plan.channel_count) { wiring.feeds.is_empty() }
      }
  }

  claim times_lit_with_all_on(plan, retests) <= times_lit(answers)

  rounds = answers[..plan.rounds.size]
  counts_no_more(retests, retests, it => it.is_lit and plan.is_all_on(it.on), it => it.is_lit)
  if may_have_died(plan, answers) {
    prove strikes(rounds, 1) >= 3
    prove every channel in 1..=plan.channel_count { strikes(answers, channel) >= 3 }
    prove known_feeds(answers, plan.channel_count) is some(found) and found.is_empty()
  }
}

// A right answer never contradicts the channels that really feed the lamp.
proof fn only_slips_contradict(
  wiring: Wiring,
  answers: [Answer],
  count: ChannelCount,
  feeds: [Int],
) {
  require wiring.explains(answers, count) and wiring.is_fed_by_just(feeds)
  claim times_contradicted(answers, feeds) <= 1

  count_same(
    answers,
    it => it.is_lit != feeds.any(channel => it.on.has(channel)),
    it => it.is_lit != wiring.is_lit_by(it.on),
  )
}

// Any one channel is off in three rounds, so being lit in all of them contradicts it three times.
proof fn no_channel_is_always_on(plan: Plan, marks: Marks, answers: [Answer], feeds: [Int]) {
  require answers.size >= plan.rounds.size and are_rounds(answers[..plan.rounds.size], plan, marks)
  require answers.size <= Size.max_items() and are_channels_in_order(feeds, plan.channel_count)
  claim if is_always(plan, marks, true) and feeds.size == 1 {
    times_contradicted(answers, feeds) >= 3
  }

  if is_always(plan, marks, true) and feeds.size == 1 {
    only = feeds[0]
    prove is_varied(plan.rounds, only)
    rounds = answers[..plan.rounds.size]
    counts_no_more(plan.rounds, rounds, on => not on.has(only), it => is_slip(it, only))
    prove answers.count(it => is_slip(it, only)) >= 3
    count_same(
      answers,
      it => is_slip(it, only),
      it => it.is_lit != feeds.any(channel => it.on.has(channel)),
    )
  }
}

// The answers rule out every channel but this one, and show twice that it feeds the lamp.
spec fn singles_out(plan: Plan, answers: [Answer], channel: Int) -> Bool {
  found = suspects(answers, plan.channel_count)
  Wiring { feeds: [channel] }.explains(answers, plan.channel_count)
    and times_lit(answers) >= 2
    and times_dark(answers) >= 2
    and found.size == 1
    and found[0] == channel
    and is_shown_to_feed(answers, channel, found)
}

proof fn pattern_is_enough(plan: Plan, marks: Marks, answers: [Answer], channel: Int) {
  require 1 <= channel <= plan.channel_count and fits(plan, marks, channel)
  require are_rounds(answers, plan, marks)
  claim singles_out(plan, answers, channel)

  prove every answer in answers { not is_slip(answer, channel) }

  slips_are_contrary(answers, channel)
  prove is_varied(plan.rounds, channel)

  counts_no_more(plan.rounds, answers, on => on.has(channel), it => it.is_lit)
  counts_no_more(plan.rounds, answers, on => not on.has(channel), it => not it.is_lit)
  prove strikes(answers, channel) == 0
  prove every other in 1..=plan.channel_count {
    if other != channel { strikes(answers, other) >= 2 }
  } by {
    pattern_rules_out(plan, marks, answers, channel, other)
  }

  found = suspects(answers, plan.channel_count)
  prove found.has(channel)
  prove every other in found { other == channel }
  prove if found.size > 1 { found[0] < found[1] }
  prove found.size == 1
  counts_no_more(answers, answers, it => it.is_lit, it => points_at(it, channel, found))
}

proof fn slip_spoils_the_fit(plan: Plan, marks: Marks, answers: [Answer], channel: Int) {
  require are_rounds(answers, plan, marks)
  require Wiring { feeds: [channel] }.contrary_answers(answers) == 1
  claim not fits(plan, marks, channel)
}

proof fn pattern_rules_out(plan: Plan, marks: Marks, answers: [Answer], channel: Int, other: Int) {
  require 1 <= channel <= plan.channel_count
    and 1 <= other <= plan.channel_count
    and other != channel
  require fits(plan, marks, channel) and are_rounds(answers, plan, marks)
  claim strikes(answers, other) >= 2

  prove stands_apart(plan.rounds, other, plan.channel_count)
  prove times_on_without(plan.rounds, other, channel) >= 2

  counts_no_more(
    plan.rounds,
    answers,
    on => on.has(other) and not on.has(channel),
    it => not it.is_lit and it.on.has(other),
  )
}

proof fn counts_no_more<A: Exact, B: Exact>(xs: [A], ys: [B], f: fn(A) -> Bool, g: fn(B) -> Bool) {
  require xs.size == ys.size and every i in 0..xs.size {
    if f(xs[i]) { g(ys[i]) }
  }

  claim xs.count(f) <= ys.count(g)

  if xs.size > 0 { counts_no_more(xs[..xs.size - 1], ys[..ys.size - 1], f, g) }
}
