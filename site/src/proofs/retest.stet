part of retest

// Why the retests end. Each answer adds to one of a few tallies that stop counting at 2 or 3, or
// else it shows the lamp lit by a smaller group of suspects than the answer before it did.

spec fn is_just(on: Setting, channel: Int) -> Bool { on.size == 1 and on.has(channel) }

spec fn times_lit_alone(retests: [Answer], channel: Int) -> Int {
  retests.count(answer => answer.is_lit and is_just(answer.on, channel))
}

spec fn is_untried(plan: Plan, answers: [Answer], retests: [Answer], channel: Int) -> Bool {
  is_suspect(answers, plan.channel_count, channel) and times_lit_alone(retests, channel) == 0
}

spec fn is_untried_group(plan: Plan, answers: [Answer], retests: [Answer], on: Setting) -> Bool {
  1 <= on.size <= max_channels
    and every channel in on { is_untried(plan, answers, retests, channel) }
}

// This is larger than any group.
const no_group = max_channels + 1

// The size of the group that has just lit the lamp.
spec fn group_size(plan: Plan, answers: [Answer], retests: [Answer]) -> Int {
  claim 1 <= result <= no_group

  last = retests.last() else return no_group
  if last.is_lit and is_untried_group(plan, answers, retests, last.on) {
    last.on.size
  } else {
    no_group
  }
}

// The four kinds of retest: all off, all on, one channel alone, and a smaller group than the last.
spec fn is_worth_asking(plan: Plan, answers: [Answer], retests: [Answer], on: Setting) -> Bool {
  opaque

  (on.is_empty() and times_dark_with_all_off(retests) < 2 and times_lit_with_all_off(retests) < 2)
    or (plan.is_all_on(on)
      and times_lit_with_all_on(plan, retests) < 2
      and times_dark_with_all_on(plan, retests) < 2)
    or (any channel in 1..=plan.channel_count {
      is_just(on, channel)
        and strikes(answers, channel) < 3
        and times_lit_alone(retests, channel) < 2
    })
    or (is_untried_group(plan, answers, retests, on)
      and 2 <= on.size < group_size(plan, answers, retests))
}

spec fn holds_just(on: Setting, channels: [Int]) -> Bool {
  on.size <= channels.size
    and (every channel in channels { on.has(channel) })
    and (every channel in on { channels.has(channel) })
}

spec fn is_lead(answer: Answer, confirmed: [Int], untried: [Int]) -> Bool {
  answer.is_lit
    and (every channel in confirmed { not answer.on.has(channel) })
    and untried.count(channel => answer.on.has(channel)) >= 1
}

// A proof's lists can be of any size, but the code's functions take only those that could exist.
spec fn ends_with_retests(answers: [Answer], retests: [Answer]) -> Bool {
  retests.size <= answers.size <= Size.max_items()
    and identical(answers[answers.size - retests.size..], retests)
}

proof fn untried_are_listed(
  plan: Plan,
  answers: [Answer],
  retests: [Answer],
  found: [Int],
  untried: [Int],
) {
  require every channel: Int {
    found.has(channel) == is_suspect(answers, plan.channel_count, channel)
  }

  require every channel: Int {
    untried.has(channel) == (found.has(channel) and not was_lit_alone(retests, channel))
  }

  require untried.all_distinct(channel => channel)
  claim every channel: Int {
    untried.has(channel) == is_untried(plan, answers, retests, channel)
  }

  claim untried.size <= max_channels

  pigeonhole_in_range(untried, channel => channel, 1, max_channels + 1)
}

// A group that has just lit the lamp is a lead, so half of the best lead is a smaller group.
proof fn last_group_is_a_lead(
  plan: Plan,
  answers: [Answer],
  retests: [Answer],
  confirmed: [Int],
  untried: [Int],
) {
  require ends_with_retests(answers, retests) and untried.all_distinct(channel => channel)
  require every channel: Int {
    untried.has(channel) == is_untried(plan, answers, retests, channel)
  }

  require every channel in confirmed { not untried.has(channel) }
  claim if group_size(plan, answers, retests) != no_group {
    retests.size > 0
      and is_lead(answers[answers.size - 1], confirmed, untried)
      and untried.count(channel => answers[answers.size - 1].on.has(channel))
        <= group_size(plan, answers, retests)
  }

  if group_size(plan, answers, retests) != no_group {
    last = retests[retests.size - 1]
    prove untried.has(last.on.keys()[0])
    pigeonhole(untried.filter(channel => last.on.has(channel)), channel => channel, last.on.keys())
  }
}

proof fn group_is_worth_asking(plan: Plan, answers: [Answer], retests: [Answer], group: [Int]) {
  require 1 <= group.size <= max_channels
    and (group.size == 1 or group.size < group_size(plan, answers, retests))
  require every channel in group { is_untried(plan, answers, retests, channel) }
  claim every on: Setting {
    if holds_just(on, group) { is_worth_asking(plan, answers, retests, on) }
  }
}

// Being lit twice by a channel alone would have shown that it's a feed.
proof fn second_look_is_worth_asking(
  plan: Plan,
  answers: [Answer],
  retests: [Answer],
  found: [Int],
  channel: Int,
) {
  require ends_with_retests(answers, retests) and is_suspect(answers, plan.channel_count, channel)
  require not is_shown_to_feed(answers, channel, found)
  claim every on: Setting {
    if is_just(on, channel) { is_worth_asking(plan, answers, retests, on) }
  }

  prove times_lit_alone(retests, channel)
    <= retests.count(answer => points_at(answer, channel, found))
}

spec fn channel_tally(answers: [Answer], retests: [Answer], channel: Int) -> Int {
  min(strikes(answers, channel), 3) + min(times_lit_alone(retests, channel), 2)
}

// The sum of the tallies of the first `count` channels.
spec fn channel_tallies(answers: [Answer], retests: [Answer], count: Int) -> Int {
  claim 0 <= result <= 5 * max(count, 0)

  if count <= 0 or count > max_channels { return 0 }
  channel_tallies(answers, retests, count - 1) + channel_tally(answers, retests, count)
}

spec fn tallies(plan: Plan, answers: [Answer], retests: [Answer]) -> Int {
  channel_tallies(answers, retests, plan.channel_count)
    + min(times_dark_with_all_off(retests), 2)
    + min(times_lit_with_all_on(plan, retests), 2)
    + min(times_lit_with_all_off(retests), 2)
    + min(times_dark_with_all_on(plan, retests), 2)
}

// One more in a tally outweighs any change in the size of the group.
spec fn progress(plan: Plan, answers: [Answer], retests: [Answer]) -> Int {
  claim 0 <= result < progress_limit(plan)

  no_group * tallies(plan, answers, retests) + no_group - group_size(plan, answers, retests)
}

// The tallies come to 5 at most for each channel, and 8 for all on and all off. The size of the
// group is worth less than one more.
spec fn progress_limit(plan: Plan) -> Int { no_group * (5 * plan.channel_count + 8 + 1) }

spec fn but_last(answers: [Answer]) -> [Answer] { answers[..max(answers.size - 1, 0)] }

// The latest answer is a retest's.
spec fn end_alike(answers: [Answer], retests: [Answer]) -> Bool {
  1 <= retests.size <= answers.size <= Size.max_items()
    and identical(answers[answers.size - 1], retests[retests.size - 1])
}

proof fn tallies_never_fall(answers: [Answer], retests: [Answer], count: Int, channel: Int) {
  require end_alike(answers, retests) and 0 <= count <= max_channels
  claim channel_tallies(but_last(answers), but_last(retests), count)
    <= channel_tallies(answers, retests, count)
  claim if 1 <= channel <= count
      and channel_tally(but_last(answers), but_last(retests), channel)
        < channel_tally(answers, retests, channel) {
    channel_tallies(but_last(answers), but_last(retests), count)
      < channel_tallies(answers, retests, count)
  }

  if count > 0 { tallies_never_fall(answers, retests, count - 1, channel) }
}

proof fn last_answer_counts(answers: [Answer], retests: [Answer], channel: Int) {
  require end_alike(answers, retests) and 1 <= channel <= max_channels

  spec last = retests[retests.size - 1]
  claim strikes(answers, channel)
    == strikes(but_last(answers), channel) + Int(not last.is_lit and last.on.has(channel))
  claim times_lit_alone(retests, channel)
    == times_lit_alone(but_last(retests), channel) + Int(last.is_lit and is_just(last.on, channel))
}

proof fn answer_makes_progress(plan: Plan, answers: [Answer], retests: [Answer]) {
  require end_alike(answers, retests)
  require is_worth_asking(plan, but_last(answers), but_last(retests), retests[retests.size - 1].on)
  claim progress(plan, but_last(answers), but_last(retests)) < progress(plan, answers, retests)

  last = retests[retests.size - 1]
  (earlier, earlier_retests) = (but_last(answers), but_last(retests))
  prove times_dark_with_all_off(retests)
    == times_dark_with_all_off(earlier_retests) + Int(not last.is_lit and last.on.is_empty())
  prove times_lit_with_all_on(plan, retests)
    == times_lit_with_all_on(plan, earlier_retests) + Int(last.is_lit and plan.is_all_on(last.on))
  prove times_lit_with_all_off(retests)
    == times_lit_with_all_off(earlier_retests) + Int(last.is_lit and last.on.is_empty())
  prove times_dark_with_all_on(plan, retests)
    == times_dark_with_all_on(plan, earlier_retests)
      + Int(not last.is_lit and plan.is_all_on(last.on))
  channel = last.on.keys().first() else 1
  tallies_never_fall(answers, retests, plan.channel_count, channel)
  if 1 <= channel <= plan.channel_count { last_answer_counts(answers, retests, channel) }
  if last.is_lit
      and last.on.size >= 2
      and is_untried_group(plan, earlier, earlier_retests, last.on) {
    lit_group_stays_untried(plan, answers, retests)
  }
}

proof fn lit_group_stays_untried(plan: Plan, answers: [Answer], retests: [Answer]) {
  require end_alike(answers, retests)

  spec last = retests[retests.size - 1]

  require last.is_lit and last.on.size >= 2
  require is_untried_group(plan, but_last(answers), but_last(retests), last.on)

  claim group_size(plan, answers, retests) == last.on.size

  prove every channel in 1..=plan.channel_count {
    strikes(answers, channel) == strikes(but_last(answers), channel)
      and times_lit_alone(retests, channel) == times_lit_alone(but_last(retests), channel)
  }
}

// Each retest adds at least one to the progress, which has a limit.
proof fn progress_counts_retests(plan: Plan, marks: Marks, answers: [Answer], retests: [Answer]) {
  require are_as_asked(plan, marks, retests)
  require all_answers(plan, marks, retests) returns _
    and identical(all_answers(plan, marks, retests), answers)
  claim retests.size <= progress(plan, answers, retests)
  decreases retests.size

  if retests.size > 0 {
    earlier_retests = retests[..retests.size - 1]
    progress_counts_retests(plan, marks, but_last(answers), earlier_retests)
    answer_makes_progress(plan, answers, retests)
  }
}
