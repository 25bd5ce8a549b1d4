// What the page says of a lamp, given its answers.
import ./evidence {
  has_no_suspect, is_shown_to_feed, known_feeds, points_at, strikes, suspects, times_contradicted,
  times_dark, times_lit,
}
import ./plan {
  ChannelCount, Plan, are_channels_in_order, is_varied, stands_apart, times_on_without,
}
import ./wiring { Answer, Wiring }

part proofs/verdict

// Whether a lamp was lit, for each round that has been answered. Rounds are counted from 0.
pub type Marks = Map<Int, Bool>

pub type Verdict =
  | unfinished
  | needs_retest
  | on_channel(Int)
  | crossed(List<Int>)
  | always_dark
  | always_lit
  // It's sometimes lit, but every channel has been ruled out, or too many answers contradict them.
  | erratic

// The rule, for a lamp that has finished its rounds. The first step that applies gives the verdict.
fn decide(
  plan: Plan,
  marks: Marks,
  retests: [Answer],
  answers: [Answer],
  accepted: Int?,
) -> Verdict {
  // A lamp that was dark in every round needs no retest.
  if is_always(plan, marks, false) { return :always_dark }

  // Two retests that agree show a fault, if they had every channel on or every channel off. If the
  // rounds call for one of those tests, the other doesn't count, since it may be from before they
  // were answered again. If they call for neither and both show a fault, always dark comes first.
  needs_all_off = may_be_always_live(plan, answers)
  needs_all_on = may_have_died(plan, answers)
  if not needs_all_off and times_dark_with_all_on(plan, retests) >= 2 { return :always_dark }
  if not needs_all_on and times_lit_with_all_off(retests) >= 2 { return :always_lit }
  if needs_all_on and times_lit_with_all_on(plan, retests) >= 2 { return :erratic }
  if needs_all_off or needs_all_on { return :needs_retest }

  // Any other lamp waits until it has been lit twice, and no channel is in doubt.
  if times_lit(answers) < 2 { return :needs_retest }
  feeds = known_feeds(answers, plan.channel_count) else return :needs_retest

  // Unless it was accepted, it has to fit each feed's pattern, or have been lit by that feed alone.
  is_accepted = accepted is not none and accepted == acceptable_channel(plan, marks, retests)
  if not is_accepted
      and feeds.any(
        channel => not fits(plan, marks, channel) and not was_lit_alone(retests, channel)
      ) {
    return :needs_retest
  }

  // Those feeds stand, unless three answers contradict them.
  if times_contradicted(answers, feeds) >= 3 { return :erratic }
  match feeds {
    [] => :erratic
    [channel] => :on_channel(channel)
    else => :crossed(feeds)
  }
}

// This applies `decide`, and claims what follows from it. `accepted` is a channel that the
// installer has accepted in place of a retest.
pub fn judge(plan: Plan, marks: Marks, retests: [Answer], accepted: Int? = none) -> Verdict {
  // With one wrong answer, in a round or a retest, a lamp is never put on the wrong channel.
  claim every wiring: Wiring {
    if wiring.explains(all_answers(plan, marks, retests), plan.channel_count) {
      (if result is :on_channel(channel) { wiring.is_fed_by_just([channel]) })
        and (if result is :crossed(channels) { wiring.is_fed_by_just(channels) })
    }
  }

  // Nor does it change the kind of fault. A dead, an always live and a crossed lamp each get their
  // own.
  claim every wiring: Wiring {
    if wiring.explains(all_answers(plan, marks, retests), plan.channel_count) {
      is_its_own_fault(result, wiring)
    }
  }

  // A lamp has no channel and no fault until every round is answered, and then it isn't unfinished.
  claim (result == :unfinished) == any round in 0..plan.rounds.size { marks.get(round) is none }

  // Whatever the answers, a verdict names real channels, and a crossed lamp has at least two.
  claim if result is :on_channel(channel) { 1 <= channel <= plan.channel_count }
  claim if result is :crossed(channels) {
    channels.size >= 2 and are_channels_in_order(channels, plan.channel_count)
  }

  // Nor does it ever name channels against three or more of the lamp's answers.
  claim if result is :on_channel(channel) {
    Wiring { feeds: [channel] }.contrary_answers(all_answers(plan, marks, retests)) <= 2
  }

  claim if result is :crossed(channels) {
    Wiring { feeds: channels }.contrary_answers(all_answers(plan, marks, retests)) <= 2
  }

  // With two or fewer against them, the channels that were found stand.
  claim if result == :erratic {
    known_feeds(all_answers(plan, marks, retests), plan.channel_count) is some(found)
      and (found.is_empty()
        or Wiring { feeds: found }.contrary_answers(all_answers(plan, marks, retests)) >= 3)
  }

  // What must never happen: she's sent after a sensor by a lamp that has had no retest.
  claim if result == :erratic { not retests.is_empty() }

  // A lamp that was dark in every round is a fault, with no retest.
  claim if every round in 0..plan.rounds.size { marks.get(round) == false } {
    result == :always_dark
  }

  // Any other whose rounds leave no channel to suspect waits until two retests with every channel
  // on agree, whatever other retests it has had.
  spec lit_with_all_on = retests.count(answer => answer.is_lit and plan.is_all_on(answer.on))
  spec dark_with_all_on = retests.count(answer => not answer.is_lit and plan.is_all_on(answer.on))
  claim if result != :unfinished
      and (any round in 0..plan.rounds.size { marks.get(round) == true })
      and suspects(all_answers(plan, marks, retests)[..plan.rounds.size], plan.channel_count)
        .is_empty() {
    if dark_with_all_on >= 2 {
      result == :always_dark
    } else {
      result == if lit_with_all_on >= 2 { :erratic } else { :needs_retest }
    }
  }

  // One that was lit in every round is never put on one channel, whatever its retests say. It waits
  // until two retests with every channel off agree, and is always lit if they showed it lit.
  spec lit_with_none_on = retests.count(answer => answer.is_lit and answer.on.size == 0)
  spec dark_with_none_on = retests.count(answer => not answer.is_lit and answer.on.size == 0)
  claim if every round in 0..plan.rounds.size { marks.get(round) == true } {
    result is not :on_channel(_)
      and if dark_with_none_on < 2 {
        result == if lit_with_none_on < 2 { :needs_retest } else { :always_lit }
      }
  }

  // No lamp is always lit until two of those retests have shown it lit.
  claim if result == :always_lit { lit_with_none_on >= 2 }

  // A lamp that follows a channel's pattern is put on that channel, with no retest.
  claim every channel in 1..=plan.channel_count {
    if fits(plan, marks, channel) and retests.is_empty() { result == :on_channel(channel) }
  }

  // Any other lamp is put on a channel only if a retest has shown it lit by that channel alone, or
  // if it has had no retest and was accepted on that channel.
  claim if result is :on_channel(channel) {
    fits(plan, marks, channel)
      or was_lit_alone(retests, channel)
      or (accepted == channel and retests.is_empty())
  }

  // It asks for a retest only while something is in doubt.
  claim if result == :needs_retest {
    is_in_doubt(plan, all_answers(plan, marks, retests), retests)
      or (may_be_always_live(plan, all_answers(plan, marks, retests))
        and times_lit_with_all_off(retests) < 2)
      or (may_have_died(plan, all_answers(plan, marks, retests))
        and dark_with_all_on < 2
        and lit_with_all_on < 2)
  }

  if not is_finished(plan, marks) { return :unfinished }
  answers = all_answers(plan, marks, retests)
  proof steps_are_sound(plan, marks, retests, answers)
  proof always_live_by_marks(plan, marks, retests, answers)
  proof no_suspect_comes_back(plan, marks, retests, answers)
  decide(plan, marks, retests, answers, accepted)
}

// One wrong answer never gets a sound lamp reported as a fault. This follows from `judge`'s claims.
pub proof fn sound_lamp_is_no_fault(
  plan: Plan,
  marks: Marks,
  retests: [Answer],
  accepted: Int?,
  channel: Int,
) {
  require 1 <= channel <= plan.channel_count
  require all_answers(plan, marks, retests) returns _
  require all_answers(plan, marks, retests).count(answer => is_slip(answer, channel)) <= 1

  spec verdict = judge(plan, marks, retests, accepted: accepted)
  claim verdict is :unfinished | :needs_retest or verdict == :on_channel(channel)

  answers = all_answers(plan, marks, retests)
  slips_are_contrary(answers, channel)
  prove Wiring { feeds: [channel] }.explains(answers, plan.channel_count)
  prove if verdict is :crossed(channels) { channels[0] < channels[1] }
}

// The channel that a lamp may be put on with no retest, if the installer takes one round for a
// slip. Being one answer from its pattern isn't enough. A lamp that's lit in one round too many may
// be crossed, with its slip in another round, so every other channel has to be ruled out as well.
pub fn acceptable_channel(plan: Plan, marks: Marks, retests: [Answer]) -> Int? {
  // The lamp has had no retest, and follows the channel in every round but one.
  claim if result is some(channel) {
    retests.is_empty()
      and is_finished(plan, marks)
      and 1 <= channel <= plan.channel_count
      and Wiring { feeds: [channel] }.contrary_answers(all_answers(plan, marks, retests)) == 1
  }

  // What must never happen: with one wrong answer, she's offered a channel that isn't the lamp's
  // only feed.
  claim if result is some(channel) {
    every wiring: Wiring {
      if wiring.explains(all_answers(plan, marks, retests), plan.channel_count) {
        wiring.is_fed_by_just([channel])
      }
    }
  }

  if not retests.is_empty() or not is_finished(plan, marks) { return none }
  answers = all_answers(plan, marks, retests)
  feeds = try known_feeds(answers, plan.channel_count)
  if feeds is [only] and times_contradicted(answers, feeds) == 1 { only } else { none }
}

// Accepting the channel that's offered puts a waiting lamp on it, and no other acceptance counts.
pub proof fn acceptance_replaces_a_retest(
  plan: Plan,
  marks: Marks,
  retests: [Answer],
  channel: Int,
) {
  require acceptable_channel(plan, marks, retests) returns _

  spec unaccepted = judge(plan, marks, retests)
  spec verdict = judge(plan, marks, retests, accepted: channel)
  claim if acceptable_channel(plan, marks, retests) == channel {
    unaccepted == :needs_retest and verdict == :on_channel(channel)
  } else {
    verdict == unaccepted
  }

  if acceptable_channel(plan, marks, retests) == channel {
    answers = all_answers(plan, marks, retests)
    sound = Wiring { feeds: [channel] }
    prove sound.explains(answers, plan.channel_count)
    slip_is_no_other_fault(plan, marks, retests, answers, sound)
    slips_are_contrary(answers, channel)
    sound_lamp_is_no_fault(plan, marks, retests, channel, channel)
    sound_lamp_is_no_fault(plan, marks, retests, none, channel)
    slip_spoils_the_fit(plan, marks, answers, channel)
    no_channel_is_always_on(plan, marks, answers, [channel])
    no_suspect_comes_back(plan, marks, retests, answers)
    prove not is_always(plan, marks, true) and not may_have_died(plan, answers)
    prove is_shown_to_feed(answers, channel, suspects(answers, plan.channel_count))
    prove times_lit(answers) >= 2
  }
}

pub spec fn is_its_own_fault(verdict: Verdict, wiring: Wiring) -> Bool {
  if verdict is :unfinished | :needs_retest { return true }
  if wiring.is_always_live { return verdict == :always_lit }
  if wiring.feeds.is_empty() { return verdict == :always_dark }
  verdict is :on_channel(_) | :crossed(_)
}

pub spec fn is_in_doubt(plan: Plan, answers: [Answer], retests: [Answer]) -> Bool {
  found = suspects(answers, plan.channel_count)
  times_dark_with_all_on(plan, retests) < 2
    and times_lit_with_all_off(retests) < 2
    and (times_lit(answers) < 2 or times_dark(answers) < 2 or any channel in found {
      not was_lit_alone(retests, channel) or not is_shown_to_feed(answers, channel, found)
    })
}

pub fn is_finished(plan: Plan, marks: Marks) -> Bool {
  claim result == not any round in 0..plan.rounds.size { marks.get(round) is none }

  every round in 0..plan.rounds.size { marks.has(round) }
}

fn is_always(plan: Plan, marks: Marks, is_lit: Bool) -> Bool {
  every round in 0..plan.rounds.size { marks.get(round) == is_lit }
}

// If it was lit in every round, only switching every channel off tells an always live lamp from one
// whose feeds cover every round. Here and below, `answers` are as `all_answers` gives them.
pub fn may_be_always_live(plan: Plan, answers: [Answer]) -> Bool {
  answers[..plan.rounds.size].all(answer => answer.is_lit)
    and times_dark_with_all_off(answers[plan.rounds.size..]) < 2
}

// If its rounds leave no channel to suspect, only switching every channel on tells a lamp that has
// died from one that lights when it likes.
pub fn may_have_died(plan: Plan, answers: [Answer]) -> Bool {
  has_no_suspect(answers[..plan.rounds.size], plan.channel_count)
}

// Whether the lamp was lit in just the rounds that this channel was on in.
pub fn fits(plan: Plan, marks: Marks, channel: Int) -> Bool {
  claim result == not any round, setting in plan.rounds { marks.get(round) != setting.has(channel) }

  every round in 0..plan.rounds.size { marks.get(round) == plan.rounds[round].has(channel) }
}

pub fn was_lit_alone(retests: [Answer], channel: Int) -> Bool {
  claim result == any answer in retests { answer.is_lit and answer.on.keys() == [channel] }

  retests.any(answer => answer.is_lit and answer.on.size == 1 and answer.on.has(channel))
}

pub fn times_dark_with_all_on(plan: Plan, retests: [Answer]) -> Int {
  retests.count(answer => not answer.is_lit and plan.is_all_on(answer.on))
}

pub fn times_lit_with_all_on(plan: Plan, retests: [Answer]) -> Int {
  retests.count(answer => answer.is_lit and plan.is_all_on(answer.on))
}

pub fn times_lit_with_all_off(retests: [Answer]) -> Int {
  retests.count(answer => answer.is_lit and answer.on.is_empty())
}

pub fn times_dark_with_all_off(retests: [Answer]) -> Int {
  retests.count(answer => not answer.is_lit and answer.on.is_empty())
}

// The answers of a lamp that has finished its rounds, and then those of its retests.
pub fn all_answers(plan: Plan, marks: Marks, retests: [Answer]) -> List<Answer> {
  claim result.size == plan.rounds.size + retests.size
  claim identical(result[plan.rounds.size..], retests)
  claim every round in 0..plan.rounds.size {
    identical(result[round].on, plan.rounds[round])
      and result[round].is_lit == (marks.get(round) == true)
  }

  List.filled_by(plan.rounds.size, round => Answer {
    on: plan.rounds[round],
    is_lit: marks.get(round) == true,
  }) + retests
}
