// Chooses what to ask next about a lamp that fits no pattern. This only proposes questions. It's
// `judge` that decides, so a poor choice here costs time, and can't misplace a lamp.
import ./evidence {
  is_shown_to_feed, is_suspect, points_at, strikes, suspects, times_dark, times_lit,
}
import ./plan { ChannelCount, Plan, Setting, max_channels }
import ./verdict {
  Marks, all_answers, judge, may_be_always_live, may_have_died, times_dark_with_all_off,
  times_dark_with_all_on, times_lit_with_all_off, times_lit_with_all_on, was_lit_alone,
}
import ./wiring { Answer }

part proofs/retest

pub type Aim = all_off | all_on | try_alone | narrow_down | rule_out

pub data Retest { on: Setting, aim: Aim }

pub fn next_retest(plan: Plan, marks: Marks, retests: [Answer]) -> Retest? {
  // There's a question for every lamp that needs one, and for no other.
  claim (result is not none) == (judge(plan, marks, retests) == :needs_retest)
  claim never panics
  claim if result is some(retest) {
    every channel in retest.on { 1 <= channel <= plan.channel_count }
  }

  // A lamp that was lit in every round is tried with every channel off, until that leaves it dark
  // twice.
  claim if result is some(retest) and may_be_always_live(plan, all_answers(plan, marks, retests)) {
    retest.on.is_empty()
  }

  // One whose rounds leave no channel to suspect is only ever tried with every channel on.
  claim if result is some(retest) and may_have_died(plan, all_answers(plan, marks, retests)) {
    plan.is_all_on(retest.on)
  }

  // Either answer to it will tell us something, which is why the retests end.
  claim if result is some(retest) {
    is_worth_asking(plan, all_answers(plan, marks, retests), retests, retest.on)
  }

  if judge(plan, marks, retests) != :needs_retest { return none }
  answers = all_answers(plan, marks, retests)
  proof verdict.always_live_by_marks(plan, marks, retests, answers)
  proof verdict.no_suspect_comes_back(plan, marks, retests, answers)
  if times_dark(answers) < 2 or may_be_always_live(plan, answers) {
    return Retest { on: Set(), aim: :all_off }
  }

  if times_lit(answers) < 2 or may_have_died(plan, answers) {
    return Retest { on: plan.all_on(), aim: :all_on }
  }

  prove verdict.is_in_doubt(plan, answers, retests)
  found = suspects(answers, plan.channel_count)
  prove found.all_distinct(channel => channel)
  confirmed = found.filter(channel => was_lit_alone(retests, channel))
  untried = found.filter(channel => not confirmed.has(channel))
  proof untried_are_listed(plan, answers, retests, found, untried)
  proof last_group_is_a_lead(plan, answers, retests, confirmed, untried)
  if best_lead(answers, plan.rounds.size, confirmed, untried) is some(lead) {
    proof group_is_worth_asking(plan, answers, retests, lead[..max(lead.size / 2, 1)])
    return trying(lead[..max(lead.size / 2, 1)], :narrow_down)
  }

  if not untried.is_empty() {
    proof group_is_worth_asking(plan, answers, retests, untried)
    return trying(untried, :rule_out)
  }

  prove every channel in found { confirmed.has(channel) and was_lit_alone(retests, channel) }
  prove any channel in found { not is_shown_to_feed(answers, channel, found) }
  seen_once = confirmed.first_where(channel => not is_shown_to_feed(answers, channel, found))
    else panic("a lamp with nothing left in doubt needs no retest")
  proof second_look_is_worth_asking(plan, answers, retests, found, seen_once)
  trying([seen_once], :try_alone)
}

// Whether each retest had the setting that `next_retest` asked for. It may have got any answer.
pub spec fn are_as_asked(plan: Plan, marks: Marks, retests: [Answer]) -> Bool {
  every i in 0..retests.size {
    next_retest(plan, marks, retests[..i]) returns _
      and next_retest(plan, marks, retests[..i]) is some(asked)
      and identical(asked.on, retests[i].on)
  }
}

// The retests of a lamp come to an end, whatever is answered. This limit is far above any that's
// been seen, and the tests have the real figures.
pub proof fn retests_end(plan: Plan, marks: Marks, retests: [Answer]) {
  require are_as_asked(plan, marks, retests)
  require all_answers(plan, marks, retests) returns _
  claim retests.size < progress_limit(plan)

  progress_counts_retests(plan, marks, all_answers(plan, marks, retests), retests)
}

fn trying(channels: [Int], aim: Aim) -> Retest {
  claim holds_just(result.on, channels)

  Retest { on: Set.of(channels), aim: if channels.size == 1 { :try_alone } else { aim } }
}

// A lead is a group of channels that were on when the lamp was lit and no confirmed feed was on.
// One of them should be a feed, so halving the smallest group finds it soonest.
fn best_lead(answers: [Answer], round_count: Int, confirmed: [Int], untried: [Int]) -> List<Int>? {
  claim if result is some(lead) {
    not lead.is_empty() and every channel in lead { untried.has(channel) }
  }

  claim if result is some(lead) { lead.size <= untried.size }
  claim if answers.size > round_count
      and answers.last() is some(last)
      and is_lead(last, confirmed, untried) {
    result is some(lead) and lead.size <= untried.count(channel => last.on.has(channel))
  }

  var leads = List<List<Int>>()
  for index, answer in answers {
    invariant every lead in leads {
      every channel in lead { untried.has(channel) }
    }

    invariant every lead in leads { lead.size <= untried.size }
    invariant if index > round_count
        and index > 0
        and is_lead(answers[index - 1], confirmed, untried) {
      leads.size > 0
        and 1
          <= leads[leads.size - 1].size
          <= untried.count(channel => answers[index - 1].on.has(channel))
    }

    if not answer.is_lit or confirmed.any(channel => answer.on.has(channel)) { continue }
    on = untried.filter(channel => answer.on.has(channel))
    spotless = on.filter(channel => strikes(answers, channel) == 0)

    // A round in which every suspect has a strike was probably a slip, and it's quicker to rule
    // those out together. If that retest is lit too, it becomes a lead.
    leads.push(if spotless.is_empty() and index >= round_count { on } else { spotless })
  }

  leads.filter(lead => not lead.is_empty()).min_by(lead => lead.size)
}

// The likeliest reason that a lamp's rounds fit no pattern.
pub type Hunch =
  | one_slip(channel: Int, round: Int)
  | lit_once
  | dark_once
  | never_dark
  | lit_too_often
  | several_slips

pub fn hunch(plan: Plan, marks: Marks) -> Hunch {
  for channel in 1..=plan.channel_count {
    if slipped_rounds(plan, marks, channel) is [round] { return :one_slip(channel, round) }
  }

  lit_rounds = times_lit(all_answers(plan, marks, []))
  pattern_size = plan.rounds.count(setting => setting.has(1))
  if lit_rounds == 1 { return :lit_once }
  if lit_rounds == plan.rounds.size - 1 { return :dark_once }
  if lit_rounds == plan.rounds.size { return :never_dark }
  if lit_rounds > pattern_size { :lit_too_often } else { :several_slips }
}

// The rounds whose answers aren't what a lamp on this channel would give.
pub fn slipped_rounds(plan: Plan, marks: Marks, channel: Int) -> List<Int> {
  plan.round_indexes().filter(round => marks.get(round) == not plan.rounds[round].has(channel))
}
