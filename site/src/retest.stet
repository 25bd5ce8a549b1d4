// Chooses what to ask next about a lamp that fits no pattern. This only proposes questions. It's
// `judge` that decides, so a poor choice here costs time, and can't misplace a lamp.
import ./evidence { is_shown_to_feed, strikes, suspects, times_dark, times_lit }
import ./plan { Plan, Setting, channels_up_to }
import ./verdict { Marks, all_answers, judge, was_lit_alone }
import ./wiring { Answer }

pub type Aim = all_off | all_on | try_alone | narrow_down | rule_out

pub data Retest { on: Setting, aim: Aim }

pub fn next_retest(plan: Plan, marks: Marks, retests: [Answer]) -> Retest? {
  // There's a question for every lamp that needs one, and for no other.
  claim (result is not none) == (judge(plan, marks, retests) == :needs_retest)
  claim never panics
  claim if result is some(retest) {
    every channel in retest.on { 1 <= channel <= plan.channel_count }
  }

  if judge(plan, marks, retests) != :needs_retest { return none }
  answers = all_answers(plan, marks, retests)
  if times_dark(answers) < 2 { return Retest { on: Set(), aim: :all_off } }
  if times_lit(answers) < 2 {
    return Retest { on: Set.of(channels_up_to(plan.channel_count)), aim: :all_on }
  }

  found = suspects(answers, plan.channel_count)
  confirmed = found.filter(channel => was_lit_alone(retests, channel))
  untried = found.filter(channel => not confirmed.has(channel))
  if best_lead(answers, plan.rounds.size, confirmed, untried) is some(lead) {
    return trying(lead[..max(lead.size / 2, 1)], :narrow_down)
  }

  if not untried.is_empty() { return trying(untried, :rule_out) }
  prove every channel in found { was_lit_alone(retests, channel) }
  seen_once = confirmed.first_where(channel => not is_shown_to_feed(answers, channel, found))
    else panic("a lamp with nothing left in doubt needs no retest")
  trying([seen_once], :try_alone)
}

fn trying(channels: [Int], aim: Aim) -> Retest {
  claim every channel: Int { result.on.has(channel) == channels.has(channel) }

  Retest { on: Set.of(channels), aim: if channels.size == 1 { :try_alone } else { aim } }
}

// A lead is a group of channels that were on when the lamp was lit and no confirmed feed was on.
// One of them should be a feed, so halving the smallest group finds it soonest.
fn best_lead(answers: [Answer], round_count: Int, confirmed: [Int], untried: [Int]) -> List<Int>? {
  claim if result is some(lead) {
    not lead.is_empty() and every channel in lead { untried.has(channel) }
  }

  var leads = List<List<Int>>()
  for index, answer in answers {
    invariant every lead in leads {
      every channel in lead { untried.has(channel) }
    }

    if not answer.is_lit or confirmed.any(channel => answer.on.has(channel)) { continue }
    on = untried.filter(channel => answer.on.has(channel))
    spotless = on.filter(channel => strikes(answers, channel) == 0)

    // A round in which every suspect has a strike was probably a slip, and it's quicker to rule
    // those out together. If that retest is lit too, it becomes a lead.
    leads.push(if spotless.is_empty() and index >= round_count { on } else { spotless })
  }

  leads.filter(lead => not lead.is_empty()).min_by(lead => lead.size)
}

// The likeliest reason that a lamp's rounds fit no pattern.
pub type Hunch =
  | one_slip(channel: Int, round: Int)
  | lit_once
  | dark_once
  | lit_too_often
  | several_slips

pub fn hunch(plan: Plan, marks: Marks) -> Hunch {
  for channel in 1..=plan.channel_count {
    if slipped_rounds(plan, marks, channel) is [round] { return :one_slip(channel, round) }
  }

  lit_rounds = times_lit(all_answers(plan, marks, []))
  pattern_size = plan.rounds.count(setting => setting.has(1))
  if lit_rounds == 1 { return :lit_once }
  if lit_rounds == plan.rounds.size - 1 { return :dark_once }
  if lit_rounds > pattern_size { :lit_too_often } else { :several_slips }
}

// The rounds whose answers aren't what a lamp on this channel would give.
pub fn slipped_rounds(plan: Plan, marks: Marks, channel: Int) -> List<Int> {
  plan.round_indexes().filter(round => marks.get(round) == not plan.rounds[round].has(channel))
}
