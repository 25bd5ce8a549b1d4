// The question that's put to the installer, and where her answer to it is filed.
import ./channel_lists { in_runs }
import ./findings { Finding }
import ./job { Job, Lamp, Place, is_answered, is_retested }
import ./plan { Plan, Setting }
import ./retest { Aim, next_retest }
import ./verdict { judge }
import ./walk { Stop }
import ./wiring { Answer }

pub type TrialKind = round(Int) | retest(lamp_id: Int, number: Int, aim: Aim)

// One setting of the dimmers. Two rounds are told apart even if they have the same channels on, so
// that a double tap can't answer both. For retests, it's their trips that are told apart.
pub data Trial { on: Setting, kind: TrialKind }

pub data Question { trial: Trial, stop: Stop }

pub fn round_question(stops: [Stop], plan: Plan, place: Place) -> Question? {
  claim (result is not none) == any stop in stops { stop.lamp.id == place.lamp_id }

  // It shows that lamp, with the setting that `judge` reads this round's answers against.
  claim if result is some(asked) {
    asked.stop.lamp.id == place.lamp_id
      and (any stop in stops { identical(stop, asked.stop) })
      and asked.trial.kind == :round(place.round)
      and identical(asked.trial.on, plan.rounds[place.round])
  }

  stop = try stops.first_where(stop => stop.lamp.id == place.lamp_id)
  Question { trial: Trial { on: plan.rounds[place.round], kind: :round(place.round) }, stop }
}

// This asks about the lamp whose id is `chosen` if that's waiting, or else about the first of
// those with the fewest retests.
pub fn retest_question(waiting: [Finding], plan: Plan, chosen: Int?) -> Question? {
  claim if every finding in waiting {
    judge(plan, finding.stop.lamp.marks, finding.stop.lamp.retests) == :needs_retest
  } {
    (result is none) == waiting.is_empty()
  }

  claim if result is some(asked) {
    (any finding in waiting { identical(finding.stop, asked.stop) })
      and asked.trial.kind is :retest(_, _, _)
      and next_retest(plan, asked.stop.lamp.marks, asked.stop.lamp.retests) is some(next)
      and identical(asked.trial.on, next.on)
  }

  claim if result is some(asked) {
    if any finding in waiting { finding.stop.lamp.id == chosen } {
      asked.stop.lamp.id == chosen
    } else {
      any index, finding in waiting {
        identical(finding.stop, asked.stop) and has_fewest_retests(waiting, index)
      }
    }
  }

  first = try waiting.min_by(finding => finding.stop.lamp.retests.size)
  stop = (waiting.first_where(it => it.stop.lamp.id == chosen) else first).stop
  next = try next_retest(plan, stop.lamp.marks, stop.lamp.retests)
  kind = TrialKind.retest(stop.lamp.id, stop.lamp.retests.size, next.aim)
  Question { trial: Trial { on: next.on, kind }, stop }
}

// A tie goes to the earlier lamp.
pub spec fn has_fewest_retests(waiting: [Finding], index: Int) -> Bool {
  count = waiting[index].stop.lamp.retests.size
  every other, finding in waiting {
    if other < index {
      count < finding.stop.lamp.retests.size
    } else {
      count <= finding.stop.lamp.retests.size
    }
  }
}

// What to do at the dimmers, in words.
pub fn order(on: Setting, plan: Plan) -> Text {
  claim result == "Switch on {in_runs(on.keys())}, and all the others off."
    or (result == "Switch every channel off." and every channel: Int { not on.has(channel) })
    or (result == "Switch every channel on."
      and every channel in 1..=plan.channel_count { on.has(channel) })

  if on.is_empty() { return "Switch every channel off." }
  if plan.is_all_on(on) { return "Switch every channel on." }
  "Switch on {in_runs(on.keys())}, and all the others off."
}

pub fn file_answer(edit job: Job, plan: Plan, asked: Question, is_lit: Bool) {
  // The lamp that was shown gets the answer, and nothing else changes but the place in the walk.
  claim job.has_same_house_as(old job)
  claim every r, room in old job.rooms {
    every l, before in room.lamps {
      if before.id == asked.stop.lamp.id {
        gained_answer(before, job.rooms[r].lamps[l], plan, asked.trial, is_lit)
      } else {
        identical(job.rooms[r].lamps[l], before)
      }
    }
  }

  lamp_id = asked.stop.lamp.id
  match asked.trial.kind {
    :round(round) => walk.answer(edit job, plan, Place { round, lamp_id }, is_lit)
    :retest(_, _, _) => {
      seen = Answer { on: asked.trial.on, is_lit }
      job.change_lamp(lamp_id, lamp => lamp.add_retest(seen))
    }
  }
}

// Whether a lamp has this answer under the setting that was shown, and its others as they were,
// but for retests that it makes out of date.
pub spec fn gained_answer(
  before: Lamp,
  after: Lamp,
  plan: Plan,
  trial: Trial,
  is_lit: Bool,
) -> Bool {
  match trial.kind {
    :round(round) => is_answered(before, after, plan, round, is_lit)
    :retest(_, _, _) => is_retested(before, after, trial.on, is_lit)
  }
}
