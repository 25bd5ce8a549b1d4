part of job

// Giving, accepting and erasing a lamp's answers.

pub fn Job.has_answers(self) -> Bool { @lamps().any(lamp => lamp.has_answers()) }

pub fn Lamp.has_answers(self) -> Bool { not @marks.is_empty() or not @retests.is_empty() }

// The lamp may have been repaired, and then its old retests would overrule its new answers. A round
// that was started again has no answer to compare with, so there the sign is an exact fit.
pub fn Lamp.mark(edit self, plan: Plan, round: Int, is_lit: Bool) {
  claim is_answered(old self, self, plan, round, is_lit)

  replaced = @marks.get(round)
  @marks[round] = is_lit
  are_retests_stale = match replaced {
    some(was_lit) => was_lit != is_lit
    none => any channel in 1..=plan.channel_count { fits(plan, @marks, channel) }
  }

  if are_retests_stale { @retests.clear() }
  if replaced != is_lit { @accepted_channel = none }
}

pub fn Lamp.without_mark(take self, round: Int) -> Lamp {
  claim is_marked(old self, result, round, none)

  if @marks.swap_remove(round) is not none { @accepted_channel = none }
  self
}

// Whether a lamp has this mark for the round, has lost any acceptance just if that's a change, and
// has all else as it was.
pub spec fn is_marked(before: Lamp, after: Lamp, round: Int, mark: Bool?) -> Bool {
  accepted_channel = if before.marks.get(round) == mark { before.accepted_channel } else { none }
  identical(after, Lamp { ..before, marks: after.marks, accepted_channel })
    and after.marks.get(round) == mark
    and every other: Int {
      other == round or after.marks.get(other) == before.marks.get(other)
    }
}

// Whether a lamp has this answer for the round, has lost its retests just if the answer makes them
// out of date, and has all else as it was.
pub spec fn is_answered(before: Lamp, after: Lamp, plan: Plan, round: Int, is_lit: Bool) -> Bool {
  is_reversed = before.marks.get(round) == not is_lit
  completes_a_pattern = before.marks.get(round) is none
    and any channel in 1..=plan.channel_count { fits(plan, after.marks, channel) }
  is_marked(Lamp { ..before, retests: after.retests }, after, round, some(is_lit))
    and if is_reversed or completes_a_pattern {
      after.retests.is_empty()
    } else {
      identical(after.retests, before.retests)
    }
}

pub fn Lamp.add_retest(edit self, seen: Answer) {
  claim is_retested(old self, self, seen.on, seen.is_lit)

  @retests.push(seen)
}

pub fn Lamp.without_last_retest(take self) -> Lamp {
  _ = @retests.pop()
  self
}

// Whether a lamp has this answer after its earlier retests, and all else as it was.
pub spec fn is_retested(before: Lamp, after: Lamp, on: Setting, is_lit: Bool) -> Bool {
  identical(after, Lamp { ..before, retests: after.retests })
    and identical(after.retests, before.retests + [Answer { on, is_lit }])
}

pub fn Job.accept(edit self, plan: Plan, lamp_id: Int, channel: Int) {
  // That lamp gets that channel, if it can be accepted on it. No answer or other lamp changes.
  claim @has_same_house_as(old self)
  claim every r, room in old @rooms {
    every l, before in room.lamps {
      after = @rooms[r].lamps[l]
      if before.id == lamp_id
          and acceptable_channel(plan, before.marks, before.retests) == channel {
        identical(after, Lamp { ..before, accepted_channel: channel })
      } else {
        identical(after, before)
      }
    }
  }

  @change_lamp(lamp_id, lamp => {
    if acceptable_channel(plan, lamp.marks, lamp.retests) == channel {
      lamp.accepted_channel = channel
    }
  })
}

// Leaves the lamp to be judged by its rounds alone.
pub fn Lamp.reopen(edit self) {
  claim identical(self, Lamp { id: old @id, name: old @name, marks: old @marks })

  @retests.clear()
  @accepted_channel = none
}

pub fn Lamp.forget_answers(edit self) { self = Lamp { id: @id, name: @name } }

pub fn Job.forget_answers(edit self) {
  claim every room in @rooms {
    every lamp in room.lamps { not lamp.has_answers() and lamp.accepted_channel is none }
  }

  claim @channel_count == old @channel_count

  @map_lamps(lamp => Lamp { id: lamp.id, name: lamp.name })
  @place = none
}
