// One house: its channels, its rooms in walking order, and what's been seen of each lamp.
import json { Json }
import unicode
import extra/sortable/moves { Move }
import ./names { are_own_names, lamp_names, mended_names, unused_name }
import ./plan { ChannelCount, Plan, Setting, rounds_needed }
import ./verdict { Marks, acceptable_channel, fits }
import ./wiring { Answer }

// These go from the lowest to the highest.
pub table Floor | label: Str {
  outside       | "Outside"
  basement      | "Basement"
  ground        | "Ground floor"
  first         | "First floor"
  second        | "Second floor"
  third         | "Third floor"
  attic         | "Attic"
}

pub data Lamp {
  key id: Int,
  name: Text,
  marks: Marks = Map(),
  retests: List<Answer> = [],
  accepted_channel: Int? = none,
}

pub data Room { key id: Int, name: Text, floor: Floor, lamps: List<Lamp> = [] }

// One question of the walk, which is whether this lamp is lit in this round.
pub data Place { round: Int, lamp_id: Int }

// `place` is where the installer has got to. It's kept here so that Undo and a reload restore it.
pub data Job {
  name: Text = "",
  channel_count: ChannelCount,
  rooms: List<Room>,
  place: Place? = none,
}

Floor is Json
Lamp is Json
Room is Json
Place is Json
Job is Json

pub fn Job.new() -> Job { Job { channel_count: 40, rooms: [] } }

// Reads a job's file, which may have been damaged or written by hand.
pub fn Job.read(text: Str) -> Job? {
  claim if result is some(job) { keeps_the_rules(job) }
  claim if json.try_decode<Job>(text) is some(job) and keeps_the_rules(job) {
    result is some(opened) and identical(opened, job)
  }

  job = try json.try_decode<Job>(text)
  if job.is_in_order() { job } else { none }
}

// No two rooms or lamps can be mistaken for each other, every answer is about a round and channels
// that the job has, and a lamp is accepted only on a channel that the page would offer.
pub spec fn keeps_the_rules(job: Job) -> Bool {
  job.ids().all_distinct(id => id)
    and (every lamp in job.lamps() {
      if lamp.accepted_channel is some(channel) {
        acceptable_channel(Plan(job.channel_count), lamp.marks, lamp.retests) == channel
      }
    })
    and job.rooms.all_distinct(room => unicode.name_key(room.name))
    and every room in job.rooms {
      not room.name.is_blank()
        and room.lamps.all_distinct(lamp => unicode.name_key(lamp.name))
        and every lamp in room.lamps {
          not lamp.name.is_blank()
            and (every round, _ in lamp.marks { 0 <= round < rounds_needed(job.channel_count) })
            and every seen in lamp.retests {
              every channel in seen.on { 1 <= channel <= job.channel_count }
            }
        }
    }
}

fn Job.is_in_order(self) -> Bool {
  claim result == keeps_the_rules(self)

  ids = @ids()
  Set.of(ids).size == ids.size
    and are_own_names(@rooms.map(room => room.name))
    and @rooms.all(room => room.is_in_order(@channel_count))
    and @has_fair_acceptances()
}

fn Job.has_fair_acceptances(self) -> Bool {
  accepted = @lamps().filter(lamp => lamp.accepted_channel is not none)
  if accepted.is_empty() { return true }
  plan = Plan(@channel_count)
  accepted.all(lamp => lamp.is_fairly_accepted(plan))
}

fn Lamp.is_fairly_accepted(self, plan: Plan) -> Bool {
  @accepted_channel is some(channel) and acceptable_channel(plan, @marks, @retests) == channel
}

fn Room.is_in_order(self, count: ChannelCount) -> Bool {
  are_own_names(@lamps.map(lamp => lamp.name)) and @lamps.all(lamp => lamp.has_answers_for(count))
}

fn Lamp.has_answers_for(self, count: ChannelCount) -> Bool {
  round_count = rounds_needed(count)
  @marks.all((round, _) => 0 <= round < round_count)
    and @retests.all(seen => seen.on.all(channel => 1 <= channel <= count))
}

// Reads the job that the browser keeps. An earlier version of the page may have left one that
// breaks the rules, and to refuse that would lose the day's answers, so it's mended.
pub fn Job.recover(text: Str) -> Job? {
  job = try json.try_decode<Job>(text)
  if job.is_in_order() { return job }

  var mended = Job { name: job.name, channel_count: job.channel_count, rooms: [] }
  plan = Plan(job.channel_count)
  room_names = mended_names(job.rooms.map(room => room.name), "Room")
  for r, room in job.rooms {
    mended.add_room(room_names[r], room.floor, "")
    names = mended_names(room.lamps.map(lamp => lamp.name), "Lamp")
    var ids = mended.ids()
    edit added = mended.rooms[mended.rooms.size - 1]
    for l, lamp in room.lamps {
      id = unused_id(ids)
      ids.push(id)
      name = names[l]
      accepted_channel = if lamp.is_fairly_accepted(plan) { lamp.accepted_channel } else { none }
      added.lamps.push(
        if lamp.has_answers_for(job.channel_count) {
          Lamp { ..lamp, id, name, accepted_channel }
        } else {
          Lamp { id, name }
        }
      )
    }
  }

  mended
}

pub fn Job.file_name(self, extension: Str) -> Text {
  "{if @name.is_blank() { "Lighting channels" } else { @name }}.{extension}"
}

pub fn Job.lamps(self) -> List<Lamp> { @rooms.flat_map(room => room.lamps) }

fn Job.ids(self) -> List<Int> { @rooms.map(room => room.id) + @lamps().map(lamp => lamp.id) }

// A file can have any ids, so there may be none above the highest.
fn unused_id(taken: [Int]) -> Int {
  claim not taken.has(result)
  claim never panics

  highest = taken.max() else 0
  if highest < Int.max_value() { return highest + 1 }
  for id in 0..=taken.size {
    if not taken.has(id) { return id }
  }

  proof pigeonhole(range_list(0, taken.size + 1), id => id, taken)
  panic("one of these ids has to be free")
}

pub fn Job.has_answers(self) -> Bool { @lamps().any(lamp => lamp.has_answers()) }

// Whether the room or the lamp that has this id has an answer to lose.
pub fn Job.has_answers_in(self, id: Int) -> Bool {
  @rooms.any(
    room => room.lamps.any(lamp => (room.id == id or lamp.id == id) and lamp.has_answers())
  )
}

pub fn Lamp.has_answers(self) -> Bool { not @marks.is_empty() or not @retests.is_empty() }

// The lamp may have been repaired, and then its old retests would overrule its new answers. A round
// that was started again has no answer to compare with, so there the sign is an exact fit.
pub fn Lamp.mark(edit self, plan: Plan, round: Int, is_lit: Bool) {
  claim is_answered(old self, self, plan, round, is_lit)

  replaced = @marks.get(round)
  @marks[round] = is_lit
  are_retests_stale = match replaced {
    some(was_lit) => was_lit != is_lit
    none => any channel in 1..=plan.channel_count { fits(plan, @marks, channel) }
  }

  if are_retests_stale { @retests.clear() }
  if replaced != is_lit { @accepted_channel = none }
}

pub fn Lamp.without_mark(take self, round: Int) -> Lamp {
  claim is_marked(old self, result, round, none)

  if @marks.swap_remove(round) is not none { @accepted_channel = none }
  self
}

// Whether a lamp has this mark for the round, has lost any acceptance just if that's a change, and
// has all else as it was.
pub spec fn is_marked(before: Lamp, after: Lamp, round: Int, mark: Bool?) -> Bool {
  accepted_channel = if before.marks.get(round) == mark { before.accepted_channel } else { none }
  identical(after, Lamp { ..before, marks: after.marks, accepted_channel })
    and after.marks.get(round) == mark
    and every other: Int {
      other == round or after.marks.get(other) == before.marks.get(other)
    }
}

// Whether a lamp has this answer for the round, has lost its retests just if the answer makes them
// out of date, and has all else as it was.
pub spec fn is_answered(before: Lamp, after: Lamp, plan: Plan, round: Int, is_lit: Bool) -> Bool {
  is_reversed = before.marks.get(round) == not is_lit
  completes_a_pattern = before.marks.get(round) is none
    and any channel in 1..=plan.channel_count { fits(plan, after.marks, channel) }
  is_marked(Lamp { ..before, retests: after.retests }, after, round, some(is_lit))
    and if is_reversed or completes_a_pattern {
      after.retests.is_empty()
    } else {
      identical(after.retests, before.retests)
    }
}

pub fn Lamp.add_retest(edit self, seen: Answer) {
  claim is_retested(old self, self, seen.on, seen.is_lit)

  @retests.push(seen)
}

pub fn Lamp.without_last_retest(take self) -> Lamp {
  _ = @retests.pop()
  self
}

// Whether a lamp has this answer after its earlier retests, and all else as it was.
pub spec fn is_retested(before: Lamp, after: Lamp, on: Setting, is_lit: Bool) -> Bool {
  identical(after, Lamp { ..before, retests: after.retests })
    and identical(after.retests, before.retests + [Answer { on, is_lit }])
}

pub fn Job.accept(edit self, plan: Plan, lamp_id: Int, channel: Int) {
  // That lamp gets that channel, if it can be accepted on it. No answer or other lamp changes.
  claim @has_same_house_as(old self)
  claim every r, room in old @rooms {
    every l, before in room.lamps {
      after = @rooms[r].lamps[l]
      if before.id == lamp_id
          and acceptable_channel(plan, before.marks, before.retests) == channel {
        identical(after, Lamp { ..before, accepted_channel: channel })
      } else {
        identical(after, before)
      }
    }
  }

  @change_lamp(lamp_id, lamp => {
    if acceptable_channel(plan, lamp.marks, lamp.retests) == channel {
      lamp.accepted_channel = channel
    }
  })
}

// Leaves the lamp to be judged by its rounds alone.
pub fn Lamp.reopen(edit self) {
  claim identical(self, Lamp { id: old @id, name: old @name, marks: old @marks })

  @retests.clear()
  @accepted_channel = none
}

pub fn Lamp.forget_answers(edit self) { self = Lamp { id: @id, name: @name } }

pub fn Job.forget_answers(edit self) {
  claim every room in @rooms {
    every lamp in room.lamps { not lamp.has_answers() and lamp.accepted_channel is none }
  }

  claim @channel_count == old @channel_count

  @rooms = @rooms.map(room => Room {
    ..room,
    lamps: room.lamps.map(lamp => Lamp { id: lamp.id, name: lamp.name }),
  })

  @place = none
}

pub fn Job.set_channel_count(edit self, count: ChannelCount) {
  claim @channel_count == count

  // Answers that were given for one set of patterns are never read against another.
  claim if count != old @channel_count {
    every room in @rooms {
      every lamp in room.lamps { not lamp.has_answers() and lamp.accepted_channel is none }
    }
  }

  if count != @channel_count { @forget_answers() }
  @channel_count = count
}

// What no edit of the house may break: each lamp is still there with just the answers that it had,
// and they're about the same channels.
pub spec fn keeps_answers(before: Job, after: Job) -> Bool {
  keeps_other_answers(before, after, none)
}

// The same, but for the room or the lamp that has this id.
pub spec fn keeps_other_answers(before: Job, after: Job, removed_id: Int?) -> Bool {
  after.channel_count == before.channel_count and every room in before.rooms {
    every lamp in room.lamps {
      room.id == removed_id
        or lamp.id == removed_id
        or any kept in after.rooms { kept.has_answers_of(lamp) }
    }
  }
}

// Whether every answer is still there, though lamps that had none may have gone.
pub spec fn loses_no_answer(before: Job, after: Job) -> Bool {
  every room in before.rooms {
    every lamp in room.lamps {
      (lamp.marks.is_empty() and lamp.retests.is_empty())
        or any kept in after.rooms { kept.has_answers_of(lamp) }
    }
  }
}

pub spec fn Room.has_answers_of(self, lamp: Lamp) -> Bool {
  any kept in @lamps { identical(kept, Lamp { ..lamp, name: kept.name }) }
}

// `lamps` is a list as someone would type it, such as "Pendant, Spot x3".
pub fn Job.add_room(edit self, name: Str, floor: Floor, lamps: Str) {
  claim keeps_answers(old self, self)

  if name.is_blank() { return }
  id = unused_id(@ids())
  @rooms.push(Room { id, name: unused_name(name, @other_room_names(id)), floor })
  @add_lamps(id, lamps)
}

// A blank name leaves the room with the one that it has.
pub fn Job.describe_room(edit self, room_id: Int, name: Str, floor: Floor) {
  claim keeps_answers(old self, self)

  taken = @other_room_names(room_id)
  if edit @rooms.first_where(room => room.id == room_id) is some(room) {
    room.name = unused_name(if name.is_blank() { room.name } else { name }, taken)
    room.floor = floor
  }
}

fn Job.other_room_names(self, room_id: Int) -> List<Text> {
  @rooms.filter(room => room.id != room_id).map(room => room.name)
}

pub fn Job.move_room(edit self, move: Move<Int>) {
  claim keeps_answers(old self, self)

  move.apply(edit @rooms, room => room.id)
}

pub fn Job.remove_room(edit self, room_id: Int) {
  claim keeps_other_answers(old self, self, room_id)
  claim old @has_answers_in(room_id) or loses_no_answer(old self, self)

  @rooms.retain(room => room.id != room_id)
}

pub fn Job.add_lamps(edit self, room_id: Int, lamps: Str) {
  claim keeps_answers(old self, self)

  var ids = @ids()
  if edit @rooms.first_where(room => room.id == room_id) is some(room) {
    for name in lamp_names(lamps) {
      id = unused_id(ids)
      ids.push(id)
      taken = room.lamps.map(lamp => lamp.name)
      room.lamps.push(Lamp { id, name: unused_name(name, taken) })
    }
  }
}

pub fn Job.rename_lamp(edit self, lamp_id: Int, name: Str) {
  claim keeps_answers(old self, self)

  if name.is_blank() { return }
  room = @rooms.first_where(room => room.lamps.any(lamp => lamp.id == lamp_id)) else return
  taken = room.lamps.filter(lamp => lamp.id != lamp_id).map(lamp => lamp.name)
  @change_lamp(lamp_id, lamp => lamp.name = unused_name(name, taken))
}

pub fn Job.move_lamp(edit self, room_id: Int, move: Move<Int>) {
  claim keeps_answers(old self, self)

  if edit @rooms.first_where(room => room.id == room_id) is some(room) {
    move.apply(edit room.lamps, lamp => lamp.id)
  }
}

pub fn Job.remove_lamp(edit self, lamp_id: Int) {
  claim keeps_other_answers(old self, self, lamp_id)
  claim old @has_answers_in(lamp_id) or loses_no_answer(old self, self)

  for edit room in @rooms { room.lamps.retain(lamp => lamp.id != lamp_id) }
}

pub fn Job.change_lamp(edit self, lamp_id: Int, change: fn(edit Lamp)) {
  claim identical(self, Job { ..old self, rooms: @rooms }) and @rooms.size == old @rooms.size
  claim every r, room in old @rooms {
    identical(@rooms[r], Room { ..room, lamps: @rooms[r].lamps })
      and @rooms[r].lamps.size == room.lamps.size
      and every l, lamp in room.lamps {
        identical(@rooms[r].lamps[l], if lamp.id == lamp_id { changed(lamp, change) } else { lamp })
      }
  }

  @rooms = @rooms.map(room => Room {
    ..room,
    lamps: room.lamps.map(lamp => if lamp.id == lamp_id { changed(lamp, change) } else { lamp }),
  })
}

fn changed(take lamp: Lamp, change: fn(edit Lamp)) -> Lamp {
  change(edit lamp)
  lamp
}

// Whether two jobs differ in nothing but their answers and the place in the walk.
pub spec fn Job.has_same_house_as(self, other: Job) -> Bool {
  @name == other.name
    and @channel_count == other.channel_count
    and @rooms.size == other.rooms.size
    and every r, room in other.rooms {
      identical(@rooms[r], Room { ..room, lamps: @rooms[r].lamps })
        and @rooms[r].lamps.size == room.lamps.size
        and every l, lamp in room.lamps {
          @rooms[r].lamps[l].id == lamp.id and @rooms[r].lamps[l].name == lamp.name
        }
    }
}
