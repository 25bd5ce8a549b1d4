part of job

// Editing the house: its number of channels, its rooms and its lamps.

pub fn Job.set_channel_count(edit self, count: ChannelCount) {
  claim @channel_count == count

  // Answers that were given for one set of patterns are never read against another.
  claim if count != old @channel_count {
    every room in @rooms {
      every lamp in room.lamps { not lamp.has_answers() and lamp.accepted_channel is none }
    }
  }

  if count != @channel_count { @forget_answers() }
  @channel_count = count
}

// What no edit of the house may break: each lamp is still there with just the answers that it had,
// and they're about the same channels.
pub spec fn keeps_answers(before: Job, after: Job) -> Bool {
  keeps_other_answers(before, after, none)
}

// The same, but for the room or the lamp that has this id.
pub spec fn keeps_other_answers(before: Job, after: Job, removed_id: Int?) -> Bool {
  after.channel_count == before.channel_count and every room in before.rooms {
    every lamp in room.lamps {
      room.id == removed_id
        or lamp.id == removed_id
        or any kept in after.rooms { kept.still_has(lamp) }
    }
  }
}

// Whether every answer is still there, though lamps that had none may have gone.
pub spec fn loses_no_answer(before: Job, after: Job) -> Bool {
  every room in before.rooms {
    every lamp in room.lamps {
      (lamp.marks.is_empty() and lamp.retests.is_empty())
        or any kept in after.rooms { kept.still_has(lamp) }
    }
  }
}

// Whether this lamp is here with just the answers that it had, under any name.
pub spec fn Room.still_has(self, lamp: Lamp) -> Bool {
  any kept in @lamps { identical(kept, Lamp { ..lamp, name: kept.name }) }
}

// `lamps` is a list as someone would type it, such as "Pendant, Spot x3".
pub fn Job.add_room(edit self, name: Str, floor: Floor, lamps: Str) {
  claim keeps_answers(old self, self)

  if name.is_blank() { return }
  id = unused_id(@ids())
  @rooms.push(Room { id, name: unused_name(name, @other_room_names(id)), floor })
  @add_lamps(id, lamps)
}

// A blank name leaves the room with the one that it has.
pub fn Job.describe_room(edit self, room_id: Int, name: Str, floor: Floor) {
  claim keeps_answers(old self, self)

  taken = @other_room_names(room_id)
  if edit @rooms.first_where(room => room.id == room_id) is some(room) {
    room.name = unused_name(if name.is_blank() { room.name } else { name }, taken)
    room.floor = floor
  }
}

fn Job.other_room_names(self, room_id: Int) -> List<Text> {
  @rooms.filter(room => room.id != room_id).map(room => room.name)
}

pub fn Job.move_room(edit self, move: Move<Int>) {
  claim keeps_answers(old self, self)

  move.apply(edit @rooms, room => room.id)
}

pub fn Job.add_lamps(edit self, room_id: Int, lamps: Str) {
  claim keeps_answers(old self, self)

  var ids = @ids()
  if edit @rooms.first_where(room => room.id == room_id) is some(room) {
    for name in lamp_names(lamps) {
      id = unused_id(ids)
      ids.push(id)
      taken = room.lamps.map(lamp => lamp.name)
      room.lamps.push(Lamp { id, name: unused_name(name, taken) })
    }
  }
}

pub fn Job.rename_lamp(edit self, lamp_id: Int, name: Str) {
  claim keeps_answers(old self, self)

  if name.is_blank() { return }
  room = @rooms.first_where(room => room.lamps.any(lamp => lamp.id == lamp_id)) else return
  taken = room.lamps.filter(lamp => lamp.id != lamp_id).map(lamp => lamp.name)
  @change_lamp(lamp_id, lamp => lamp.name = unused_name(name, taken))
}

pub fn Job.move_lamp(edit self, room_id: Int, move: Move<Int>) {
  claim keeps_answers(old self, self)

  if edit @rooms.first_where(room => room.id == room_id) is some(room) {
    move.apply(edit room.lamps, lamp => lamp.id)
  }
}

// Whether removing the room or the lamp that has this id would lose an answer.
pub fn Job.would_lose_answers(self, id: Int) -> Bool {
  @rooms.any(
    room => room.lamps.any(lamp => (room.id == id or lamp.id == id) and lamp.has_answers())
  )
}

// Removes the room or the lamp that has this id.
pub fn Job.remove(edit self, id: Int) {
  claim keeps_other_answers(old self, self, id)
  claim old @would_lose_answers(id) or loses_no_answer(old self, self)

  @rooms.retain(room => room.id != id)
  for edit room in @rooms { room.lamps.retain(lamp => lamp.id != id) }
}
