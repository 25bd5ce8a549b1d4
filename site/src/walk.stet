// The order in which the questions are asked: round by round, and room by room within a round.
import ./job { Floor, Job, Lamp, Place, is_answered, is_marked }
import ./plan { Plan }

// A lamp, with where to find it.
pub data Stop { lamp: Lamp, room_id: Int, room: Text, floor: Floor }

pub fn Stop.title(self) -> Text { "{@room}, {@lamp.name}" }

pub fn stops(job: Job) -> List<Stop> {
  // Every lamp is here, in walking order, with its own room's name and floor.
  claim identical(result.map(stop => stop.lamp), job.lamps())
  claim every stop in result {
    any room in job.rooms {
      room.name == stop.room
        and room.floor == stop.floor
        and any lamp in room.lamps { identical(lamp, stop.lamp) }
    }
  }

  job.rooms.flat_map(room => room.lamps.map(lamp => {
    Stop { lamp, room_id: room.id, room: room.name, floor: room.floor }
  }))
}

// The question to ask now, or none if every one has been answered.
pub fn current_place(job: Job, plan: Plan) -> Place? {
  claim if result is some(place) {
    0 <= place.round < plan.rounds.size and any lamp in job.lamps() { lamp.id == place.lamp_id }
  }

  // The walk never ends with a question unanswered.
  claim if result is none { are_answered(job.lamps(), plan) }

  lamps = job.lamps()
  if job.place is some(place)
      and 0 <= place.round < plan.rounds.size
      and lamps.any(lamp => lamp.id == place.lamp_id) {
    return place
  }

  first_open_from(lamps, plan, 0)
}

pub spec fn are_answered(lamps: [Lamp], plan: Plan) -> Bool {
  every round in 0..plan.rounds.size {
    every lamp in lamps { lamp.marks.has(round) }
  }
}

// Records an answer and moves on. Lamps that were skipped in this round come up again before the
// channels have to be changed.
pub fn answer(edit job: Job, plan: Plan, place: Place, is_lit: Bool) {
  claim job.has_same_house_as(old job)
  claim every r, room in old job.rooms {
    every l, before in room.lamps {
      if before.id == place.lamp_id {
        is_answered(before, job.rooms[r].lamps[l], plan, place.round, is_lit)
      } else {
        identical(job.rooms[r].lamps[l], before)
      }
    }
  }

  job.change_lamp(place.lamp_id, lamp => lamp.mark(plan, place.round, is_lit))
  lamps = job.lamps()
  job.place = if later_in_round(lamps, place) is some(next) {
    next
  } else {
    first_open_from(lamps, plan, place.round)
  }
}

// Moves on without an answer. From the end of a round it goes to the next, so that a locked room
// doesn't hold up the others.
pub fn skip(edit job: Job, plan: Plan, place: Place) {
  claim identical(job, Job { ..old job, place: job.place })

  lamps = job.lamps()
  job.place = if later_in_round(lamps, place) is some(next) {
    next
  } else {
    first_open_from(lamps, plan, place.round + 1)
  }
}

// Goes to a round's first open question, or to its first lamp if it's finished.
pub fn go_to_round(edit job: Job, round: Int) {
  claim identical(job, Job { ..old job, place: job.place })

  lamps = job.lamps()
  first = lamps.first() else return
  job.place = first_open(lamps, round) else Place { round, lamp_id: first.id }
}

// Forgets a round's answers, as when its channels turn out to have been set wrongly.
pub fn restart_round(edit job: Job, round: Int) {
  claim job.has_same_house_as(old job)
  claim every r, room in old job.rooms {
    every l, before in room.lamps { is_marked(before, job.rooms[r].lamps[l], round, none) }
  }

  job.map_lamps(lamp => lamp.without_mark(round))
  go_to_round(edit job, round)
}

fn later_in_round(lamps: [Lamp], place: Place) -> Place? {
  position = try lamps.find_where(lamp => lamp.id == place.lamp_id)
  first_open(lamps[position + 1..], place.round)
}

// After the last round, this goes back to the first for anything that was skipped.
fn first_open_from(lamps: [Lamp], plan: Plan, first_round: Int) -> Place? {
  for offset in 0..plan.rounds.size {
    if first_open(lamps, (first_round + offset) % plan.rounds.size) is some(place) { return place }
  }

  none
}

fn first_open(lamps: [Lamp], round: Int) -> Place? {
  lamp = try lamps.first_where(lamp => not lamp.marks.has(round))
  Place { round, lamp_id: lamp.id }
}

pub fn answered_in(job: Job, round: Int) -> Int { job.lamps().count(lamp => lamp.marks.has(round)) }
