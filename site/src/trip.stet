// A trip is one setting of the dimmers, and one walk past the lamps whose next retest needs it.
import ./findings { Finding }
import ./job { Job, Lamp, is_retested }
import ./plan { Plan, Setting }
import ./retest { next_retest }
import ./walk { Stop }

// A trip never changes. Its stops are in walking order, with the answers that they had at its
// start.
pub type Trip { pub readonly on: Setting, pub readonly stops: List<Stop> }

pub fn Trip.new(on: Setting, waiting: [Finding], plan: Plan) -> Trip {
  // A lamp joins just if its own next retest has this setting.
  claim identical(result.on, on)
  claim identical(result.stops, waiting.map(finding => finding.stop).filter(stop => {
    next_retest(plan, stop.lamp.marks, stop.lamp.retests) is some(next) and next.on == on
  }))

  stops = waiting.map(finding => finding.stop)
  Trip {
    on,
    stops: stops.filter(stop => next_retest(plan, stop.lamp.marks, stop.lamp.retests)?.on == on),
  }
}

// Whether this lamp set out on the trip, and has had no answer since.
pub fn Trip.awaits(self, lamp: Lamp) -> Bool { @stops.any(stop => stop.lamp == lamp) }

// What must never happen: a double tap gives a lamp two answers from one setting of the dimmers.
pub proof fn no_lamp_is_asked_twice(trip: Trip, asked: Lamp, later: Lamp) {
  require trip.stops.all_distinct(stop => stop.lamp.id) and trip.awaits(asked)
  require later.id == asked.id and later.retests.size > asked.retests.size
  claim not trip.awaits(later)
}

pub fn Trip.has_answered(self, lamp: Lamp) -> Bool {
  lamp.retests.last()?.on == @on and @awaits(lamp.without_last_retest())
}

// Forgets the trip's answers, as when its channels turn out to have been set wrongly.
pub fn Trip.erase_answers(self, edit job: Job) {
  // A lamp that's one answer on from how it set out loses that answer, and no other lamp changes.
  claim job.has_same_house_as(old job)
  claim every r, room in old job.rooms {
    every l, before in room.lamps {
      after = job.rooms[r].lamps[l]
      if any stop in @stops { is_one_answer_on(stop.lamp, before, @on) } {
        before.retests.last() is some(seen) and is_retested(after, before, seen.on, seen.is_lit)
      } else {
        identical(after, before)
      }
    }
  }

  job.map_lamps(lamp => if @has_answered(lamp) { lamp.without_last_retest() } else { lamp })
}

pub spec fn is_one_answer_on(start: Lamp, now: Lamp, on: Setting) -> Bool {
  count = start.retests.size
  now.id == start.id
    and now.name == start.name
    and now.marks == start.marks
    and now.accepted_channel == start.accepted_channel
    and now.retests.size == count + 1
    and now.retests[..count] == start.retests
    and now.retests[count].on == on
}

pub fn Trip.position_of(self, lamp_id: Int) -> Int? {
  @stops.find_where(stop => stop.lamp.id == lamp_id)
}

// From the last stop, this goes back to the first for any that she went past by picking another.
pub fn Trip.stop_after(self, lamp_id: Int, waiting: [Finding]) -> Stop? {
  position = try @position_of(lamp_id)
  others = @stops[position + 1..] + @stops[..position]
  others.first_where(stop => waiting.any(finding => finding.stop.lamp == stop.lamp))
}
