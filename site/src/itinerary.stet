// Which trip comes next, and how far the latest one has got. None of this is saved, since the
// dimmers may have been changed by the time that the page is opened again.
import ./findings { Finding }
import ./job { Job }
import ./plan { Plan }
import ./question { Question, retest_question }
import ./trip { Trip }
import ./walk { Stop }

// A trip that she has confirmed. `job` is as the trip's own answers have left it, and `asked_id` is
// the lamp that's being asked about, until the trip ends.
data Outing { trip: Trip, job: Job, asked_id: Int? }

// Each method's `waiting` is all the lamps that need a retest now, in walking order.
pub type Itinerary {
  pub readonly picked_id: Int? = none,
  pub readonly skipped_ids: Set<Int> = Set(),
  latest: Outing? = none,
}

pub fn Itinerary.new() -> Itinerary { Itinerary {} }

// Between trips, this is about the lamp that leads the next.
pub fn Itinerary.question(self, waiting: [Finding], plan: Plan) -> Question? {
  retest_question(@eligible(waiting), plan, if @asked_id() is some(id) { id } else { @picked_id })
}

// The lamps that may lead or join a trip. Once only skipped ones are waiting, that's all of them.
fn Itinerary.eligible(self, waiting: [Finding]) -> List<Finding> {
  unskipped = @unskipped(waiting)
  if unskipped.is_empty() { waiting } else { unskipped }
}

fn Itinerary.unskipped(self, waiting: [Finding]) -> List<Finding> {
  waiting.filter(finding => not @skipped_ids.has(finding.stop.lamp.id))
}

fn Itinerary.asked_id(self) -> Int? { (try @latest).asked_id }

// Whether this is the lamp to ask about, on a trip that was confirmed with this setting.
pub fn Itinerary.is_set_for(self, asked: Question) -> Bool {
  @latest is some(outing)
    and outing.asked_id == asked.stop.lamp.id
    and outing.trip.on == asked.trial.on
    and outing.trip.awaits(asked.stop.lamp)
}

// The trip that's under way, or else the one to confirm next.
pub fn Itinerary.trip(self, waiting: [Finding], plan: Plan) -> Trip? {
  asked = try @question(waiting, plan)
  if @is_set_for(asked) { @latest?.trip } else { Trip(asked.trial.on, @eligible(waiting), plan) }
}

pub fn Itinerary.next_stop(self, waiting: [Finding]) -> Stop? {
  outing = try @latest
  outing.trip.stop_after(try outing.asked_id, @unskipped(waiting))
}

pub fn Itinerary.confirm(edit self, trip: Trip, job: Job) {
  @latest = Outing { trip, job, asked_id: trip.stops.first()?.lamp.id }
}

// Moves on, now that `job` has the answer about the lamp that was asked about.
pub fn Itinerary.note_answer(edit self, job: Job, waiting: [Finding]) {
  if edit @latest is some(outing) { outing.job = job }
  @move_on(waiting)
}

fn Itinerary.move_on(edit self, waiting: [Finding]) {
  next_id = @next_stop(waiting)?.lamp.id
  if edit @latest is some(outing) { outing.asked_id = next_id }
}

pub fn Itinerary.skip(edit self, lamp_id: Int, waiting: [Finding]) {
  if @asked_id() == lamp_id { @move_on(waiting) }
  if @picked_id == lamp_id { @picked_id = none }
  @skipped_ids.add(lamp_id)
  @tidy(waiting)
}

pub fn Itinerary.pick(edit self, stop: Stop) {
  if edit @latest is some(outing) and outing.asked_id is not none {
    if outing.trip.awaits(stop.lamp) {
      outing.asked_id = stop.lamp.id
      return
    }

    outing.asked_id = none
  }

  @picked_id = stop.lamp.id
  _ = @skipped_ids.swap_remove(stop.lamp.id)
}

// This has to be called after every change to the job, wherever it was made.
pub fn Itinerary.catch_up(edit self, job: Job, waiting: [Finding]) {
  if @latest?.job != job { @forget_trip() }
  @tidy(waiting)
}

// A pick or a skip is only for a waiting lamp, and the skips go once no other lamp is waiting.
fn Itinerary.tidy(edit self, waiting: [Finding]) {
  ids = waiting.map(finding => finding.stop.lamp.id)
  if @picked_id is some(id) and not ids.has(id) { @picked_id = none }
  skipped = ids.filter(id => @skipped_ids.has(id))
  @skipped_ids = if skipped.size == ids.size { Set() } else { Set.of(skipped) }
}

pub fn Itinerary.forget_trip(edit self) { @latest = none }
