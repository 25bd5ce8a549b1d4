// Which trip comes next, and how far the latest one has got. None of this is saved, since the
// dimmers may have been changed by the time that the page is opened again.
import ./findings { Finding }
import ./job { Job, Lamp }
import ./plan { Plan }
import ./question { Question, retest_question }
import ./retest { next_retest }
import ./trip { Trip }
import ./verdict { judge }
import ./walk { Stop }

// A trip that she has confirmed. `job` is as the trip's own answers have left it, and `asked_id` is
// the lamp that's being asked about, until the trip ends.
data Outing { trip: Trip, job: Job, asked_id: Int? }

// A lamp's next retest, while it has had `number` of them.
data Turn { lamp_id: Int, number: Int }

fn turn_of(lamp: Lamp) -> Turn { Turn { lamp_id: lamp.id, number: lamp.retests.size } }

// Each method's `waiting` is all the lamps that need a retest now, in walking order.
pub type Itinerary {
  pub readonly picked_id: Int? = none,
  pub readonly skipped_ids: Set<Int> = Set(),
  // A retest whose answer was taken back. It leads the next trip, unless that answer returns first.
  to_ask_again: Turn? = none,
  latest: Outing? = none,
}

pub fn Itinerary.new() -> Itinerary { Itinerary {} }

// The trip that she last confirmed, unless it has been forgotten.
pub spec fn Itinerary.confirmed_trip(self) -> Trip? { @latest?.trip }

// Only `confirm` brings in a trip or changes one, so no lamp joins after that.
pub spec fn Itinerary.has_no_new_trip(self, before: Itinerary) -> Bool {
  @confirmed_trip() is none or identical(@confirmed_trip(), before.confirmed_trip())
}

// Between trips, this is about the lamp that leads the next.
pub fn Itinerary.question(self, waiting: [Finding], plan: Plan) -> Question? {
  // No skip can leave her without a question while a lamp is waiting.
  claim if every finding in waiting {
    judge(plan, finding.stop.lamp.marks, finding.stop.lamp.retests) == :needs_retest
  } {
    (result is none) == waiting.is_empty()
  }

  // A lamp is asked what its own answers call for, whichever lamps share its trip.
  claim if result is some(asked) {
    (any finding in waiting { identical(finding.stop, asked.stop) })
      and next_retest(plan, asked.stop.lamp.marks, asked.stop.lamp.retests) is some(next)
      and identical(asked.trial.on, next.on)
  }

  claim if result is some(asked) and @skipped_ids.has(asked.stop.lamp.id) {
    every finding in waiting { @skipped_ids.has(finding.stop.lamp.id) }
  }

  retest_question(@eligible(waiting), plan, @chosen_id(waiting))
}

fn Itinerary.chosen_id(self, waiting: [Finding]) -> Int? {
  if @asked_id() is some(id) { return id }
  if waiting.any(finding => turn_of(finding.stop.lamp) == @to_ask_again) {
    @to_ask_again?.lamp_id
  } else {
    @picked_id
  }
}

// The lamps that may lead or join a trip. Once only skipped ones are waiting, that's all of them.
fn Itinerary.eligible(self, waiting: [Finding]) -> List<Finding> {
  unskipped = @unskipped(waiting)
  if unskipped.is_empty() { waiting } else { unskipped }
}

fn Itinerary.unskipped(self, waiting: [Finding]) -> List<Finding> {
  waiting.filter(finding => not @skipped_ids.has(finding.stop.lamp.id))
}

fn Itinerary.asked_id(self) -> Int? { (try @latest).asked_id }

// Whether this is the lamp to ask about, on a trip that was confirmed with this setting.
pub fn Itinerary.is_set_for(self, asked: Question) -> Bool {
  @latest is some(outing)
    and outing.asked_id == asked.stop.lamp.id
    and outing.trip.on == asked.trial.on
    and outing.trip.awaits(asked.stop.lamp)
}

// The trip that's under way, or else the one to confirm next.
pub fn Itinerary.trip(self, waiting: [Finding], plan: Plan) -> Trip? {
  // The setting that she's shown is the one that the question's answer is filed under.
  claim if @question(waiting, plan) is some(asked) {
    result is some(trip) and trip.on == asked.trial.on and trip.awaits(asked.stop.lamp)
  }

  asked = try @question(waiting, plan)
  if @is_set_for(asked) { @latest?.trip } else { Trip(asked.trial.on, @eligible(waiting), plan) }
}

pub fn Itinerary.next_stop(self, waiting: [Finding]) -> Stop? {
  outing = try @latest
  outing.trip.stop_after(try outing.asked_id, @unskipped(waiting))
}

// The latest trip, from its first answer until it's forgotten.
pub fn Itinerary.trip_to_restart(self) -> Trip? {
  claim result is none or identical(result, @confirmed_trip())

  if @first_answered() is none { none } else { @latest?.trip }
}

fn Itinerary.first_answered(self) -> Lamp? {
  outing = try @latest
  outing.job.lamps().first_where(lamp => outing.trip.has_answered(lamp))
}

pub fn Itinerary.confirm(edit self, trip: Trip, job: Job) {
  claim identical(@confirmed_trip(), some(trip))

  @latest = Outing { trip, job, asked_id: trip.stops.first()?.lamp.id }
  @to_ask_again = none
}

// Moves on, now that `job` has the answer about the lamp that was asked about.
pub fn Itinerary.note_answer(edit self, job: Job, waiting: [Finding]) {
  claim @has_no_new_trip(old self)

  if edit @latest is some(outing) { outing.job = job }
  @move_on(waiting)
}

fn Itinerary.move_on(edit self, waiting: [Finding]) {
  next_id = @next_stop(waiting)?.lamp.id
  if edit @latest is some(outing) { outing.asked_id = next_id }
}

// Any other change that Undo takes back is left to `catch_up`.
pub fn Itinerary.note_undo(edit self, before: Job, after: Job) {
  claim @has_no_new_trip(old self)

  lamp = lamp_unanswered(before, after) else return
  if edit @latest is some(outing) and outing.trip.awaits(lamp) {
    outing.job = after
    if outing.asked_id is not none {
      outing.asked_id = lamp.id
      return
    }
  }

  @ask_again(lamp)
}

// If `after` lacks one lamp's last retest and no other answer, this is that lamp, as it is now.
fn lamp_unanswered(before: Job, after: Job) -> Lamp? {
  (earlier, later) = (before.lamps(), after.lamps())
  if earlier.size != later.size { return none }
  [index] = List.filled_by(later.size, i => i).filter(i => earlier[i] != later[i]) else return none
  if earlier[index].without_last_retest() == later[index] { later[index] } else { none }
}

// The latest trip's answers have been erased, and the first of their lamps leads the next.
pub fn Itinerary.note_restart(edit self) {
  claim @confirmed_trip() is none

  if @first_answered() is some(lamp) { @ask_again(lamp.without_last_retest()) }
  @forget_trip()
}

fn Itinerary.ask_again(edit self, lamp: Lamp) {
  @to_ask_again = turn_of(lamp)
  _ = @skipped_ids.swap_remove(lamp.id)
}

pub fn Itinerary.skip(edit self, lamp_id: Int, waiting: [Finding]) {
  claim @has_no_new_trip(old self)

  if @asked_id() == lamp_id { @move_on(waiting) }
  if @picked_id == lamp_id { @picked_id = none }
  if @to_ask_again?.lamp_id == lamp_id { @to_ask_again = none }
  @skipped_ids.add(lamp_id)
  @tidy(waiting)
}

pub fn Itinerary.pick(edit self, stop: Stop) {
  claim @has_no_new_trip(old self)

  if edit @latest is some(outing) and outing.asked_id is not none {
    if outing.trip.awaits(stop.lamp) and not @skipped_ids.has(stop.lamp.id) {
      outing.asked_id = stop.lamp.id
      return
    }

    outing.asked_id = none
  }

  (@picked_id, @to_ask_again) = (stop.lamp.id, none)
  _ = @skipped_ids.swap_remove(stop.lamp.id)
}

// This has to be called after every change to the job, wherever it was made.
pub fn Itinerary.catch_up(edit self, job: Job, waiting: [Finding]) {
  claim @has_no_new_trip(old self)

  if @latest?.job != job { @forget_trip() }
  @tidy(waiting)
}

// A pick or a skip is only for a waiting lamp, and the skips go once no other lamp is waiting.
fn Itinerary.tidy(edit self, waiting: [Finding]) {
  ids = waiting.map(finding => finding.stop.lamp.id)
  if @picked_id is some(id) and not ids.has(id) { @picked_id = none }
  skipped = ids.filter(id => @skipped_ids.has(id))
  @skipped_ids = if skipped.size == ids.size { Set() } else { Set.of(skipped) }
}

pub fn Itinerary.forget_trip(edit self) {
  claim @confirmed_trip() is none

  @latest = none
}
