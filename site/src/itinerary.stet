// What she has confirmed the dimmers for in this tab, and which trip comes next. None of this is
// saved, since the dimmers may have been changed by the time that the page is opened again.
import ./confirmation { Confirmation }
import ./findings { Finding }
import ./job { Job, Lamp }
import ./plan { Plan }
import ./question { Question, Trial, retest_question }
import ./retest { next_retest }
import ./trip { Trip }
import ./verdict { judge }
import ./walk { Stop }

// A trip that she has confirmed. `job` is as the trip's own answers have left it, and `asked_id` is
// the lamp that's being asked about, until the trip ends.
data Outing { trip: Trip, job: Job, asked_id: Int? }

type Errand = round(Int) | trip(Outing)

// Her latest "The channels are set". `record` is the tabs' shared record, as that left it.
data Confirmed { record: Confirmation, errand: Errand }

// A lamp's next retest, while it has had `number` of them.
data Turn { lamp_id: Int, number: Int }

fn turn_of(lamp: Lamp) -> Turn { Turn { lamp_id: lamp.id, number: lamp.retests.size } }

// Each method's `waiting` is all the lamps that need a retest now, in walking order.
pub type Itinerary {
  pub readonly picked_id: Int? = none,
  pub readonly skipped_ids: Set<Int> = Set(),
  // A retest whose answer was taken back. It leads the next trip, unless that answer returns first.
  to_ask_again: Turn? = none,
  confirmed: Confirmed? = none,
}

pub fn Itinerary.new() -> Itinerary { Itinerary {} }

pub spec fn Itinerary.confirmed_record(self) -> Confirmation? { @confirmed?.record }

pub spec fn Itinerary.confirmed_round(self) -> Int? {
  if @confirmed?.errand is some(:round(round)) { round } else { none }
}

pub spec fn Itinerary.confirmed_trip(self) -> Trip? { @outing()?.trip }

fn Itinerary.outing(self) -> edit Outing? {
  edit confirmed = try @confirmed
  if edit confirmed.errand is :trip(outing) { outing } else { none }
}

// Only `confirm_trip` brings in a trip or changes one, so no lamp joins after that.
pub spec fn Itinerary.has_no_new_trip(self, before: Itinerary) -> Bool {
  @confirmed_trip() is none or identical(@confirmed_trip(), before.confirmed_trip())
}

pub fn Itinerary.confirm_round(edit self, record: Confirmation, round: Int) {
  claim @confirmed_round() == round and @confirmed_trip() is none

  @confirmed = Confirmed { record, errand: :round(round) }
}

pub fn Itinerary.confirm_trip(edit self, record: Confirmation, trip: Trip, job: Job) {
  claim identical(@confirmed_trip(), some(trip))

  outing = Outing { trip, job, asked_id: trip.stops.first()?.lamp.id }
  @confirmed = Confirmed { record, errand: :trip(outing) }
  @to_ask_again = none
}

// Whether an answer to this question may be taken, when `last` is the tabs' shared record.
pub fn Itinerary.is_set_for(self, asked: Question, last: Confirmation) -> Bool {
  confirmed = @confirmed else return false
  if confirmed.record != last or last.on != asked.trial.on { return false }
  match confirmed.errand {
    :round(round) => asked.trial.kind == :round(round)
    :trip(_) => asked.trial.kind is :retest(_, _, _) and @is_asking(asked)
  }
}

// This is all that ends a confirmation, unless she starts something again or opens another house.
// `shown` is the trial that's on the screen. Once she has seen another, she may have moved the
// dimmers without saying so.
pub fn Itinerary.is_confirmation_over(
  self,
  last: Confirmation,
  job: Job,
  shown: Trial?,
  is_at_retests: Bool,
) -> Bool {
  confirmed = @confirmed else return false
  if confirmed.record != last { return true }
  match confirmed.errand {
    :round(round) => shown != Trial { on: last.on, kind: :round(round) }
    // This outlasts the trip's last question, so that the trip can be started again.
    :trip(outing) => not is_at_retests or outing.job != job
  }
}

pub fn Itinerary.end_confirmation(edit self) {
  claim @confirmed_round() is none and @confirmed_trip() is none

  @confirmed = none
}

// Between trips, this is about the lamp that leads the next.
pub fn Itinerary.question(self, waiting: [Finding], plan: Plan) -> Question? {
  // No skip can leave her without a question while a lamp is waiting.
  claim if every finding in waiting {
    judge(plan, finding.stop.lamp.marks, finding.stop.lamp.retests) == :needs_retest
  } {
    (result is none) == waiting.is_empty()
  }

  // A lamp is asked what its own answers call for, whichever lamps share its trip.
  claim if result is some(asked) {
    (any finding in waiting { identical(finding.stop, asked.stop) })
      and next_retest(plan, asked.stop.lamp.marks, asked.stop.lamp.retests) is some(next)
      and identical(asked.trial.on, next.on)
  }

  claim if result is some(asked) and @skipped_ids.has(asked.stop.lamp.id) {
    every finding in waiting { @skipped_ids.has(finding.stop.lamp.id) }
  }

  retest_question(@eligible(waiting), plan, @chosen_id(waiting))
}

fn Itinerary.chosen_id(self, waiting: [Finding]) -> Int? {
  if @asked_id() is some(id) { return id }
  if waiting.any(finding => turn_of(finding.stop.lamp) == @to_ask_again) {
    @to_ask_again?.lamp_id
  } else {
    @picked_id
  }
}

// The lamps that may lead or join a trip. Once only skipped ones are waiting, that's all of them.
fn Itinerary.eligible(self, waiting: [Finding]) -> List<Finding> {
  unskipped = @unskipped(waiting)
  if unskipped.is_empty() { waiting } else { unskipped }
}

fn Itinerary.unskipped(self, waiting: [Finding]) -> List<Finding> {
  waiting.filter(finding => not @skipped_ids.has(finding.stop.lamp.id))
}

fn Itinerary.asked_id(self) -> Int? { (try @outing()).asked_id }

// Whether this is the lamp to ask about, on a trip that was confirmed with this setting.
fn Itinerary.is_asking(self, asked: Question) -> Bool {
  @outing() is some(outing)
    and outing.asked_id == asked.stop.lamp.id
    and outing.trip.on == asked.trial.on
    and outing.trip.awaits(asked.stop.lamp)
}

// The trip that's under way, or else the one to confirm next.
pub fn Itinerary.trip(self, waiting: [Finding], plan: Plan) -> Trip? {
  // The setting that she's shown is the one that the question's answer is filed under.
  claim if @question(waiting, plan) is some(asked) {
    result is some(trip) and trip.on == asked.trial.on and trip.awaits(asked.stop.lamp)
  }

  asked = try @question(waiting, plan)
  if @is_asking(asked) { @outing()?.trip } else { Trip(asked.trial.on, @eligible(waiting), plan) }
}

pub fn Itinerary.next_stop(self, waiting: [Finding]) -> Stop? {
  outing = try @outing()
  outing.trip.stop_after(try outing.asked_id, @unskipped(waiting))
}

// The latest trip, from its first answer until its confirmation ends.
pub fn Itinerary.trip_to_restart(self) -> Trip? {
  claim result is none or identical(result, @confirmed_trip())

  if @first_answered() is none { none } else { @outing()?.trip }
}

fn Itinerary.first_answered(self) -> Lamp? {
  outing = try @outing()
  outing.job.lamps().first_where(lamp => outing.trip.has_answered(lamp))
}

// Moves on, now that `job` has the answer about the lamp that was asked about.
pub fn Itinerary.note_answer(edit self, job: Job, waiting: [Finding]) {
  claim @has_no_new_trip(old self)

  if edit @outing() is some(outing) { outing.job = job }
  @move_on(waiting)
}

fn Itinerary.move_on(edit self, waiting: [Finding]) {
  next_id = @next_stop(waiting)?.lamp.id
  if edit @outing() is some(outing) { outing.asked_id = next_id }
}

// Any other change that Undo takes back ends the confirmation.
pub fn Itinerary.note_undo(edit self, before: Job, after: Job) {
  claim @has_no_new_trip(old self)

  lamp = lamp_unanswered(before, after) else return
  if edit @outing() is some(outing) and outing.trip.awaits(lamp) {
    outing.job = after
    if outing.asked_id is not none {
      outing.asked_id = lamp.id
      return
    }
  }

  @ask_again(lamp)
}

// If `after` lacks one lamp's last retest and no other answer, this is that lamp, as it is now.
fn lamp_unanswered(before: Job, after: Job) -> Lamp? {
  (earlier, later) = (before.lamps(), after.lamps())
  if earlier.size != later.size { return none }
  [index] = List.filled_by(later.size, i => i).filter(i => earlier[i] != later[i]) else return none
  if earlier[index].without_last_retest() == later[index] { later[index] } else { none }
}

// The latest trip's answers have been erased, and the first of their lamps leads the next.
pub fn Itinerary.note_restart(edit self) {
  claim @confirmed_trip() is none

  if @first_answered() is some(lamp) { @ask_again(lamp.without_last_retest()) }
  @end_confirmation()
}

fn Itinerary.ask_again(edit self, lamp: Lamp) {
  @to_ask_again = turn_of(lamp)
  _ = @skipped_ids.swap_remove(lamp.id)
}

pub fn Itinerary.skip(edit self, lamp_id: Int, waiting: [Finding]) {
  claim @has_no_new_trip(old self)

  if @asked_id() == lamp_id { @move_on(waiting) }
  if @picked_id == lamp_id { @picked_id = none }
  if @to_ask_again?.lamp_id == lamp_id { @to_ask_again = none }
  @skipped_ids.add(lamp_id)
  @tidy(waiting)
}

pub fn Itinerary.pick(edit self, stop: Stop) {
  claim @has_no_new_trip(old self)

  if edit @outing() is some(outing) and outing.asked_id is not none {
    if outing.trip.awaits(stop.lamp) and not @skipped_ids.has(stop.lamp.id) {
      outing.asked_id = stop.lamp.id
      return
    }

    outing.asked_id = none
  }

  (@picked_id, @to_ask_again) = (stop.lamp.id, none)
  _ = @skipped_ids.swap_remove(stop.lamp.id)
}

// A pick or a skip is only for a waiting lamp, and the skips go once no other lamp is waiting.
pub fn Itinerary.tidy(edit self, waiting: [Finding]) {
  claim @has_no_new_trip(old self)

  ids = waiting.map(finding => finding.stop.lamp.id)
  if @picked_id is some(id) and not ids.has(id) { @picked_id = none }
  skipped = ids.filter(id => @skipped_ids.has(id))
  @skipped_ids = if skipped.size == ids.size { Set() } else { Set.of(skipped) }
}
