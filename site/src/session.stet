// The question that's in front of the installer, and what she can do about it.
import widgets/toasts
import ./confirmation { Confirmation }
import ./echo
import ./findings { headline }
import ./itinerary { Itinerary }
import ./job { Job, Place }
import ./navigation { Step }
import ./practice
import ./question { Question, file_answer, round_question }
import ./state
import ./trip { Trip }
import ./walk

pub var itinerary = Itinerary()

pub live place = walk.current_place(state.job, state.plan)

pub live question: Question? = match navigation.step {
  some(:rounds) => if @place is some(at) {
    round_question(state.stops, state.plan, at)
  } else {
    none
  }
  some(:retests) => @itinerary.question(state.to_retest, state.plan)
  else => none
}

pub live trip: Trip? = if navigation.step == :retests {
  @itinerary.trip(state.to_retest, state.plan)
} else {
  none
}

// No answer is taken until the dimmers are set for the question.
pub live are_dimmers_set =
  @question is some(asked) and @itinerary.is_set_for(asked, state.last_confirmed)

task keep_itinerary_current {
  restart on state.last_confirmed, state.job, @question?.trial, navigation.step

  (shown, is_at_retests) = (@question?.trial, navigation.step == :retests)
  if @itinerary.is_confirmation_over(state.last_confirmed, state.job, shown, is_at_retests) {
    @itinerary.end_confirmation()
  }

  @itinerary.tidy(state.to_retest)
}

// In another house, the same ids stand for other lamps.
task forget_the_other_house {
  restart on state.is_practice

  @itinerary = Itinerary()
}

// Each of these ends the echo of the one before. Picking a lamp doesn't, so it isn't one of them.
pub type Deed =
  | confirm_dimmers
  | answer(is_lit: Bool)
  | skip
  | skip_retest(lamp_id: Int)
  | go_to_round(Int)
  | restart_trip
  | accept(walk.Stop, channel: Int)
  | let_helper_walk(rounds: List<Int>)
  | undo
  | redo

pub fn perform(deed: Deed) {
  echo.clear()
  match deed {
    :confirm_dimmers => confirm_dimmers()
    :answer(is_lit) => answer(is_lit)
    :skip => skip()
    :skip_retest(lamp_id) => skip_retest(lamp_id)
    :go_to_round(round) => state.move_about(job => walk.go_to_round(edit job, round))
    :restart_trip => restart_trip()
    :accept(stop, channel) => accept(stop, channel)
    :let_helper_walk(rounds) => let_helper_walk(rounds)
    :undo => undo()
    :redo => state.step_forward()
  }
}

fn confirm_dimmers() {
  trial = copy @question?.trial else return
  state.confirm(trial.on)
  match trial.kind {
    :round(round) => @itinerary.confirm_round(state.last_confirmed, round)
    :retest(_, _, _) => {
      shown = copy @trip else panic("every retest has a trip")
      @itinerary.confirm_trip(state.last_confirmed, shown, state.job)
    }
  }
}

fn answer(is_lit: Bool) {
  asked = copy @question else return
  if not @are_dimmers_set { return }
  last = state.read_last_confirmed()
  if not @itinerary.is_set_for(asked, last) { return refuse_answer() }
  retested = retested_count()
  if not state.change(job => keep_answer(edit job, asked, is_lit, last)) { return }
  echo.say("{asked.stop.title()} was {if is_lit { "lit" } else { "dark" }}.")
  if retested_count() < retested { echo.add("Its retests were erased.") }
  if asked.trial.kind is :retest(lamp_id, _, _) {
    @itinerary.note_answer(state.job, state.to_retest)
    echo_if_settled(lamp_id)
  }
}

// If this tab missed the dimmers' changing, it may be asking about an old job too.
fn refuse_answer() {
  state.read_job_again()
  toasts.show(
    "The dimmers were changed in another tab, so that answer wasn't taken. Set them again.",
    kind: :warning,
  )
}

fn keep_answer(edit job: Job, asked: Question, is_lit: Bool, last: Confirmation) {
  // The setting is the one that any tab confirmed last, and no other has come since this tab did.
  proved require last.on == asked.trial.on and @itinerary.confirmed_record() == last
  proved require if asked.trial.kind is :round(round) {
    @itinerary.confirmed_round() == round
  } else {
    @itinerary.confirmed_trip() is some(confirmed)
      and confirmed.on == asked.trial.on
      and any stop in confirmed.stops { stop.lamp == asked.stop.lamp }
  }

  claim before file_answer(_, _, filed, was_lit) {
    was_lit == is_lit and filed.trial == asked.trial
  }

  file_answer(edit job, state.plan, asked, is_lit)
}

fn retested_count() -> Int { state.stops.count(stop => not stop.lamp.retests.is_empty()) }

fn echo_if_settled(lamp_id: Int) {
  finding = state.findings.first_where(it => it.stop.lamp.id == lamp_id) else return
  if finding.verdict != :needs_retest { echo.add("That settles it. {headline(finding.verdict)}.") }
}

fn skip() {
  asked = copy @question else return
  match asked.trial.kind {
    :round(round) => {
      skipped = Place { round, lamp_id: asked.stop.lamp.id }
      state.move_about(job => walk.skip(edit job, state.plan, skipped))
    }
    :retest(lamp_id, _, _) => skip_retest(lamp_id)
  }
}

fn skip_retest(lamp_id: Int) {
  claim never uses state.change
  claim never uses state.move_about
  claim never uses state.step_back
  claim never uses state.step_forward

  @itinerary.skip(lamp_id, state.to_retest)
}

fn restart_trip() {
  latest = @itinerary.trip_to_restart() else return
  count = state.stops.count(stop => latest.has_answered(stop.lamp))
  if not state.change(job => latest.erase_answers(edit job)) { return }
  @itinerary.note_restart()
  echo.say("That trip's {count.with_noun("answer was", "answers were")} erased.")
}

fn accept(stop: walk.Stop, channel: Int) {
  if not state.change(job => job.accept(state.plan, stop.lamp.id, channel)) { return }
  echo.say("{stop.title()} was accepted on channel {channel}.")
}

fn let_helper_walk(rounds: [Int]) {
  if not state.is_practice { panic("only the practice house has a helper") }
  retested = retested_count()
  state.change(job => practice.fill_in(edit job, state.plan, rounds))
  erased = retested - retested_count()
  if erased > 0 {
    echo.say("The retests of {erased.with_noun("lamp", "lamps")} were erased.")
  }
}

fn undo() {
  before = copy state.job
  if state.step_back() { @itinerary.note_undo(before, state.job) }
}

pub fn go_to_lamp(lamp_id: Int) {
  round = @place?.round else return
  state.move_about(job => job.place = Place { round, lamp_id })
}

// A lamp that needs no retest has its details shown instead.
pub fn go_to_retest(lamp_id: Int) {
  if waiting_stop(lamp_id) is some(stop) {
    @itinerary.pick(stop)
  } else {
    navigation.show_lamp(lamp_id)
  }
}

fn waiting_stop(lamp_id: Int) -> walk.Stop? {
  state.to_retest.first_where(finding => finding.stop.lamp.id == lamp_id)?.stop
}

pub fn restart_round(round: Int) {
  state.change(job => walk.restart_round(edit job, round))
  start_afresh(:rounds)
}

// This is for a lamp that has been repaired, whose old answers no longer say anything about it.
pub fn walk_again(lamp_id: Int) {
  state.change(job => {
    job.change_lamp(lamp_id, lamp => lamp.forget_answers())
    job.place = Place { round: 0, lamp_id }
  })

  start_afresh(:rounds)
}

// Takes back a lamp's retests, or the acceptance that stood in for them.
pub fn retest_again(lamp_id: Int) {
  state.change(job => job.change_lamp(lamp_id, lamp => lamp.reopen()))
  start_afresh(:retests)
  if waiting_stop(lamp_id) is some(stop) { @itinerary.pick(stop) }
}

pub fn replace_job(other: Job) {
  state.change(job => job = copy other)
  @itinerary = Itinerary()
  start_afresh(navigation.step_due())
}

// Whatever is started again needs a new confirmation, even if its setting is the same.
fn start_afresh(step: Step) {
  @itinerary.end_confirmation()
  navigation.start_at(step)
}
