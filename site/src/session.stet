// What the installer is doing just now, and the question that's in front of her.
import ./job { Place }
import ./plan { Setting }
import ./state
import ./walk { Stop }

pub table Step | label: Str {
  house        | "House"
  rounds       | "Rounds"
}

// One setting of the dimmers. Rounds are told apart even if they have the same channels on.
pub data Trial { on: Setting, round: Int }

pub data Question { trial: Trial, stop: Stop }

pub var step = Step.house

// The trial that she last said the dimmers were set for. It isn't saved, since they may have been
// changed by the time that the page is opened again.
var trial_on_dimmers: Trial? = none

// Her latest answer in this trial, which is read back to her.
pub var echo = ""

pub live place = walk.current_place(state.job, state.plan)

pub live question: Question? = match @step {
  :house => none
  :rounds => round_question(@place)
}

// No answer is taken until the dimmers are set for the question.
pub live are_dimmers_set = @question is some(asked) and @trial_on_dimmers == asked.trial

fn round_question(place: Place?) -> Question? {
  Place { round, lamp_id } = try place
  stop = try state.stops.first_where(stop => stop.lamp.id == lamp_id)
  Question { trial: Trial { on: state.plan.rounds[round], round }, stop }
}

pub fn go_to(step: Step) {
  @step = step
  @echo = ""
}

pub fn confirm_dimmers() {
  @trial_on_dimmers = @question?.trial
  @echo = ""
}

pub fn answer(is_lit: Bool) {
  asked = @question else return
  if not @are_dimmers_set { return }
  answered = Place { round: asked.trial.round, lamp_id: asked.stop.lamp.id }
  @echo = "{asked.stop.title()} was {if is_lit { "lit" } else { "dark" }}."
  state.change(job => walk.answer(edit job, state.plan, answered, is_lit))
}

pub fn skip() {
  skipped = @place else return
  @echo = ""
  state.move_about(job => walk.skip(edit job, state.plan, skipped))
}

pub fn go_to_round(round: Int) {
  @echo = ""
  state.move_about(job => walk.go_to_round(edit job, round))
}

pub fn go_to_lamp(lamp_id: Int) {
  round = @place?.round else return
  state.move_about(job => job.place = Place { round, lamp_id })
}

pub fn undo() {
  @echo = ""
  state.step_back()
}

pub fn redo() {
  @echo = ""
  state.step_forward()
}
