// Which house, which step and which lamp's details are on the screen.
import ./echo
import ./job { Job }
import ./practice
import ./state

pub table Step | label: Str {
  house        | "House"
  rounds       | "Rounds"
  retests      | "Retests"
  schedule     | "Schedule"
}

// This is none on the welcome screen, which someone with a job under way goes straight past.
pub var step: Step? = if state.job == Job() { none } else { step_due() }

// The lamp whose details are open.
var shown_lamp: Int? = none
pub live shown_finding = state.findings.first_where(it => it.stop.lamp.id == @shown_lamp)

pub fn step_due() -> Step {
  if not state.job.has_answers() { return :house }
  if state.findings.any(finding => finding.verdict == :unfinished) { return :rounds }
  if state.to_retest.is_empty() { :schedule } else { :retests }
}

pub fn go_to(step: Step) {
  @step = step
  echo.clear()
}

// Goes to a step with no lamp's details open.
pub fn start_at(step: Step) {
  close_lamp()
  go_to(step)
}

pub fn open_own_job() {
  state.set_practice(none)
  start_at(step_due())
}

pub fn open_practice() {
  state.set_practice(practice.practice_job())
  start_at(:rounds)
}

pub fn show_welcome() {
  state.set_practice(none)
  @step = none
}

pub fn show_lamp(lamp_id: Int) {
  @shown_lamp = lamp_id
  echo.clear()
}

pub fn close_lamp() { @shown_lamp = none }
