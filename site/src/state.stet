// The open job, which is saved after each change, and what follows from it.
import storage
import extra/undo
import widgets/toasts
import ./confirmation { Confirmation }
import ./findings { find_all }
import ./job { Job }
import ./plan { Plan, Setting }
import ./walk

var history = undo.History<Job>.new(max_steps: 200)

live saved = storage.slot(
  "job",
  Job(),
  from_text: Job.recover,
  area: :unsent,
  on.outside_change: @history.clear(),
)

// While this is open it stands in for the saved job, which is left alone.
var practice: Job? = none

pub live is_practice = @practice is not none
pub live job = @practice else @saved.value

// The tabs share the dimmers as they do the job. They're kept apart from it, so that confirming is
// no step of Undo and isn't in a file. The practice house has dimmers of its own.
live dimmers = storage.slot("dimmers", Confirmation {})
var practice_dimmers = Confirmation {}
pub live last_confirmed = if @is_practice { @practice_dimmers } else { @dimmers.value }

// This has its own name so that the plan isn't worked out again after every answer.
live channel_count = @job.channel_count
pub live plan = Plan(@channel_count)

pub live stops = walk.stops(@job)
pub live findings = find_all(@job, @plan)
pub live to_retest = @findings.filter(finding => finding.verdict == :needs_retest)

pub live can_undo = @history.can_undo()
pub live can_redo = @history.can_redo()

// Makes a change as one step that Undo can take back. Returns false if it was refused.
pub fn change(make_change: fn(edit Job)) -> ignorable Bool {
  var changed = copy @job
  make_change(edit changed)
  if changed == @job { return true }
  @history.record(@job)
  keep(changed)
}

// Changes the place in the walk, which isn't worth a step of Undo.
pub fn move_about(make_change: fn(edit Job)) {
  var changed = copy @job
  make_change(edit changed)
  keep(changed)
}

// Returns false if there was no step to take back, or if it was refused.
pub fn step_back() -> Bool {
  var changed = copy @job
  @history.undo(edit changed) and keep(changed)
}

pub fn step_forward() {
  var changed = copy @job
  if @history.redo(edit changed) { keep(changed) }
}

// A change is meant for the job that's on the screen, so it's refused if another tab has saved a
// newer one that this tab hasn't heard of.
fn keep(changed: Job) -> ignorable Bool {
  if @is_practice {
    @practice = changed
    return true
  }

  shown = copy @job
  is_kept = @saved.change(newest => {
    if newest != shown { return false }
    newest = copy changed
    true
  })

  if not is_kept {
    @history.clear()
    say_outdated()
  }

  is_kept
}

pub fn say_outdated() {
  toasts.show(
    "The job had changed in another tab, so that wasn't done. It's up to date now.",
    kind: :warning,
  )
}

pub fn confirm(on: Setting) {
  if @is_practice { @practice_dimmers.confirm(on) } else { @dimmers.change(it => it.confirm(on)) }
}

// A tab that was frozen hasn't heard what the others have saved.
pub fn read_last_confirmed() -> Confirmation {
  @dimmers.read_again()
  @last_confirmed
}

pub fn read_job_again() { @saved.read_again() }

// Opens a practice job, or with none goes back to the saved one. Undo can't reach across this.
pub fn set_practice(job: Job?) {
  if job is none and not @is_practice { return }
  @practice = job
  @history.clear()
}
