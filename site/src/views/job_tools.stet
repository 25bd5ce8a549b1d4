// What can be done with the job as a whole: keeping it in a file, opening another, or starting
// over.
import browser
import icons { Icon }
import json
import uploads
import widgets/dialog
import widgets/toasts
import ../job { Job }
import ../session
import ../state

pub view JobTools() {
  <section class="stack tools">
    <h2>"This job"</h2>
    <div class="row">
      <button on.click={save()}><Icon name={icons.save}/>"Save to a file"</button>
      <uploads.FileButton
        accept=".json"
        multiple={false}
        on.files={for file in value { open(file) }}
      >
        <Icon name={icons.folder_open}/>"Open a file"
      </uploads.FileButton>
      <button disabled={not state.job.has_answers()} on.click={erase_answers()}>
        "Erase the answers"
      </button>
      <button disabled={state.job == Job()} on.click={start_over()}>"Start a new job"</button>
    </div>
  </section>
}

fn save() {
  Files.download(File([json.encode(state.job)], state.job.file_name("json")))
}

action open(file: File) {
  skip if running

  opened = Job.read(await Files.read_text(file) else "") else {
    toasts.show("That isn't a job that this page saved.", kind: :error)
    return
  }

  if state.job != Job() and not await may_replace("Open this job instead?", "Open it") { return }
  session.replace_job(opened)
}

action start_over() {
  skip if running

  if await may_replace("Start a new job?", "Start over") { session.replace_job(Job()) }
}

fn may_replace(question: Str, accept: Str) -> Bool {
  await dialog.confirm(
    question,
    detail: "This browser keeps one job at a time. To keep the one that's open, save it to a file first.",
    accept: accept,
    is_destructive: true,
  )
}

action erase_answers() {
  skip if running

  is_sure = await dialog.confirm(
    "Erase every answer?",
    detail: "The rooms and lamps will stay.",
    accept: "Erase answers",
    is_destructive: true,
  )

  if not is_sure { return }
  var erased = copy state.job
  erased.forget_answers()
  session.replace_job(erased)
}
