import icons { Icon }
import widgets/dialog
import widgets/tabs
import widgets/toasts
import ./commands
import ./itinerary { Itinerary }
import ./job { Job, Lamp }
import ./navigation { Step }
import ./practice
import ./session
import ./state
import ./trip { Trip }
import ./views/channel_count_field { submit_channel_count }
import ./views/house_editor { HouseEditor }
import ./views/house_picture { HousePicture }
import ./views/lamp_dialog { LampDialog }
import ./views/retests { Retests, RetestsPicture }
import ./views/rounds { Rounds, RoundsPicture }
import ./views/schedule_sheet { ScheduleSheet }
import ./views/verdict_picture { SchedulePicture }
import ./views/welcome { Welcome }

// Every answer of the installer's is taken in one place, which checks that the dimmers are set.
claim never uses Lamp.mark except [session.answer, practice.fill_in]
claim never uses Lamp.add_retest except [session.answer]

// It goes by what the tabs have saved of the dimmers, and not by what this one has heard.
claim before session.keep_answer(_, _, _, confirmed) {
  state.read_last_confirmed() returned confirmed
}

// A round or a trip is confirmed, and a trip's answers are erased, only when she says so.
claim never uses Itinerary.confirm_round except [session.confirm_dimmers]
claim never uses Itinerary.confirm_trip except [session.confirm_dimmers]
claim never uses Trip.erase_answers except [session.restart_trip]

// A room or a lamp that has an answer is removed only when she has said yes.
claim before Job.remove(job, id) {
  not job.would_lose_answers(id) or dialog.confirm returned true
}

// A lamp is accepted only by its button.
claim never uses Job.accept except [session.accept]

// The helper's answers are made up, so they must never get into a real job.
claim never uses practice.fill_in except [session.let_helper_walk]

// On a phone, the button that leads on is often a long way below what it leads to.
task start_at_the_top {
  restart on navigation.step

  Window.scroll("html", 0, 0)
}

task keep_question_in_view {
  restart on session.question?.trial, session.are_dimmers_set

  Window.scroll_into_view("question-title")
}

view Page() {
  <div class="app" on.keydown={commands.press(event)}>
    <header class="bar">
      <h1>
        <button class="plain" on.click={navigation.show_welcome()}>
          <Icon name={icons.lamp_ceiling}/>"Which Channel Is That Lamp"
        </button>
      </h1>
      if navigation.step is not none { <UndoButtons/> }
    </header>
    <main>
      if state.is_practice {
        <p class="practice-notice screen-only">
          "This is the practice house, and nothing here is saved. "
          <button class="link" on.click={navigation.open_own_job()}>"Go to my house"</button>
        </p>
      }
      if navigation.step is some(step) { <Steps current={step}/> } else { <Welcome/> }
    </main>
    if navigation.shown_finding is some(finding) { <LampDialog finding={finding}/> }
    <dialog.ConfirmDialog/>
    <toasts.ToastList/>
  </div>
}

view UndoButtons() {
  <button
    class="ghost icon"
    aria-label="Undo"
    title="Undo"
    disabled={not state.can_undo}
    on.click={session.perform(:undo)}
  >
    <Icon name={icons.undo_2}/>
  </button>
  <button
    class="ghost icon"
    aria-label="Redo"
    title="Redo"
    disabled={not state.can_redo}
    on.click={session.perform(:redo)}
  >
    <Icon name={icons.redo_2}/>
  </button>
}

view Steps(current: Step) {
  fn select(step: Step) {
    if current == :house and step != :house and not submit_channel_count() { return }
    navigation.go_to(step)
  }

  <tabs.Tabs
    id="steps"
    class="steps"
    aria-label="Steps"
    items={Step.all}
    selected={current}
    on.select={select(value)}
  >
    view label(step) {
      <span class="step-{step.name}">{step.label}</span>
      if step == :retests and not state.to_retest.is_empty() {
        <span class="badge warning">"{state.to_retest.size}"</span>
      }
    }
  </tabs.Tabs>
  <tabs.Panel id="steps" class="workspace" tabindex="-1">
    match current {
      :house => {
        <HouseEditor/>
        <aside>
          <HousePicture job={state.job} bulbs={Map()} on.pick={navigation.show_lamp(value)}/>
        </aside>
      }
      :rounds => {
        <Rounds/>
        <aside><RoundsPicture/></aside>
      }
      :retests => {
        <Retests/>
        <aside><RetestsPicture/></aside>
      }
      :schedule => {
        <ScheduleSheet/>
        <aside><SchedulePicture/></aside>
      }
    }
  </tabs.Panel>
}
