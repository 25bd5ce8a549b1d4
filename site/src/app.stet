import icons { Icon }
import widgets/dialog
import widgets/tabs
import ./commands
import ./session { Step }
import ./state
import ./views/house_editor { HouseEditor }
import ./views/house_picture { HousePicture }
import ./views/lamp_dialog { LampDialog }
import ./views/retests { Retests, RetestsPicture }
import ./views/rounds { Rounds, RoundsPicture }
import ./views/schedule_picture { SchedulePicture }
import ./views/schedule_sheet { ScheduleSheet }

view Page() {
  <div class="app" on.keydown={commands.press(event)}>
    <header class="bar">
      <h1><Icon name={icons.lamp_ceiling}/><span>"Which Channel Is That Lamp"</span></h1>
      <UndoButtons/>
    </header>
    <main><Steps/></main>
    if session.shown_finding is some(finding) { <LampDialog finding={finding}/> }
    <dialog.ConfirmDialog/>
  </div>
}

view UndoButtons() {
  <button
    class="ghost icon"
    aria-label="Undo"
    title="Undo"
    disabled={not state.can_undo}
    on.click={session.undo()}
  >
    <Icon name={icons.undo_2}/>
  </button>
  <button
    class="ghost icon"
    aria-label="Redo"
    title="Redo"
    disabled={not state.can_redo}
    on.click={session.redo()}
  >
    <Icon name={icons.redo_2}/>
  </button>
}

view Steps() {
  <tabs.Tabs
    id="steps"
    class="steps"
    aria-label="Steps"
    items={Step.all}
    selected={session.step}
    on.select={session.go_to(value)}
  >
    view label(step) {
      {step.label}
      if step == :retests and not state.to_retest.is_empty() {
        <span class="badge warning">"{state.to_retest.size}"</span>
      }
    }
  </tabs.Tabs>
  <tabs.Panel id="steps" class="workspace">
    match session.step {
      :house => {
        <HouseEditor/>
        <aside>
          <HousePicture job={state.job} bulbs={Map()} on.pick={session.show_lamp(value)}/>
        </aside>
      }
      :rounds => {
        <Rounds/>
        <aside><RoundsPicture/></aside>
      }
      :retests => {
        <Retests/>
        <aside><RetestsPicture/></aside>
      }
      :schedule => {
        <ScheduleSheet/>
        <aside><SchedulePicture/></aside>
      }
    }
  </tabs.Panel>
}
