import icons { Icon }
import widgets/dialog
import ./state
import ./views/house_editor { HouseEditor }
import ./views/house_picture { HousePicture }

view Page() {
  <div class="app">
    <header class="bar">
      <h1><Icon name={icons.lamp_ceiling}/><span>"Which Channel Is That Lamp"</span></h1>
      <button
        class="ghost icon"
        aria-label="Undo"
        title="Undo"
        disabled={not state.can_undo}
        on.click={state.step_back()}
      >
        <Icon name={icons.undo_2}/>
      </button>
      <button
        class="ghost icon"
        aria-label="Redo"
        title="Redo"
        disabled={not state.can_redo}
        on.click={state.step_forward()}
      >
        <Icon name={icons.redo_2}/>
      </button>
    </header>
    <main class="workspace">
      <HouseEditor/>
      <aside><HousePicture job={state.job} bulbs={Map()}/></aside>
    </main>
    <dialog.ConfirmDialog/>
  </div>
}
