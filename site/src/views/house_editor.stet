// The first step, in which the installer counts the channels and lists the lamps by room.
import icons { Icon }
import ../job { Floor }
import ../navigation
import ../state
import ./channel_count_field { ChannelCountField, submit_channel_count }
import ./job_tools { JobTools }
import ./room_list { FloorOptions, RoomList }

data Draft { name: Text = "", floor: Floor = :ground, lamps: Text = "" }

// The room that's being typed in is kept here, so that it outlasts a look at another step. Each
// house has its own, so that nothing that's typed for one ends up in the other.
var own_draft = Draft {}
var practice_draft = Draft {}

pub view HouseEditor() {
  if state.is_practice {
    <Editor draft={edit @practice_draft}/>
  } else {
    <Editor draft={edit @own_draft}/>
  }
}

view Editor(edit draft: Draft) {
  fn add_typed_room() {
    if @draft.name.is_blank() { return }
    if state.change(job => job.add_room(@draft.name, @draft.floor, @draft.lamps)) {
      @draft = Draft { floor: @draft.floor }
    }
  }

  // A room that has been typed in was meant to be walked, even if Add wasn't pressed.
  fn go_to_rounds() {
    if not submit_channel_count() { return }
    add_typed_room()
    navigation.go_to(:rounds)
  }

  <div class="stack editor">
    <section class="stack">
      <h2>"The dimmers"</h2>
      <div class="fields">
        <label>
          "Job name"
          <input
            placeholder="14 Alder Road"
            value={state.job.name}
            on.change={state.change(job => job.name = value.trim())}
          />
        </label>
        <ChannelCountField/>
      </div>
      <p class="muted" id="plan-summary">
        "{state.job.channel_count.with_noun("channel takes", "channels take")} "
        <strong>"{state.plan.rounds.size} rounds"</strong>
        ", of which {state.plan.spare_rounds()} are spare ones that catch mistakes."
      </p>
    </section>
    <section class="stack">
      <hgroup>
        <h2>"The lamps"</h2>
        <p>"List the rooms in the order that you'll walk them. Drag to change the order."</p>
      </hgroup>
      if not state.job.rooms.is_empty() { <RoomList/> }
      <NewRoom draft={edit @draft} on.add={add_typed_room()}/>
    </section>
    if not state.stops.is_empty() {
      <button class="primary" on.click={go_to_rounds()}>"Go to the rounds"</button>
    }
    if not state.is_practice { <JobTools/> }
  </div>
}

view NewRoom(edit draft: Draft, on.add) {
  fn add() {
    on.add()
    Window.focus("new-room")
  }

  <form class="card new-room" aria-label="New room" on.submit={add()}>
    <div class="fields">
      <label>"Room" <input id="new-room" placeholder="Kitchen" value={edit @draft.name}/></label>
      <label>
        "Floor" <select aria-label="Floor" value={edit @draft.floor}><FloorOptions/></select>
      </label>
    </div>
    <label>
      "Lamps"
      <input aria-label="Lamps" placeholder="Island pendant, Spot x4" value={edit @draft.lamps}/>
      <small>"Put commas between them. “Spot x4” makes Spot 1 to Spot 4."</small>
    </label>
    <footer>
      <button disabled={@draft.name.is_blank()}><Icon name={icons.plus}/>"Add room"</button>
    </footer>
  </form>
}
