// The first step, in which the installer counts the channels and lists the lamps by room.
import icons { Icon }
import widgets/dialog
import ../job { Floor }
import ../navigation
import ../plan { ChannelCount }
import ../state
import ./job_tools { JobTools }
import ./room_list { FloorOptions, RoomList }

data Draft { name: Text = "", floor: Floor = :ground, lamps: Text = "" }

// The room that's being typed in is kept here, so that it outlasts a look at another step. Each
// house has its own, so that nothing that's typed for one ends up in the other.
var own_draft = Draft {}
var practice_draft = Draft {}

// What's in the channels field, while that's on the page.
var typed_count = "{state.job.channel_count}"
live count = read_count(@typed_count)

// She may go on only with the number of channels that the field shows, or the rounds would be for
// another. Until then, this shows her what's in the way.
pub fn may_leave_house() -> Bool {
  if @count is none {
    point_out_count()
    return false
  }

  // A tap doesn't always take the focus from the field, so it may not have reported its change.
  apply_count()
  @count == state.job.channel_count
}

pub view HouseEditor() {
  if state.is_practice {
    <Editor draft={edit @practice_draft}/>
  } else {
    <Editor draft={edit @own_draft}/>
  }
}

view Editor(edit draft: Draft) {
  fn add_typed_room() {
    if @draft.name.is_blank() { return }
    if state.change(job => job.add_room(@draft.name, @draft.floor, @draft.lamps)) {
      @draft = Draft { floor: @draft.floor }
    }
  }

  // A room that has been typed in was meant to be walked, even if Add wasn't pressed.
  fn go_to_rounds() {
    if not may_leave_house() { return }
    add_typed_room()
    navigation.go_to(:rounds)
  }

  <div class="stack editor">
    <section class="stack">
      <h2>"The dimmers"</h2>
      <div class="fields">
        <label>
          "Job name"
          <input
            placeholder="14 Alder Road"
            value={state.job.name}
            on.change={state.change(job => job.name = value.trim())}
          />
        </label>
        <ChannelCountField/>
      </div>
      <p class="muted" id="plan-summary">
        "{state.job.channel_count.with_noun("channel takes", "channels take")} "
        <strong>"{state.plan.rounds.size} rounds"</strong>
        ", of which {state.plan.spare_rounds()} are spare ones that catch mistakes."
      </p>
    </section>
    <section class="stack">
      <hgroup>
        <h2>"The lamps"</h2>
        <p>"List the rooms in the order that you'll walk them. Drag to change the order."</p>
      </hgroup>
      if not state.job.rooms.is_empty() { <RoomList/> }
      <NewRoom draft={edit @draft} on.add={add_typed_room()}/>
    </section>
    if not state.stops.is_empty() {
      <button class="primary" on.click={go_to_rounds()}>"Go to the rounds"</button>
    }
    if not state.is_practice { <JobTools/> }
  </div>
}

view ChannelCountField() {
  task follow_count {
    restart on state.job.channel_count

    @typed_count = "{state.job.channel_count}"
  }

  <label id="channels-field">
    "Channels"
    <input
      id="channels"
      inputmode="numeric"
      aria-label="Channels"
      aria-invalid={@count is none}
      value={edit @typed_count}
      on.change={apply_count()}
    />
    if @count is none { <small class="danger" role="alert">"Enter 1 to 150."</small> }
  </label>
}

action point_out_count() {
  restart if running

  // An arrow key in the tabs moves the focus too, so this has to come after that.
  await next_draw()
  Window.focus("channels")
  Window.scroll_into_view("channels-field")
}

action apply_count() {
  skip if running

  wanted = @count else return
  if wanted == state.job.channel_count { return }
  if state.job.has_answers() and not await is_sure() {
    @typed_count = "{state.job.channel_count}"
    return
  }

  state.change(job => job.set_channel_count(wanted))
}

fn read_count(text: Str) -> ChannelCount? { ChannelCount.of(try text.trim().to_int()) }

fn is_sure() -> Bool {
  await dialog.confirm(
    "Change the number of channels?",
    detail: "The rounds will be different, so the answers that you've given will be erased.",
    accept: "Erase answers",
    is_destructive: true,
  )
}

view NewRoom(edit draft: Draft, on.add) {
  fn add() {
    on.add()
    Window.focus("new-room")
  }

  <form class="card new-room" aria-label="New room" on.submit={add()}>
    <div class="fields">
      <label>"Room" <input id="new-room" placeholder="Kitchen" value={edit @draft.name}/></label>
      <label>
        "Floor" <select aria-label="Floor" value={edit @draft.floor}><FloorOptions/></select>
      </label>
    </div>
    <label>
      "Lamps"
      <input aria-label="Lamps" placeholder="Island pendant, Spot x4" value={edit @draft.lamps}/>
      <small>"Put commas between them. “Spot x4” makes Spot 1 to Spot 4."</small>
    </label>
    <footer>
      <button disabled={@draft.name.is_blank()}><Icon name={icons.plus}/>"Add room"</button>
    </footer>
  </form>
}
