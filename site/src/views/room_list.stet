// The rooms and their lamps, which can be renamed, removed and put in walking order.
import icons { Icon }
import extra/sortable { Sortable }
import widgets/dialog
import ../job { Floor, Room }
import ../navigation
import ../state

pub view RoomList() {
  <Sortable
    class="rooms"
    items={state.job.rooms}
    id={room => room.id}
    name={room => room.name}
    label="Rooms in walking order"
    by_handle_only
    on.move={state.change(job => job.move_room(value))}
  >
    view row(room) { <RoomCard room={room}/> }
  </Sortable>
}

view RoomCard(room: Room) {
  var name = copy room.name

  task follow_name {
    restart on room.name

    @name = room.name
  }

  // The name that's kept may not be the one that was typed, if that was blank or taken.
  fn describe(floor: Floor) {
    state.change(job => job.describe_room(room.id, @name, floor))
    @name = state.job.rooms.first_where(it => it.id == room.id)?.name else ""
  }

  <div class="room">
    <header>
      <input aria-label="Name of {room.name}" value={edit @name} on.change={describe(room.floor)}/>
      <select aria-label="Floor of {room.name}" value={room.floor} on.change={describe(value)}>
        <FloorOptions/>
      </select>
      <button
        class="ghost icon"
        aria-label="Remove {room.name}"
        on.click={remove(room.id, room.name, "Its lamps' answers will be lost.")}
      >
        <Icon name={icons.trash_2}/>
      </button>
    </header>
    if not room.lamps.is_empty() { <LampChips room={room}/> }
    <MoreLamps room={room}/>
  </div>
}

view LampChips(room: Room) {
  <Sortable
    class="lamps"
    items={room.lamps}
    id={lamp => lamp.id}
    name={lamp => "{room.name}, {lamp.name}"}
    label="Lamps of {room.name}"
    flow={:across}
    on.move={state.change(job => job.move_lamp(room.id, value))}
  >
    view row(lamp) {
      <button
        class="plain lamp-name"
        aria-label="Rename {room.name}, {lamp.name}"
        on.click={navigation.show_lamp(lamp.id)}
      >
        {lamp.name}
      </button>
      <button
        class="ghost icon small"
        aria-label="Remove {room.name}, {lamp.name}"
        on.click={remove(lamp.id, "{room.name}, {lamp.name}", "Its answers will be lost.")}
      >
        <Icon name={icons.x}/>
      </button>
    }
  </Sortable>
}

// `id` is a room's or a lamp's, and `loss` is what she's told if that has answers.
action remove(id: Int, name: Text, loss: Text) {
  skip if running

  if state.job.would_lose_answers(id) and not await confirm_removal(name, loss) { return }
  state.change(job => job.remove(id))
}

// Her yes is about the house as it was. If another tab has changed that meanwhile, the same id may
// stand for other answers.
fn confirm_removal(name: Str, loss: Str) -> Bool {
  shown = copy state.job.rooms
  if not await dialog.confirm(
    "Remove {name}?",
    detail: loss,
    accept: "Remove",
    is_destructive: true,
  ) {
    return false
  }

  if state.job.rooms != shown { state.say_outdated() }
  state.job.rooms == shown
}

// Lamps are added on Enter or on leaving the field, so that none is left typed in but not listed.
view MoreLamps(room: Room) {
  var typed = ""

  fn add() {
    if state.change(job => job.add_lamps(room.id, @typed)) { @typed = "" }
  }

  <input
    aria-label="More lamps for {room.name}"
    placeholder="Add lamps…"
    enterkeyhint="done"
    value={edit @typed}
    on.keydown.enter.prevent={add()}
    on.change={add()}
  />
}

pub view FloorOptions() {
  for floor in Floor.all { <option value={floor.name}>{floor.label}</option> }
}
