// The house at night, cut open, with each lamp hanging in its room.
import ../job { Floor, Job, Lamp, Room }

pub type Glow = unknown | lit | dark

pub fn glow_of(is_lit: Bool?) -> Glow {
  match is_lit {
    some(true) => :lit
    some(false) => :dark
    none => :unknown
  }
}

// How to draw one lamp. `tag` is written under it, and `note` is what a screen reader is told.
pub data Bulb { glow: Glow = :unknown, tag: Text = "", note: Text = "", is_trouble: Bool = false }

// `bulbs` goes by the lamps' ids, and `current` is the id of the lamp to point out.
pub view HousePicture(job: Job, bulbs: Map<Int, Bulb>, current: Int? = none, on.pick: Int) {
  live floors = Floor.all.reversed().filter(floor => job.rooms.any(room => room.floor == floor))

  <div class="night" role="group" aria-label="The house">
    <div class="roof"></div>
    if @floors.is_empty() {
      <div class="floor"><p class="vacant">"Your rooms will appear here."</p></div>
    }
    for floor in @floors key floor {
      <div class="floor floor-{floor.name}" role="group" aria-label={floor.label}>
        for room in job.rooms.filter(room => room.floor == floor) {
          <RoomPicture room={room} bulbs={bulbs} current={current} on.pick={on.pick(value)}/>
        }
      </div>
    }
  </div>
}

view RoomPicture(room: Room, bulbs: Map<Int, Bulb>, current: Int?, on.pick: Int) {
  <div class="room" style.flex-grow="{room.lamps.size + 1}">
    <div class="ceiling">
      for lamp in room.lamps {
        bulb = bulbs.get(lamp.id) else Bulb {}
        <button
          class="plain lamp"
          class.trouble={bulb.is_trouble}
          data-glow={bulb.glow.name}
          aria-current={current == lamp.id}
          aria-label={label(room, lamp, bulb)}
          title={lamp.name}
          on.click={on.pick(lamp.id)}
        >
          <Pendant glow={bulb.glow}/>
          <span class="tag">{bulb.tag}</span>
        </button>
      }
    </div>
    <span class="room-name">{room.name}</span>
  </div>
}

fn label(room: Room, lamp: Lamp, bulb: Bulb) -> Text {
  "{room.name}, {lamp.name}" + if bulb.note.is_empty() { "" } else { ": {bulb.note}" }
}

pub view Pendant(glow: Glow) {
  <svg class="pendant pendant-{glow.name}" viewBox="0 0 32 36" aria-hidden="true">
    <path class="beam" d="M6 23h20l13 30H-7z"/>
    <path class="cord" d="M16 0v11"/>
    <circle class="bulb" cx="16" cy="24" r="5"/>
    <path class="shade" d="M5 23a11 12 0 0 1 22 0z"/>
  </svg>
}
