// One house: its channels, its rooms in walking order, and what's been seen of each lamp.
import json { Json }
import unicode
import extra/sortable/moves { Move }
import ./names { are_own_names, lamp_names, mended_names, unused_name }
import ./plan { ChannelCount, Plan, Setting, rounds_needed }
import ./verdict { Marks, acceptable_channel, fits }
import ./wiring { Answer }

part job/answers, job/editing, job/reading

// These go from the lowest to the highest.
pub table Floor | label: Str {
  outside       | "Outside"
  basement      | "Basement"
  ground        | "Ground floor"
  first         | "First floor"
  second        | "Second floor"
  third         | "Third floor"
  attic         | "Attic"
}

pub data Lamp {
  key id: Int,
  name: Text,
  marks: Marks = Map(),
  retests: List<Answer> = [],
  accepted_channel: Int? = none,
}

pub data Room { key id: Int, name: Text, floor: Floor, lamps: List<Lamp> = [] }

// One question of the walk, which is whether this lamp is lit in this round.
pub data Place { round: Int, lamp_id: Int }

// `place` is where the installer has got to. It's kept here so that Undo and a reload restore it.
pub data Job {
  name: Text = "",
  channel_count: ChannelCount,
  rooms: List<Room>,
  place: Place? = none,
}

Floor is Json
Lamp is Json
Room is Json
Place is Json
Job is Json

pub fn Job.new() -> Job { Job { channel_count: 40, rooms: [] } }

pub fn Job.file_name(self, extension: Str) -> Text {
  "{if @name.is_blank() { "Lighting channels" } else { @name }}.{extension}"
}

pub fn Job.lamps(self) -> List<Lamp> { @rooms.flat_map(room => room.lamps) }

fn Job.ids(self) -> List<Int> { @rooms.map(room => room.id) + @lamps().map(lamp => lamp.id) }

// A file can have any ids, so there may be none above the highest.
fn unused_id(taken: [Int]) -> Int {
  claim not taken.has(result)
  claim never panics

  highest = taken.max() else 0
  if highest < Int.max_value() { return highest + 1 }
  for id in 0..=taken.size {
    if not taken.has(id) { return id }
  }

  proof pigeonhole(range_list(0, taken.size + 1), id => id, taken)
  panic("one of these ids has to be free")
}

// Replaces every lamp with what `remake` gives for it.
pub fn Job.map_lamps(edit self, remake: fn(Lamp) -> Lamp) {
  @rooms = @rooms.map(room => Room { ..room, lamps: room.lamps.map(remake) })
}

pub fn Job.change_lamp(edit self, lamp_id: Int, change: fn(edit Lamp)) {
  claim identical(self, Job { ..old self, rooms: @rooms }) and @rooms.size == old @rooms.size
  claim every r, room in old @rooms {
    identical(@rooms[r], Room { ..room, lamps: @rooms[r].lamps })
      and @rooms[r].lamps.size == room.lamps.size
      and every l, lamp in room.lamps {
        identical(@rooms[r].lamps[l], if lamp.id == lamp_id { changed(lamp, change) } else { lamp })
      }
  }

  @map_lamps(lamp => if lamp.id == lamp_id { changed(lamp, change) } else { lamp })
}

fn changed(take lamp: Lamp, change: fn(edit Lamp)) -> Lamp {
  change(edit lamp)
  lamp
}

// Whether two jobs differ in nothing but their answers and the place in the walk.
pub spec fn Job.has_same_house_as(self, other: Job) -> Bool {
  @name == other.name
    and @channel_count == other.channel_count
    and @rooms.size == other.rooms.size
    and every r, room in other.rooms {
      identical(@rooms[r], Room { ..room, lamps: @rooms[r].lamps })
        and @rooms[r].lamps.size == room.lamps.size
        and every l, lamp in room.lamps {
          @rooms[r].lamps[l].id == lamp.id and @rooms[r].lamps[l].name == lamp.name
        }
    }
}
