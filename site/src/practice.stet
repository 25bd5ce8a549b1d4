// A made-up house whose wiring is known, so that the page can be tried without a ladder.
import ./job { Floor, Job, Lamp, Room }
import ./plan { ChannelCount, Plan }
import ./wiring { Wiring }

data Fitting { floor: Floor, room: Text, name: Text, wiring: Wiring }

fn on(floor: Floor, room: Str, name: Str, feeds: [Int]) -> Fitting {
  Fitting { floor, room, name, wiring: Wiring { feeds } }
}

// A lamp's id is its position here.
const fittings: List<Fitting> = [
  on(:ground, "Hall", "Lantern", [17]),
  on(:ground, "Hall", "Stair light", [9, 22]),
  on(:ground, "Kitchen", "Island pendant", [1]),
  on(:ground, "Kitchen", "Spot 1", [31]),
  on(:ground, "Kitchen", "Spot 2", [31]),
  on(:ground, "Kitchen", "Spot 3", [31]),
  on(:ground, "Living room", "Chandelier", [12]),
  on(:ground, "Living room", "Left sconce", [4]),
  on(:ground, "Living room", "Right sconce", [4]),
  on(:first, "Landing", "Pendant", [26]),
  on(:first, "Bedroom", "Ceiling light", [35]),
  on(:first, "Bedroom", "Left reading lamp", [7]),
  on(:first, "Bedroom", "Right reading lamp", [19]),
  on(:first, "Bathroom", "Mirror light", [28]),
  on(:first, "Bathroom", "Shower spot", []),
  on(:second, "Study", "Desk pendant", [40]),
  on(:second, "Study", "Bookcase strip", [14]),
  on(:second, "Playroom", "Paper moon", [23]),
  on(:second, "Playroom", "Night light", [38]),
  Fitting {
    floor: :second,
    room: "Playroom",
    name: "Cupboard bulb",
    wiring: Wiring { is_always_live: true },
  },
]

// The helper gets the bedroom's ceiling light wrong in the fourth round, to show a slip being
// caught.
const slipped_lamp = 10
const slipped_round = 3

pub fn practice_job() -> Job {
  var rooms = List<Room>()
  for id, fitting in fittings {
    if rooms.last()?.name != fitting.room {
      rooms.push(Room { id: fittings.size + rooms.size, name: fitting.room, floor: fitting.floor })
    }

    rooms[rooms.size - 1].lamps.push(Lamp { id, name: fitting.name })
  }

  Job { name: "The practice house", channel_count: 40, rooms }
}

// The house can be edited, so there's a wiring for any lamp and any number of channels.
pub fn wiring_of(lamp_id: Int, channel_count: ChannelCount) -> Wiring {
  planted = fittings.get(lamp_id)?.wiring else Wiring { feeds: [lamp_id] }
  Wiring { ..planted, feeds: planted.feeds.map(channel => (channel - 1) % channel_count + 1) }
}

// Gives every answer that's missing from these rounds, as a helper who slips once would.
pub fn fill_in(edit job: Job, plan: Plan, rounds: [Int]) {
  for edit room in job.rooms {
    for edit lamp in room.lamps {
      wiring = wiring_of(lamp.id, plan.channel_count)
      for round in rounds {
        is_slip = lamp.id == slipped_lamp and round == slipped_round
        if not lamp.marks.has(round) {
          lamp.mark(plan, round, wiring.is_lit_by(plan.rounds[round]) != is_slip)
        }
      }
    }
  }

  job.place = none
}
