import ./job { Job, Lamp, Room }
import ./plan { Plan }
import ./verdict { Marks }
import ./wiring { Wiring }

pub fn true_marks(plan: Plan, wiring: Wiring) -> Marks {
  Map.of(plan.round_indexes(), round => (round, wiring.is_lit_by(plan.rounds[round])))
}

pub fn flipped(take marks: Marks, round: Int) -> Marks {
  marks[round] = marks.get(round) == false
  marks
}

// A lamp whose rounds were answered as its wiring would, but for the round that's numbered `slip`.
pub data Fitted { room: Text = "Hall", name: Text, wiring: Wiring, slip: Int? = none }

pub fn fitted(name: Str, feeds: [Int], slip: Int? = none) -> Fitted {
  Fitted { name, wiring: Wiring { feeds }, slip }
}

pub fn Fitted.title(self) -> Text { "{@room}, {@name}" }

// A job with forty channels, whose rounds are all answered. A lamp's id is its position.
pub fn walked_job(house: [Fitted]) -> Job {
  plan = Plan(40)
  var rooms = List<Room>()
  for id, lamp in house {
    if rooms.last()?.name != lamp.room {
      rooms.push(Room { id: house.size + rooms.size, name: lamp.room, floor: :ground })
    }

    right = true_marks(plan, lamp.wiring)
    marks = if lamp.slip is some(round) { flipped(right, round - 1) } else { right }
    rooms[rooms.size - 1].lamps.push(Lamp { id, name: lamp.name, marks })
  }

  Job { channel_count: 40, rooms }
}

// Four lamps that one joint feeds from both 9 and 22.
pub const one_joint: List<Fitted> = [
  fitted("Spot 1", [9, 22]),
  fitted("Spot 2", [9, 22]),
  fitted("Spot 3", [9, 22]),
  Fitted { ..fitted("Bulb", [9, 22]), room: "Loft" },
]

pub const one_slip: List<Fitted> = [fitted("B", [1], slip: 3)]

pub const three_slips: List<Fitted> = [
  fitted("A", [9, 22]),
  fitted("B", [1], slip: 3),
  fitted("C", [9], slip: 2),
  fitted("D", [1], slip: 1),
]

// It has no space at which a line could break.
pub const long_name = "Wohnzimmerdeckenbeleuchtungsanlagenschalterlinks"

// The lines of a CSV file, as a person would read them.
pub fn unquoted_lines(csv: Str) -> List<Text> {
  csv.replace("\u{feff}", "").replace(`"`, "").lines().map(line => Text(line))
}
