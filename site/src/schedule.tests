import ./job { Lamp }
import ./walk { Stop }

fn finding(name: Str, verdict: Verdict) -> Finding {
  Finding {
    stop: Stop { lamp: Lamp { id: 1, name }, room_id: 2, room: "Hall", floor: :ground },
    verdict,
  }
}

fn hall() -> List<Finding> {
  [
    finding("Lantern", :on_channel(4)),
    finding("Blown", :always_dark),
    finding("Stairs", :crossed([1, 4])),
    finding("Waiting", :needs_retest),
    finding("Porch, outer", :on_channel(3)),
  ]
}

test "the file has every channel and every lamp" {
  expect as_csv(hall(), 5).replace("\u{feff}", "").replace(`"`, "").lines() == [
    "Channel,Floor,Room,Lamp,Note",
    "1,Ground floor,Hall,Stairs,Crossed with 4",
    "2,,,,No lamp found",
    "3,Ground floor,Hall,Porch, outer,",
    "4,Ground floor,Hall,Lantern,One of 2 lamps",
    "4,Ground floor,Hall,Stairs,Crossed with 1. One of 2 lamps",
    "5,,,,No lamp found",
    ",Ground floor,Hall,Blown,Always dark",
    ",Ground floor,Hall,Waiting,Needs a retest",
  ]
  expect as_csv(hall(), 5).contains(`"Porch, outer"`)
}

expect unused_channels(hall(), 5) == [2, 5]
expect entries([], 5) == []
