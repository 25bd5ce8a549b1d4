import ./findings { find_all }
import ./helpers { unquoted_lines }
import ./job { Job, Lamp }
import ./plan { Plan }
import ./walk { Stop }

fn finding(name: Str, verdict: Verdict) -> Finding {
  Finding {
    stop: Stop { lamp: Lamp { id: 1, name }, room_id: 2, room: "Hall", floor: :ground },
    verdict,
  }
}

fn hall() -> List<Finding> {
  [
    finding("Lantern", :on_channel(4)),
    finding("Blown", :always_dark),
    finding("Stairs", :crossed([1, 4])),
    finding("Waiting", :needs_retest),
    finding("Porch, outer", :on_channel(3)),
  ]
}

test "the file has every channel and every lamp" {
  expect unquoted_lines(as_csv(hall(), 5)) == [
    "Channel,Floor,Room,Lamp,Note",
    "1,Ground floor,Hall,Stairs,Crossed with 4",
    "2,,,,No lamp found yet",
    "3,Ground floor,Hall,Porch, outer,",
    "4,Ground floor,Hall,Lantern,One of 2 lamps",
    "4,Ground floor,Hall,Stairs,Crossed with 1. One of 2 lamps",
    "5,,,,No lamp found yet",
    ",Ground floor,Hall,Blown,Always dark",
    ",Ground floor,Hall,Waiting,Needs a retest",
  ]
  expect as_csv(hall(), 5).contains(`"Porch, outer"`)
}

expect unused_channels(hall(), 5) == [2, 5]
expect entries([], 5) == []
expect faults([]) == []

test "only lamps that are crossed on exactly the same channels share a fault" {
  verdicts: List<Verdict> = [
    :erratic, :crossed([1, 2]), :always_lit, :crossed([1, 2, 3]), :on_channel(1), :erratic,
    :always_lit, :needs_retest, :crossed([1, 2, 3]), :crossed([1, 2]),
  ]
  found = faults(List.filled_by(verdicts.size, index => finding("{index}", verdicts[index])))
  expect found.map(fault => fault.lamps.map(it => it.stop.lamp.name).join("+")).join(" ")
    == "0 1+9 2 3+8 5 6"
}

// This is in the form that the first release saved. Never change it to suit the code.
const first_release: [u8] = embed "golden/cottage.json"

test "a job in the first release's form still gives its schedule" {
  job = Job.read(first_release.utf8_lossy()) else panic("it keeps the rules")
  expect find_all(job, Plan(job.channel_count))
      .map(it => "{it.stop.title()}: {headline(it.verdict)}")
    == ["Kitchen, Pendant: Channel 12", "Kitchen, Spot: Channel 1", "Loft, Bulb: Always dark"]
}

test "the file reads back as its rows, whatever a lamp is called" (typed: Text) {
  name = each<Text>(typed, `6" spot, left`, "Two\nlines", "=1+1", "007", "'Tis")
  found = [finding(name, :crossed([1, 2])), finding(name, :erratic)]
  read = csv.rows(as_csv(found, 3), ',').map(row => row.map(cell => csv.unescape_formula(cell)))
  expect read[1..] == [
    ["1", "Ground floor", "Hall", name, "Crossed with 2"],
    ["2", "Ground floor", "Hall", name, "Crossed with 1"],
    ["3", "", "", "", "No lamp found"],
    ["", "Ground floor", "Hall", name, "Follows no channel"],
  ]
}

test "a job with no lamps hasn't shown any channel to be empty" {
  expect rows([], 1) == [["1", "", "", "", "No lamp found yet"]]
}
