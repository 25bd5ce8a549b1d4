import json
import test_tabs { BrowserTab, css }
import ../job { Job, Lamp }
import ../page_helpers { add_room, open_cottage, open_editor, saved_job, text_of }
import ../plan { Plan }
import ../wiring { Answer }

with test_tabs

test "rooms and lamps are listed, and are still there after a reload" {
  tab = open_editor()
  expect tab.is_disabled("Add room")
  add_room(tab, "Kitchen", "Ground floor", "Pendant, Spot x2")
  add_room(tab, "Loft", "Attic", "")
  tab.type("More lamps for Loft", "Bulb")
  tab.press("enter")
  tab.click("Remove Kitchen, Spot 1")
  tab.reload()
  expect tab.texts(css(".lamp-name")) == ["Pendant", "Spot 2", "Bulb"]
  expect tab.value("Floor of Loft") == "attic"
}

test "an x is a count only after a space, and a repeat has its own last number changed" {
  tab = open_editor()
  add_room(tab, "Hall", "Ground floor", "GU10x4, Spotx3, Exit X2, PAR 38, PAR 38")
  expect tab.texts(css(".lamp-name"))
    == ["GU10x4", "Spotx3", "Exit 1", "Exit 2", "PAR 38", "PAR 39"]
}

test "a removed room comes back with Undo" {
  tab = open_editor()
  add_room(tab, "Kitchen", "Ground floor", "Pendant")
  tab.click("Remove Kitchen")
  expect tab.texts(css(".lamp-name")) == []
  tab.click("Undo")
  expect tab.texts(css(".lamp-name")) == ["Pendant"]
  tab.click("Redo")
  expect tab.texts(css(".lamp-name")) == []
}

test "a room can be renamed, but not to nothing" {
  tab = open_editor()
  add_room(tab, "Kitchen", "Ground floor", "Pendant")
  tab.type("Name of Kitchen", " ")
  tab.press("enter")
  expect tab.value("Name of Kitchen") == "Kitchen"
  tab.type("Name of Kitchen", "Galley")
  tab.press("enter")
  expect tab.value("Name of Galley") == "Galley"
  tab.click("Undo")
  expect tab.value("Name of Kitchen") == "Kitchen"
}

test "the picture has the top floor first, and each floor's rooms in walking order" {
  tab = open_editor()
  expect tab.is_visible("Your rooms will appear here.")
  add_room(tab, "Kitchen", "Ground floor", "Pendant, Spot x2")
  add_room(tab, "Loft", "Attic", "Bulb")
  add_room(tab, "Hall", "Ground floor", "")
  expect tab.texts(css(".room-name")) == ["Loft", "Kitchen", "Hall"]
  expect tab.count(css(".floor-ground .lamp")) == 3
}

test "lamps that were typed but not added aren't lost on the way to the rounds" {
  tab = open_editor()
  add_room(tab, "Kitchen", "Ground floor", "Pendant")
  tab.type("More lamps for Kitchen", "Spot")
  tab.type("Room", "Loft")
  tab.type("Lamps", "Bulb x2")
  tab.click("Schedule")
  tab.click("House")
  tab.click("Go to the rounds")
  expect tab.is_visible("Round 1: 0 of 4 answered")
}

test "the walk follows the order that rooms and lamps are put in" {
  tab = open_cottage()
  tab.click("House")
  for (handle, key) in [("Move Kitchen, Spot", "left"), ("Move Loft", "up")] {
    tab.press_in(handle, "space")
    tab.press(key)
    tab.press("space")
  }

  tab.click("Go to the rounds")
  tab.press("c")
  expect text_of(tab, "#asked, #next") == "Bulb | Next: Kitchen, Spot"
}

test "a room that's typed in for her own house isn't lost to the practice house" {
  tab = open_editor()
  tab.type("Room", "Loft")
  tab.type("Lamps", "Bulb x2")
  tab.click("Which Channel Is That Lamp")
  tab.click("Try the practice house")
  tab.click("House")
  tab.click("Go to the rounds")
  expect tab.is_visible("Round 1: 0 of 20 answered")
  tab.click("Go to my house")
  expect tab.value("Room") == "Loft" and tab.value("Lamps") == "Bulb x2"
}

test "her own House step is as she left it, whatever is typed in the practice house's" {
  tab = open_cottage()
  tab.click("House")
  tab.type("Room", "Porch")
  tab.type("Lamps", "Lantern")
  own = tab.screen()
  tab.click("Which Channel Is That Lamp")
  tab.click("Try the practice house")
  tab.click("House")
  for field in ["Job name", "Name of Study", "More lamps for Hall", "Room", "Lamps"] {
    tab.type(field, "Toy")
  }

  tab.type("Floor", "Outside")
  tab.type("Channels", each("9", "none"))
  if each(true, false) { tab.click("Add room") }
  tab.click("Go to my house")

  // Undo doesn't reach across a visit to the practice house.
  expect tab.screen() == own.replace("[Undo]", "[Undo, disabled]")
}

// Checks that the saved job has these lamps, and that each has the answers that it had in `before`.
fn expect_answers_kept(tab: BrowserTab, before: Job, names: [Text]) {
  saved = saved_job(tab)
  expect saved.lamps().map(lamp => lamp.name) == names
  expect saved.channel_count == before.channel_count
  for lamp in saved.lamps() {
    was = before.lamps().first_where(it => it.id == lamp.id) else Lamp { id: lamp.id, name: "" }
    expect lamp == Lamp { ..was, name: lamp.name }
  }
}

test "no edit that the House step offers changes an answer" {
  set_time_limit(120s)
  var job = Job { channel_count: 150, rooms: [] }
  job.add_room("Hall", :ground, "A, B, C")
  job.add_room("Loft", :attic, "D")

  // Between the runs, every lamp has each round lit, dark and unanswered.
  shift = each(0..3)
  for lamp in copy job.lamps() {
    rounds = Plan(150).round_indexes().filter(round => (lamp.id + round + shift) % 3 != 0)
    marks = Map.of(rounds, round => (round, (lamp.id + round + shift) % 3 == 1))
    retests = [true, false].map(is_lit => Answer { on: Set.of([lamp.id]), is_lit })
    job.change_lamp(lamp.id, it => it = Lamp { ..lamp, marks, retests })
  }

  tab = open_editor()
  tab.store(:unsent, "job", json.encode(job))
  add_room(tab, "Porch", "Outside", "E")
  for (field, text) in [
    ("More lamps for Hall", "F"),
    ("Job name", "Mill"),
    ("Name of Loft", "Den"),
  ] {
    tab.type(field, text)
    tab.press("enter")
  }

  tab.type("Floor of Hall", "Basement")
  expect_answers_kept(tab, job, ["A", "B", "C", "F", "D", "E"])
  tab.click("Rename Hall, A")
  tab.type("Name", "G")
  tab.click("Rename")
  tab.click("Close")
  for (handle, key) in [("Move Hall, B", "left"), ("Move Den", "up")] {
    tab.press_in(handle, "space")
    tab.press(key)
    tab.press("space")
  }

  expect_answers_kept(tab, job, ["D", "B", "G", "C", "F", "E"])
  for target in ["Remove Hall, C", "Remove", "Remove Den", "Remove"] { tab.click(target) }
  expect_answers_kept(tab, job, ["B", "G", "F", "E"])
}
