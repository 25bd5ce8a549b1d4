import test_tabs { css, open_tab }
import ../helpers { Fitted, fitted, one_joint, three_slips }
import ../page_helpers {
  go_to_step, next_trip, open_walked, press_keys, retest_counts, take_trips, text_of,
}
import ../wiring { Wiring }

with test_tabs

const the_rest = "1 11 12 23 24 27 31 32 35 39"
const all_four = "Spot 1, Spot 2, Spot 3, Bulb"

test "four lamps on one joint share three trips" {
  tab = open_walked(one_joint)
  expect text_of(tab, "h2, #order, #aim, .trip h3")
    == "Retest 1 of Hall, Spot 1 | This tries one suspect by itself. | Switch on 9, and all the others off. | 4 lamps on this trip"
  expect text_of(tab, "#hunch").starts_with("It was lit more often than any channel was on")
  expect take_trips(tab, one_joint)
    == ["9 for {all_four}", "22 for {all_four}", "{the_rest} for {all_four}"]
  expect tab.texts(css(".queued small")) == List.filled(4, Text("Crossed: channels 9 and 22"))
}

test "the lamp with the fewest retests leads, unless she picks one, which leads until it's settled" {
  tab = open_walked(three_slips)
  if each(false, true) {
    tab.click(each<Text>("Retest Hall, A", "Hall, A: Needs a retest"))
    expect tab.texts(css(".queued .badge")) == ["Picked"]
    expect take_trips(tab, three_slips)
      == ["9 for A, C", "22 for A", "{the_rest} for A", "1 for B, D"]
  } else {
    expect take_trips(tab, three_slips)
      == ["9 for A, C", "1 for B, D", "22 for A", "{the_rest} for A"]
  }

  expect text_of(tab, ".queued small")
    == "Crossed: channels 9 and 22 | Channel 1 | Channel 9 | Channel 1"
}

test "a trip starts with its first lamp in walking order, whichever leads it" {
  tab = open_walked(three_slips)
  tab.click("Retest Hall, D")
  expect text_of(tab, "h2") == "Retest 1 of Hall, D" and next_trip(tab) == "1 for B, D"
  expect text_of(tab, "#hunch").starts_with("It follows channel 1 in every round but round 1,")
  tab.press("c")
  expect text_of(tab, "#position, #asked, #next") == "Lamp 1 of 2 | B | Next: Hall, D"
}

test "a trip needs its own confirmation, even with the same setting as the last" {
  set_time_limit(120s)
  always_live = Wiring { is_always_live: true }
  house = [
    Fitted { name: "A", wiring: always_live },
    Fitted { name: "B", wiring: always_live },
    fitted("C", [1, 2, 6]),
  ]
  tab = open_walked(house)
  for number in 1..=2 {
    expect next_trip(tab) == "nothing for A, B, C"
    press_keys(tab, "ldclld")
    expect retest_counts(tab) == [number, number, number]
  }

  expect text_of(tab, ".queued small") == "Always lit | Always lit | Needs a retest"
  trips = take_trips(tab, house)
  expect trips.size == 14 and trips.all(trip => trip.ends_with(" for C"))
  tab.click("See the schedule")
  expect tab.texts(css(".stats dd")) == ["0 of 3", "3", "0"]
}

test "a trip ends, and keeps its answers, when she reloads, leaves the step or the job changes" {
  tab = open_walked(one_joint)
  press_keys(tab, "cll")
  match each(0..4) {
    0 => tab.reload()
    1 => {
      tab.click("Rounds")
      go_to_step(tab, :retests)
    }
    2 => {
      tab.click("Which Channel Is That Lamp")
      tab.click("Carry on with my house")
    }
    else => tab.store(:unsent, "job", tab.stored(:unsent, "job")?.replace("Loft", "Attic"))
  }

  tab.press("l")
  expect retest_counts(tab) == [1, 1, 0, 0]
  expect next_trip(tab) == "9 for Spot 3, Bulb"
  press_keys(tab, "cll")
  expect next_trip(tab) == "22 for {all_four}"
  press_keys(tab, "cllll")
  expect next_trip(tab) == "{the_rest} for {all_four}"
  press_keys(tab, "cdddd")
  expect text_of(tab, "h2") == "Nothing is left to retest"
}

test "a trip goes on past a look at a lamp's details, and ends if that lamp is renamed" {
  tab = open_walked(one_joint + [fitted("Lantern", [5])].map(it => Fitted { ..it, room: "Porch" }))
  press_keys(tab, "cl")
  go_to_step(tab, :retests)
  tab.click("Porch, Lantern: Channel 5")
  is_renamed = each(false, true)
  if is_renamed {
    tab.type("Name", "Globe")
    tab.click("Rename")
  }

  tab.click("Close")
  expect next_trip(tab) == if is_renamed { "9 for Spot 2, Spot 3, Bulb" } else { "" }
}

test "picking a lamp that the trip has still to ask only goes to it, and none is missed" {
  tab = open_walked(one_joint)
  tab.press("c")
  tab.click("Retest Hall, Spot 3")
  for shown in [
    "Lamp 3 of 4 | Spot 3 | Next: Loft, Bulb",
    "Lamp 4 of 4 | Bulb | Next: Hall, Spot 1",
    "Lamp 1 of 4 | Spot 1 | Next: Hall, Spot 2",
    "Lamp 2 of 4 | Spot 2 | No lamp after this one is waiting.",
  ] {
    expect text_of(tab, "#position, #asked, #next") == shown
    tab.press("l")
  }

  expect text_of(tab, "h2") == "Retest 2 of Hall, Spot 1" and retest_counts(tab) == [1, 1, 1, 1]
}

test "picking any other waiting lamp ends the trip, and that lamp leads" {
  tab = open_walked(three_slips)
  press_keys(tab, "cl")
  (name, expected) = each(("D", "1 for B, D"), ("A", "22 for A"))
  tab.click("Retest Hall, {name}")
  tab.press("l")
  expect next_trip(tab) == expected and retest_counts(tab) == [1, 0, 0, 0]
}

test "a skipped lamp stays out of the trips until only skipped lamps are waiting" {
  tab = open_walked(one_joint)
  tab.press("c")
  if each(true, false) { tab.press("s") } else { tab.click("Skip") }
  expect text_of(tab, "#position, #asked, .queued .badge") == "Lamp 2 of 4 | Spot 2 | Skipped | Now"
  press_keys(tab, "lll")
  expect take_trips(tab, one_joint) == [
    "22 for Spot 2, Spot 3, Bulb",
    "{the_rest} for Spot 2, Spot 3, Bulb",
    "9 for Spot 1",
    "22 for Spot 1",
    "{the_rest} for Spot 1",
  ]
}

test "skipping every lamp files nothing, and the same trip has to be confirmed again" {
  tab = open_walked(one_joint)
  press_keys(tab, "cssssl")
  expect retest_counts(tab) == [0, 0, 0, 0] and tab.is_disabled("Undo")
  expect next_trip(tab) == "9 for {all_four}" and tab.count(css(".queued .badge")) == 0
}

test "skipping a listed lamp chooses the trip afresh, and takes back a pick of it" {
  tab = open_walked(three_slips)
  tab.click("Retest Hall, A")
  tab.press("s")
  tab.click("Skip Hall, C")
  expect next_trip(tab) == "9 for A"
  tab.click("Skip Hall, A")
  expect next_trip(tab) == "1 for B, D" and text_of(tab, ".queued .badge") == "Skipped | Skipped"
  press_keys(tab, "cll")
  expect next_trip(tab) == "9 for A, C" and tab.count(css(".queued .badge.primary")) == 0
}

test "skips outlast a look at another step, a pick takes back one, and a reload all" {
  tab = open_walked(one_joint)
  press_keys(tab, "csss")
  tab.click("House")
  go_to_step(tab, :retests)
  expect next_trip(tab) == "9 for Bulb"
  tab.press("c")
  tab.click("Retest Hall, Spot 2")
  expect next_trip(tab) == "9 for Spot 2, Bulb"
  tab.reload()
  expect next_trip(tab) == "9 for {all_four}"
}

test "a skip in one house doesn't reach another's lamp that has the same id" {
  tab = open_walked(one_joint)
  tab.click("Skip Hall, Spot 2")
  tab.click("Which Channel Is That Lamp")
  tab.click("Try the practice house")
  tab.click("Walk every round for me")
  tab.click("Go to the retests")
  expect next_trip(tab) == "9 for Stair light"
  tab.click("Skip Hall, Stair light")
  tab.click("Go to my house")
  expect next_trip(tab) == "9 for {all_four}"
}

test "a trip doesn't go back to a skipped lamp, even when its last answer leaves no other waiting" {
  tab = open_walked([fitted("B", [1], slip: 3), fitted("D", [1], slip: 1)])
  press_keys(tab, "csll")
  expect next_trip(tab) == "1 for B" and retest_counts(tab) == [0, 1]
}

test "picking a lamp that was skipped on this trip ends it, and that lamp leads the next" {
  tab = open_walked(one_joint)
  press_keys(tab, "csl")
  tab.click("Retest Hall, Spot 1")
  expect next_trip(tab) == "9 for Spot 1, Spot 3, Bulb"
  expect text_of(tab, ".queued .badge") == "Picked"
}

test "Undo asks about its lamp again, and needs a new confirmation only once the trip has ended" {
  tab = open_walked(one_joint)
  press_keys(tab, "cll")
  tab.click(each<Text>("Undo", "Take that back"))
  expect text_of(tab, "#position, #asked") == "Lamp 2 of 4 | Spot 2"
  expect retest_counts(tab) == [1, 0, 0, 0]
  press_keys(tab, "lll")
  expect next_trip(tab) == "22 for {all_four}"
  tab.click("Undo")
  tab.press("l")
  expect next_trip(tab) == "9 for Bulb" and retest_counts(tab) == [1, 1, 1, 0]
}

test "the lamp whose answer is undone leads one trip, ahead of the fewest retests and of a pick" {
  tab = open_walked(three_slips)
  press_keys(tab, "cll")
  tab.click("Retest Hall, A")
  press_keys(tab, "cl")
  tab.click("Retest Hall, B")
  if each(false, true) { tab.press("c") }
  tab.click("Undo")
  expect take_trips(tab, three_slips) == ["22 for A", "1 for B, D", "{the_rest} for A"]
}

test "Undo of a skipped lamp's answer asks about it all the same" {
  tab = open_walked(one_joint)
  press_keys(tab, "cllll")
  tab.click("Skip Loft, Bulb")
  tab.click("Undo")
  expect next_trip(tab) == "9 for Bulb"
}

test "Redo ends the trip, so that its lamp isn't asked twice" {
  tab = open_walked(one_joint)
  press_keys(tab, "cll")
  tab.click("Undo")
  tab.click("Redo")
  tab.press("l")
  expect next_trip(tab) == "9 for Spot 3, Bulb" and retest_counts(tab) == [1, 1, 0, 0]
}

const restart = "Start that trip again"

test "starting a trip again erases just its answers, and one Undo brings them back" {
  tab = open_walked(three_slips)
  press_keys(tab, "cllcll")
  expect next_trip(tab) == "22 for A"
  tab.click(restart)
  expect retest_counts(tab) == [1, 0, 1, 0] and next_trip(tab) == "1 for B, D"
  expect text_of(tab, ".queued small")
    == "Needs a retest | Needs a retest | Channel 9 | Needs a retest"
  expect text_of(tab, "#echo") == "That trip's 2 answers were erased."
  expect not tab.is_visible(restart)
  tab.click("Undo")
  expect text_of(tab, ".queued small") == "Needs a retest | Channel 1 | Channel 9 | Channel 1"
  expect retest_counts(tab) == [1, 1, 1, 1] and next_trip(tab) == "22 for A"
}

test "the first of the erased lamps leads, and the dimmers have to be set again" {
  tab = open_walked(three_slips)
  tab.click("Retest Hall, D")
  press_keys(tab, "csl")
  tab.click("Retest Hall, A")
  expect next_trip(tab) == "9 for A, C"
  tab.click(restart)
  expect next_trip(tab) == "1 for D"
  press_keys(tab, "clcl")
  tab.click(restart)
  tab.press("l")
  expect retest_counts(tab) == [0, 0, 0, 1] and next_trip(tab) == "9 for A, C"
}

test "a trip that settled the last lamps can be started again, and keeps the trips before it" {
  tab = open_walked(one_joint)
  expect take_trips(tab, one_joint).size == 3
  expect text_of(tab, "h2") == "Nothing is left to retest"
  tab.click(restart)
  expect retest_counts(tab) == [2, 2, 2, 2] and next_trip(tab) == "{the_rest} for {all_four}"
}

test "starting again is offered from a trip's first answer, until she moves on" {
  tab = open_walked(one_joint)
  tab.press("c")
  expect not tab.is_visible(restart)
  press_keys(tab, "slll")
  tab.click("Undo")
  expect tab.is_visible(restart)
  match each(0..5) {
    0 => tab.press("c")
    1 => tab.reload()
    2 => {
      tab.click("Rounds")
      go_to_step(tab, :retests)
    }
    3 => tab.store(:unsent, "job", tab.stored(:unsent, "job")?.replace("Loft", "Attic"))
    else => for _ in 0..2 { tab.click("Undo") }
  }

  expect not tab.is_visible(restart)
}

test "the offer to start a trip again comes before the next trip's lamps" {
  house = List.filled_by(12, index => fitted("Spot {index + 1}", [9, 22]))
  tab = open_walked(house)
  press_keys(tab, "c" + "l".repeat(12))
  expect tab.texts(css("button:has(svg).ghost:not(.icon), .trip h3, .trip li > span"))
    == [Text(restart), "12 lamps on this trip"] + house.map(lamp => lamp.title())
}
