// Every screen fits a phone, whatever is on it.
import test_tabs { BrowserTab, css, open_tab }
import ./helpers { Fitted, fitted, long_name, one_joint, three_slips }
import ./navigation { Step }
import ./page_helpers {
  add_room, answer_as, go_to_step, on_1, on_1_and_2, on_2, open_editor, open_hall, open_walked,
  press_keys, take_trips, text_of, walk_cottage, with_slip,
}
import ./wiring { Wiring }

with test_tabs

test "every screen fits a phone, and the question stays in view with the most channels" {
  set_time_limit(120s)
  tab = open_tab("/")
  tab.resize(360, 640)
  expect not tab.overflows_horizontally(css("html"))
  tab.click("Try the practice house")
  tab.click("House")
  tab.type("Channels", "150")
  tab.click("Go to the rounds")
  expect tab.bounding_box(css("#order")).y >= 0.0
  tab.click("The channels are set")
  expect tab.bounding_box(css("#where")).y >= 0.0
  tab.click("Walk every round for me")
  for step in Step.all {
    go_to_step(tab, step)
    expect not tab.overflows_horizontally(css("html"))
  }
}

// Whether the page, or any box on it that holds names, has to be scrolled sideways or cuts one off.
fn spills(tab: BrowserTab) -> Bool {
  tab.overflows_horizontally(css("html, .card, .list, .room, dialog, :has(> table), td"))
}

test "every screen fits a phone, however long the job's, a room's and a lamp's names are" {
  set_time_limit(120s)
  long = long_name.repeat(each(1, 4))
  tab = open_editor()
  tab.resize(390, 800)
  var spilled = List<Text>()
  tab.type("Job name", long)
  tab.type("Channels", "7")
  add_room(tab, long, "Ground floor", "{long}A, {long}B, {long}C")
  if spills(tab) { spilled.push("house") }
  tab.click("Go to the rounds")
  press_keys(tab, "cl")
  if spills(tab) { spilled.push("round") }
  tab.click("Start this round again")
  walk_cottage(tab, on_1, on_1_and_2, with_slip(on_2, 4))
  if spills(tab) { spilled.push("last round") }
  tab.click("Go to the retests")
  tab.click("Retest {long}, {long}B")
  if spills(tab) { spilled.push("retest's order") }
  press_keys(tab, "clc")
  if spills(tab) { spilled.push("retest's question") }
  press_keys(tab, "llcd")
  if spills(tab) { spilled.push("settled retest") }
  tab.click("Schedule")
  if spills(tab) { spilled.push("schedule") }
  tab.click("Details of {long}, {long}B")
  if spills(tab) { spilled.push("details") }
  expect spilled == []
}

test "a shared trip and a shared fault fit a phone, however long the names are" {
  set_time_limit(120s)
  long = long_name.repeat(each(0, 2))
  house = one_joint.map(it => Fitted { ..it, room: it.room + long, name: long + it.name })
  tab = open_walked(house)
  tab.resize(390, 800)
  for keys in ["", "csl", "ll"] {
    press_keys(tab, keys)
    expect not spills(tab)
  }

  expect take_trips(tab, house).size == 5 and not spills(tab)
  tab.click("See the schedule")
  expect tab.texts(css(".stats dd"))[1] == "1 (4 lamps)"
  expect not spills(tab) and not tab.overflows_horizontally(css(".stats div"))
}

test "accepting a lamp fits a phone, however long the names are" {
  set_time_limit(120s)
  long = long_name.repeat(each(0, 2))
  tab = open_walked(three_slips.map(it => Fitted { ..it, name: long + it.name }))
  tab.resize(390, 800)
  for target in [
    "Skip Hall, {long}C",
    "Retest Hall, {long}D",
    "The channels are set",
    "Accept channel 1 for Hall, {long}B",
    "Hall, {long}B: Channel 1",
  ] {
    tab.click(target)
    expect not spills(tab) and not tab.overflows_horizontally(css(".queued > div"))
  }

  expect tab.is_visible("Retest it after all")
}

test "a long name leaves its Remove button on a phone's screen" {
  tab = open_editor()
  tab.resize(390, 800)
  add_room(tab, "Hall", "Ground floor", long_name)
  expect not tab.overflows_horizontally(css("html"))
  button = tab.bounding_box("Remove Hall, {long_name}")
  expect button.x >= 0.0 and button.x + button.width <= 390.0
}

test "the question before a removal fits a phone, however long the names are" {
  tab = open_walked([Fitted { ..fitted(long_name, [1], slip: 1), room: long_name }])
  tab.resize(390, 800)
  tab.click("House")
  tab.click("Remove {long_name}, {long_name}")
  expect tab.is_visible("Cancel") and not tab.overflows_horizontally(css("html, dialog"))
}

test "a lamp that's crossed on many channels fits a phone's screen" {
  set_time_limit(120s)
  tab = open_hall("Lantern")
  tab.resize(390, 800)
  crossed = Wiring { feeds: [31, 32, 33, 34, 35, 36, 37, 38, 39] }
  answer_as(tab, crossed)
  tab.click("Go to the retests")
  answer_as(tab, crossed)
  tab.click("See the schedule")
  expect text_of(tab, ".faults .badge") == "Crossed: channels 31, 32, 33, 34, 35, 36, 37, 38 and 39"
  expect not tab.overflows_horizontally(css("html, .faults"))
}
