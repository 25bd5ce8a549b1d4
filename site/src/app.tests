import test_tabs { BrowserTab, css, open_tab, wait }
import ./page_helpers {
  add_room, dots, go_to_step, next_trip, open_cottage, open_editor, press_keys, text_of,
  walk_rounds,
}

with test_tabs

// Answers each question as someone would who looks at the practice house's lamp.
fn answer_truly(tab: BrowserTab) {
  while tab.is_visible("The channels are set") or tab.is_visible("Lit") {
    tab.press("c")
    tab.press(if tab.count(css(".glimpse .pendant-lit")) == 1 { "l" } else { "d" })
  }
}

test "the welcome screen plays the rounds, and ends on the chandelier's channel" {
  tab = open_tab("/")
  expect text_of(tab, ".caption") == "Round 1 of 11. Watch the chandelier in the living room."
  wait(14s)
  expect text_of(tab, ".caption") == "Only channel 12 has the chandelier's pattern."
  expect dots(tab, ".seen", 11) == "###..##...." and dots(tab, ".planned", 11) == "###..##...."
}

test "the README's example runs as shown" {
  set_time_limit(120s)
  tab = open_editor()
  tab.type("Channels", "8")
  add_room(tab, "Kitchen", "Ground floor", "Pendant, Spot x2")
  add_room(tab, "Hall", "Ground floor", "Lantern, Sconce")
  tab.click("Go to the rounds")
  expect text_of(tab, "#order") == "Switch on 1, 6, 7, and all the others off."
  walk_rounds(tab, ["..#.##..", "....#..#", "....#.##", "##.##.#.", "........"])
  expect text_of(tab, "#outcome") == "2 lamps fit no pattern."
  tab.click("Go to the retests")
  expect tab.is_visible("Accept channel 5 for Kitchen, Spot 1")
  for (trip, answer) in [
    ("5 for Spot 1", "Lit"),
    ("7 for Lantern", "Lit"),
    ("2 for Lantern", "Lit"),
    ("1 4 5 for Lantern", "Dark"),
  ] {
    expect next_trip(tab) == trip
    tab.click("The channels are set")
    tab.click(answer)
  }

  tab.click("See the schedule")
  expect tab.texts(css(".stats dd")) == ["3 of 5", "2", "0"]
  expect text_of(tab, "td .channel, td .name")
    == "2 | Lantern | 3 | Pendant | 5 | Spot 1 | 5 | Spot 2 | 7 | Lantern"
  expect text_of(tab, ".faults strong, .faults .badge")
    == "Hall, Lantern | Crossed: channels 2 and 7 | Hall, Sconce | Always dark"
  expect text_of(tab, "#unused") == "No lamp was found on 1, 4, 6, 8."
}

test "the practice house's wiring, faults and slips are all found" {
  set_time_limit(120s)
  tab = open_tab("/")
  tab.click("Try the practice house")

  // The lantern is on channel 17, which is on in the first round.
  press_keys(tab, "c")
  expect tab.is_visible("Hall, Lantern: really lit")
  tab.click("Dark")
  tab.click("Walk this round for me")
  expect text_of(tab, "h2") == "Round 2 of 11"
  tab.click("Walk every round for me")
  tab.click("Go to the retests")
  expect tab.texts(css(".queued strong"))
    == ["Hall, Lantern", "Hall, Stair light", "Bedroom, Ceiling light", "Playroom, Cupboard bulb"]
  answer_truly(tab)
  tab.click("See the schedule")
  expect tab.texts(css(".stats dd")) == ["17 of 20", "3", "0"]
  expect tab.texts(css(".faults .badge"))
    == ["Crossed: channels 9 and 22", "Always dark", "Always lit"]
  expect tab.texts(css(".lamp .tag")).join(" ")
    == "40 14 23 38 ! 26 35 7 19 28 ! 17 ! 1 31 31 31 12 4 4"
}

test "the practice house has trips, whose lamps light as they're wired" {
  tab = open_tab("/")
  tab.click("Try the practice house")

  // The first two of the kitchen's spots are wrongly called lit in round 1.
  press_keys(tab, "cllllld")
  tab.click("Walk every round for me")
  tab.click("Go to the retests")
  tab.click("Retest Kitchen, Spot 2")
  expect next_trip(tab) == "31 for Spot 1, Spot 2"
  press_keys(tab, "cd")
  expect text_of(tab, "#position") == "Lamp 2 of 2" and tab.count(css(".glimpse .pendant-lit")) == 1
  tab.click("Start that trip again")
  press_keys(tab, "cllcdd")
  expect text_of(tab, "#echo") == "Kitchen, Spot 2 was dark. That settles it. Channel 31."
  expect tab.stored(:unsent, "job") is none
}

test "the helper's answers erase retests as hers do, and the page says so" {
  set_time_limit(120s)
  tab = open_tab("/")
  tab.click("Try the practice house")
  press_keys(tab, "cd")
  tab.click("Walk every round for me")
  expect tab.count(css("#echo")) == 0
  tab.click("Go to the retests")
  answer_truly(tab)
  tab.click("Rounds")
  tab.click("Round 1: 20 of 20 answered")
  tab.click("Start this round again")
  tab.click("Walk this round for me")
  expect text_of(tab, "#echo") == "The retests of 1 lamp were erased."
  tab.click("Retests")
  expect tab.texts(css(".queued strong"))
    == ["Hall, Stair light", "Bedroom, Ceiling light", "Playroom, Cupboard bulb"]
}

test "practice leaves a job that's under way as it was, and a reload goes back to its place" {
  tab = open_cottage()
  press_keys(tab, "cldll")
  tab.click("Which Channel Is That Lamp")
  tab.click("Try the practice house")
  expect tab.is_disabled("Undo")
  press_keys(tab, "cll")
  if each(true, false) { tab.reload() } else { tab.click("Go to my house") }
  expect tab.is_disabled("Undo")
  expect text_of(tab, "h2, #order") == "Round 2 of 7 | Switch on 2, 6, 7, and all the others off."
  expect tab.is_visible("Round 1: 3 of 3 answered") and tab.is_visible("Round 2: 0 of 3 answered")
}

test "answers add up while the browser's storage is full, and are saved once there's room" {
  tab = open_cottage()
  tab.set_storage_full(true)
  press_keys(tab, "cld")
  expect tab.is_visible("Your changes couldn't be saved on this device.")
  tab.set_storage_full(false)
  tab.press("l")
  tab.reload()
  expect tab.is_visible("Round 1: 3 of 3 answered")
}

// A test can't read an outline. style.css draws none on a step that Tab doesn't stop at.
test "Tab goes from the steps to a control, and never stops on the whole step" {
  set_time_limit(120s)
  tab = open_cottage()
  for step in Step.all {
    go_to_step(tab, step)
    expect tab.attribute(css(".workspace"), "tabindex") == "-1"
    tab.press("tab")
    expect tab.count(css(".workspace :is(button, input):focus")) == 1
  }
}

test "nothing that's pressed at random breaks the page" {
  set_time_limit(120s)
  tab = open_tab("/")
  tab.click("Try the practice house")
  if each(true, false) { tab.click("Walk every round for me") }
  tab.run_random_steps(80)
}
