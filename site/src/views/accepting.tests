import test_tabs { BrowserTab, css, open_tab }
import ../helpers { fitted, one_slip, three_slips }
import ../page_helpers {
  dots, download_csv, go_to_step, next_trip, open_walked, press_keys, retest_counts, take_trips,
  text_of,
}

with test_tabs

const accept_b = "Accept channel 1 for Hall, B"
const accept_d = "Accept channel 1 for Hall, D"

fn open_accepted() -> BrowserTab {
  tab = open_walked(one_slip)
  tab.click(accept_b)
  tab
}

// Goes to the schedule, and reads its table.
fn scheduled(tab: BrowserTab) -> Text {
  tab.click("Schedule")
  text_of(tab, "td .channel, td .name, td .note")
}

test "an accepted lamp is placed with no retest, and stays so after a reload and in a file" {
  set_time_limit(120s)
  tab = open_walked(one_slip)
  expect text_of(tab, "#doubt, .queued button") == "Accept channel 1 | Retest"
  tab.click(accept_b)
  expect text_of(tab, "h2, #echo")
    == "Nothing is left to retest | Hall, B was accepted on channel 1."
  match each(0..3) {
    0 => {}
    1 => tab.reload()
    else => {
      tab.click("House")
      tab.click("Save to a file")
      tab.click("Start a new job")
      tab.click("Start over")
      tab.add_file("job.json", "application/json", tab.downloads()[0].body)
      tab.type(css("input[type=file]"), "job.json")
    }
  }

  expect scheduled(tab) == "1 | B | Accepted"
  expect tab.texts(css(".stats dd")) == ["1 of 1", "0", "0"]
  expect download_csv(tab)[1] == "1,Ground floor,Hall,B,Accepted"
  go_to_step(tab, :retests)
  expect text_of(tab, "h2, .queued :is(small, .badge, button)")
    == "Nothing is left to retest | Channel 1 | Accepted"
  tab.click("Hall, B: Channel 1")
  expect dots(tab, "dialog .seen", 11) == "#..###....."
  expect tab.attribute(css("dialog .slip"), "aria-label") == "Round 3: dark"
  expect text_of(tab, "#acceptance")
    == "It was accepted with no retest. Round 3 was taken for a slip."
}

test "lamps that aren't accepted are retested as before" {
  tab = open_walked(three_slips)
  expect text_of(tab, ".queued strong, .accept")
    == "Hall, A | Hall, B | Accept channel 1 | Hall, C | Accept channel 9 | Hall, D | Accept channel 1"
  tab.click(accept_b)
  tab.click(accept_d)
  expect take_trips(tab, three_slips)
    == ["9 for A, C", "22 for A", "1 11 12 23 24 27 31 32 35 39 for A"]
  expect scheduled(tab).split_text(" | ").list().chunks(3).map(row => row.join(" ")) == [
    "1 B Accepted. One of 2 lamps",
    "1 D Accepted. One of 2 lamps",
    "9 A Crossed with 22. One of 2 lamps",
    "9 C Retested. One of 2 lamps",
    "22 A Crossed with 9",
  ]
}

test "accepting ends a trip and keeps its answers, and one Undo takes back just the acceptance" {
  tab = open_walked(three_slips)
  press_keys(tab, "cl")
  expect tab.is_visible("Start that trip again")
  tab.click(accept_b)
  tab.press("l")
  expect next_trip(tab) == "9 for C" and not tab.is_visible("Start that trip again")
  expect text_of(tab, ".queued small")
    == "Needs a retest | Channel 1 | Needs a retest | Needs a retest"
  tab.click(each<Text>("Undo", "Take that back"))
  expect tab.texts(css(".queued small")) == List.filled(4, Text("Needs a retest"))
  expect retest_counts(tab) == [1, 0, 0, 0] and tab.is_visible(accept_b)
  tab.click("Redo")
  expect text_of(tab, ".queued .badge") == "Accepted"
}

test "the lamp that's being asked about can be accepted, and then takes no answer" {
  tab = open_walked(one_slip + [fitted("D", [1], slip: 1)])
  tab.press("c")
  tab.click(accept_b)
  tab.press("l")
  expect retest_counts(tab) == [0, 0] and next_trip(tab) == "1 for D"
}

test "an acceptance outlasts the same answer, and lapses when one is reversed" {
  tab = open_accepted()
  for (key, note) in [("d", "Accepted"), ("l", "")] {
    tab.click("Rounds")
    tab.click("Round 3: 1 of 1 answered")
    press_keys(tab, "c{key}")
    expect scheduled(tab) == "1 | B | {note}"
  }

  tab.click("Undo")
  expect scheduled(tab) == "1 | B | Accepted"
}

test "an acceptance doesn't return when a reversed answer is reversed again" {
  tab = open_accepted()
  tab.click("Rounds")
  for key in ["d", "l"] {
    tab.click("Round 4: 1 of 1 answered")
    press_keys(tab, "c{key}")
  }

  go_to_step(tab, :retests)
  expect text_of(tab, ".queued small, .accept") == "Needs a retest | Accept channel 1"
}

test "an acceptance lapses when a round is started again, even if the answer is as before" {
  tab = open_accepted()
  tab.click("Rounds")
  tab.click("Round 4: 1 of 1 answered")
  tab.click("Start this round again")
  tab.click("Schedule")
  expect tab.is_visible("Hall, B: Not finished")
  tab.click("Rounds")
  press_keys(tab, "cl")
  go_to_step(tab, :retests)
  expect text_of(tab, ".queued small, .accept") == "Needs a retest | Accept channel 1"
}

test "a lamp that has had a retest can't be accepted, and nor can a dead one with a slip" {
  tab = open_walked(one_slip + [fitted("E", [], slip: 2)])
  expect text_of(tab, ".queued strong, .accept") == "Hall, B | Accept channel 1 | Hall, E"
  press_keys(tab, "cd")
  expect text_of(tab, ".queued small, .accept") == "Needs a retest | Needs a retest"
}

const after_all = "Retest it after all"

test "retesting a lamp after all takes its acceptance back, and picks it" {
  tab = open_walked([fitted("C", [9], slip: 2), fitted("D", [1], slip: 1)])
  tab.click(accept_d)
  if each(false, true) { tab.click("Schedule") } else { tab.press("c") }
  tab.click("Hall, D: Channel 1")
  tab.click(after_all)
  expect next_trip(tab) == "1 for D" and text_of(tab, ".queued .badge") == "Picked"
  press_keys(tab, "cl")
  expect scheduled(tab) == "1 | D | Retested"
  tab.click("Hall, D: Channel 1")
  expect not tab.is_visible(after_all) and tab.count(css("#acceptance")) == 0
}

test "Undo brings back an acceptance that was taken back, or erased with the lamp's answers" {
  tab = open_accepted()
  tab.click("Hall, B: Channel 1")
  tab.click(each<Text>(after_all, "Test it from the start"))
  expect scheduled(tab) == ""
  tab.click("Undo")
  expect scheduled(tab) == "1 | B | Accepted"
}

test "a hunch that may be about a crossed lamp can't be accepted, and the page says why" {
  house = [fitted("F", [2, 12], slip: 7)]
  tab = open_walked(house)
  expect text_of(tab, "#hunch").starts_with("It follows channel 1 in every round but round 2,")
  expect text_of(tab, "#doubt, .queued button")
    == "A crossed lamp with a slip would look the same, so this one can't be accepted. | Retest"
  _ = take_trips(tab, house)
  expect text_of(tab, ".queued small") == "Crossed: channels 2 and 12"
}

test "a lamp can be accepted in the practice house, and nothing is saved" {
  set_time_limit(120s)
  tab = open_tab("/")
  tab.click("Try the practice house")

  // The lantern is on channel 17, which is on in the first round.
  press_keys(tab, "cd")
  tab.click("Walk every round for me")
  tab.click("Go to the retests")
  expect text_of(tab, ".accept") == "Accept channel 17"
  tab.click("Accept channel 17 for Hall, Lantern")
  expect next_trip(tab) == "9 for Stair light"
  expect scheduled(tab).contains("| 17 | Lantern | Accepted |")
  tab.click("Hall, Lantern: Channel 17")
  tab.click(after_all)
  expect next_trip(tab) == "17 for Lantern" and tab.stored(:unsent, "job") is none
}
