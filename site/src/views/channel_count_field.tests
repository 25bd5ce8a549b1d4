import test_tabs { BrowserTab, css }
import ../page_helpers { add_room, open_cottage, open_editor, press_keys, saved_job, text_of }

with test_tabs

test "the number of rounds follows the number of channels, if that's one that can be used" {
  tab = open_editor()
  summary = css("#plan-summary")
  expect tab.texts(summary)
    == ["40 channels take 11 rounds, of which 5 are spare ones that catch mistakes."]
  tab.type("Channels", "96")
  tab.press("enter")
  tab.type("Channels", each("0", "151", "", "4.5"))
  tab.press("enter")
  expect tab.is_visible("Enter 1 to 150.")
  expect tab.texts(summary)
    == ["96 channels take 13 rounds, of which 6 are spare ones that catch mistakes."]
}

test "changing the number of channels asks before it erases the answers" {
  tab = open_cottage()
  press_keys(tab, "cl")
  tab.click("House")
  tab.type("Channels", "8")
  tab.press("enter")
  tab.click("Cancel")
  expect tab.value("Channels") == "7"
  tab.type("Channels", "8")
  tab.press("enter")
  tab.click("Erase answers")
  tab.click("Go to the rounds")
  expect tab.is_visible("Round 1: 0 of 3 answered") and tab.is_visible("The channels are set")
}

test "the channels field stays put when it's changed, and follows Undo" {
  tab = open_editor()
  tab.type("Channels", "24")
  tab.press("enter")
  expect tab.is_focused("Channels")
  tab.type("Room", "Hall")
  tab.type("Channels", "12")
  tab.click("Rounds")
  tab.click("House")
  expect not tab.screen().contains("may not have been saved")
  tab.click("Undo")
  expect tab.value("Channels") == "24"
}

fn current_step(tab: BrowserTab) -> Text { text_of(tab, "[role=tab][aria-selected=true]") }

test "a number of channels that can't be used keeps her in the House step, and shows her why" {
  set_time_limit(120s)
  tab = open_editor()
  tab.resize(390, 800)
  for number in 1..=6 { add_room(tab, "Room {number}", "Ground floor", "Pendant") }
  tab.type("Room", "Loft")
  tab.type("Lamps", "Bulb")
  for typed in ["48 ch", "200", "0", ""] {
    tab.type("Channels", typed)
    for way in ["Go to the rounds", "Rounds", "Retests", "Schedule"] {
      tab.click(way)
      expect current_step(tab) == "House"
      expect tab.is_focused("Channels") and tab.value("Channels") == typed
      for box in [
        tab.bounding_box("Channels"),
        tab.bounding_box(css("small", text: "Enter 1 to 150.")),
      ] {
        expect box.y >= 0.0 and box.y + box.height <= 800.0
      }
    }
  }

  expect tab.value("Room") == "Loft" and tab.value("Lamps") == "Bulb"
  tab.type("Channels", "48")
  tab.click("Go to the rounds")
  expect saved_job(tab).rooms.size == 7
  expect text_of(tab, "#order")
    == "Switch on 1, 7–10, 12, 17, 18, 21–23, 27, 30, 32–34, 38, 40, 42, 44, 45, and all the others off."
}

// In some browsers a tap leaves the focus in the field, which then reports no change.
type Press = click | tap | tap_without_focus | enter

fn try_to_leave(tab: BrowserTab, press: Press, way: Str) {
  match press {
    :click => tab.click(way)
    :tap => tab.tap(way)
    :tap_without_focus => tab.fire_event(way, "click")
    :enter => {
      // Leaving the field may bring up a question, which Enter would answer.
      tab.focus(way)
      if not tab.is_visible("Cancel") { tab.press("enter") }
    }
  }
}

test "she leaves the House step just when the job has the channels that its field says" {
  set_time_limit(120s)
  (press, has_answer) = (each(Press.click, :tap, :tap_without_focus, :enter), each(false, true))
  tab = open_cottage()
  if has_answer { press_keys(tab, "cl") }
  for (typed, meant) in [
    ("151", none),
    ("-7", none),
    ("4.5", none),
    (" ", none),
    ("99999999999999999999", none),
    (" 7 ", some(7)),
    ("150", some(150)),
    ("1", some(1)),
  ] {
    for way in ["Go to the rounds", "Retests"] {
      tab.click("House")
      before = saved_job(tab)
      tab.type("Channels", typed)
      try_to_leave(tab, press, way)
      is_asked = has_answer and meant is not none and meant != 7
      expect tab.is_visible("Change the number of channels?") == is_asked
      if is_asked { tab.click("Cancel") }
      if meant is none or is_asked {
        expect current_step(tab) == "House" and saved_job(tab) == before
      } else {
        expect current_step(tab) != "House" and saved_job(tab).channel_count == meant
      }
    }
  }
}

test "the tabs' keys don't leave a number of channels that can't be used, in either house" {
  tab = open_cottage()
  if each(false, true) {
    tab.click("Which Channel Is That Lamp")
    tab.click("Try the practice house")
  }

  tab.click("House")
  tab.type("Channels", "48 ch")
  for key in ["right", "left", "end"] {
    tab.press_in("House", key)
    expect current_step(tab) == "House" and tab.is_focused("Channels")
  }
}

test "leaving by the page's title drops a number of channels that can't be used" {
  tab = open_editor()
  add_room(tab, "Hall", "Ground floor", "A")
  tab.type("Channels", "48 ch")
  expect tab.is_visible("Enter 1 to 150.")
  tab.click("Which Channel Is That Lamp")
  tab.click("Carry on with my house")
  expect tab.value("Channels") == "40" and not tab.is_visible("Enter 1 to 150.")
  tab.click("Go to the rounds")
  expect text_of(tab, "h2") == "Round 1 of 11" and saved_job(tab).channel_count == 40
}
