import test_tabs
import ../page_helpers {
  dots, never_lit, on_1, on_2, on_4, open_cottage, press_keys, text_of, walk_cottage, with_slip,
}

with test_tabs

test "a lamp's details show its answers and its retests, which can be redone" {
  tab = open_cottage()
  walk_cottage(tab, on_1, with_slip(on_2, 4), on_4)
  tab.click("Go to the retests")
  press_keys(tab, "cl")
  tab.click("Kitchen, Spot: Channel 2")
  expect dots(tab, "dialog .seen", 7) == ".#..#.." and dots(tab, "dialog .planned", 7) == ".#.##.."
  expect text_of(tab, ".retest-log li") == "With 2 on, it was lit."
  tab.click("Redo its retests")
  expect text_of(tab, "h2") == "Retest 1 of Kitchen, Spot"
    and tab.is_visible("The channels are set")
}

test "a lamp keeps its answers when it's renamed" {
  tab = open_cottage()
  press_keys(tab, "cl")
  tab.click("House")
  tab.click("Rename Kitchen, Pendant")
  tab.type("Name", "Old lantern")
  tab.click("Rename")
  tab.click("Close")
  tab.click("Rounds")
  expect tab.is_visible("Kitchen, Old lantern: lit")
}

test "a retest's channels are the same in the order, beside the question and in the lamp's details" {
  tab = open_cottage()
  walk_cottage(tab, on_1, with_slip(never_lit, 5), on_4)
  tab.click("Go to the retests")
  expect text_of(tab, "#order") == "Switch every channel on."
  tab.press("c")
  expect text_of(tab, "#reminder") == "Channels on: 1–7"
  press_keys(tab, "dcd")
  tab.click("Kitchen, Spot: Always dark")
  expect text_of(tab, ".retest-log li") == "With 1–7 on, it was dark. | With 1–7 on, it was dark."
}
