import test_tabs { BrowserTab, css }
import ../page_helpers {
  never_lit, on_1, on_4, open_cottage, open_hall, press_keys, text_of, walk_cottage, with_slip,
}

with test_tabs

// Whether every run that's in this place is marked as one, and takes up a single line.
fn are_runs_whole(tab: BrowserTab, place: Str) -> Bool {
  runs = css("{place} .run")
  tab.count(runs) == text_of(tab, place).split_text("–").list().size - 1
    and tab.bounding_boxes(runs).all(box => box.height < 30.0)
}

test "round 1 has 32–34 on one line on a phone, in its order, under its answers and on the sheet" {
  set_time_limit(120s)
  tab = open_hall("Lantern")
  tab.resize(each(390, 360, 320), 800)
  expect tab.texts(css("#order .run")) == ["7–10,", "21–23,", "32–34,"]
  expect are_runs_whole(tab, "#order")
  tab.press("c")
  expect text_of(tab, "#reminder")
    == "Channels on: 1, 7–10, 12, 17, 18, 21–23, 27, 30, 32–34, 38, 40"
  expect are_runs_whole(tab, "#reminder")
  tab.click("All the rounds on one sheet")
  expect are_runs_whole(tab, "dialog li p")
}

test "runs are kept whole on the schedule, and in a lamp's retests" {
  set_time_limit(120s)
  tab = open_cottage()
  tab.resize(390, 800)
  walk_cottage(tab, on_1, with_slip(never_lit, 5), on_4)
  tab.click("Go to the retests")
  press_keys(tab, "cdcd")
  tab.click("See the schedule")
  expect are_runs_whole(tab, "#unused")
  tab.click("Details of Kitchen, Spot")
  expect are_runs_whole(tab, ".retest-log li")
}
