import json
import test_tabs { css }
import ../helpers { Fitted, fitted, long_name, walked_job }
import ../page_helpers {
  add_room, open_editor, open_hall, open_walked, press_keys, saved_job, text_of,
}

with test_tabs

test "removing a lamp or a room asks first if it has an answer, and one Undo brings it back" {
  tab = open_editor()
  add_room(tab, "Hall", "Ground floor", "A, B")
  add_room(tab, "Loft", "Attic", "Bulb")
  tab.click("Go to the rounds")
  press_keys(tab, "cl")
  tab.click("House")
  tab.click("Remove Hall, B")
  tab.click("Remove Loft")
  expect text_of(tab, ".room-name, .lamp-name") == "A | Hall" and tab.count(css("dialog")) == 0

  before = saved_job(tab)
  for (target, question) in [
    ("Remove Hall, A", "Remove Hall, A? | Its answers will be lost."),
    ("Remove Hall", "Remove Hall? | Its lamps' answers will be lost."),
  ] {
    tab.click(target)
    expect text_of(tab, "dialog :is(h2, p)") == question and saved_job(tab) == before
    if each(true, false) { tab.click("Cancel") } else { tab.press("escape") }
    expect tab.count(css("dialog")) == 0 and saved_job(tab) == before
  }

  tab.click("Remove Hall")
  tab.click("Remove")
  expect saved_job(tab).rooms == []
  tab.click("Undo")
  expect saved_job(tab) == before and before.lamps()[0].marks.get(0) == true
}

test "her yes removes nothing that another tab has put there since she was asked" {
  tab = open_walked([fitted("A", [1], slip: 1)])
  tab.click("House")
  tab.click(each<Text>("Remove Hall", "Remove Hall, A"))
  other = walked_job([Fitted { ..fitted("Bulb", [2]), room: "Loft" }])
  tab.store(:unsent, "job", json.encode(other), is_heard: each(true, false))
  tab.click("Remove")
  expect saved_job(tab) == other
  expect tab.is_visible(
    "The job had changed in another tab, so that wasn't done. It's up to date now."
  )
}

test "a tab that has missed a lamp's first answer doesn't remove it unasked" {
  tab = open_hall("A")
  tab.click("House")
  var answered = saved_job(tab)
  answered.rooms[0].lamps[0].marks[0] = false
  tab.store(:unsent, "job", json.encode(answered), is_heard: false)
  target = each<Text>("Remove Hall", "Remove Hall, A")
  tab.click(target)
  expect saved_job(tab) == answered
  tab.click(target)
  expect tab.is_visible("Cancel")
}

test "the question fits a phone, however long the names are" {
  tab = open_walked([Fitted { ..fitted(long_name, [1], slip: 1), room: long_name }])
  tab.resize(390, 800)
  tab.click("House")
  tab.click("Remove {long_name}, {long_name}")
  expect tab.is_visible("Cancel") and not tab.overflows_horizontally(css("html, dialog"))
}
