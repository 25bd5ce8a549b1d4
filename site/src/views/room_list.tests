import test_tabs { css }
import ../page_helpers { add_room, open_editor, press_keys, saved_job, text_of }

with test_tabs

test "removing a lamp or a room asks first if it has an answer, and one Undo brings it back" {
  tab = open_editor()
  add_room(tab, "Hall", "Ground floor", "A, B")
  add_room(tab, "Loft", "Attic", "Bulb")
  tab.click("Go to the rounds")
  press_keys(tab, "cl")
  tab.click("House")
  tab.click("Remove Hall, B")
  tab.click("Remove Loft")
  expect text_of(tab, ".room-name, .lamp-name") == "A | Hall" and tab.count(css("dialog")) == 0

  before = saved_job(tab)
  for (target, question) in [
    ("Remove Hall, A", "Remove Hall, A? | Its answers will be lost."),
    ("Remove Hall", "Remove Hall? | Its lamps' answers will be lost."),
  ] {
    tab.click(target)
    expect text_of(tab, "dialog :is(h2, p)") == question and saved_job(tab) == before
    if each(true, false) { tab.click("Cancel") } else { tab.press("escape") }
    expect tab.count(css("dialog")) == 0 and saved_job(tab) == before
  }

  tab.click("Remove Hall")
  tab.click("Remove")
  expect saved_job(tab).rooms == []
  tab.click("Undo")
  expect saved_job(tab) == before and before.lamps()[0].marks.get(0) == true
}
