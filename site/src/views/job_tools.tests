import test_tabs { css }
import ../page_helpers { add_room, open_cottage, open_editor, press_keys, saved_job, text_of }

with test_tabs

test "a job that's saved to a file can be opened after a new one was started" {
  tab = open_cottage()
  press_keys(tab, "cld")
  tab.click("House")
  tab.type("Job name", "Rose Cottage")
  tab.click("Save to a file")
  saved = tab.downloads()[0]
  expect saved.name == "Rose Cottage.json"
  tab.click("Start a new job")
  tab.click("Start over")
  expect tab.count(css(".lamp-name")) == 0 and tab.value("Channels") == "40"
  tab.add_file("job.json", "application/json", saved.body)
  tab.type(css("input[type=file]"), "job.json")
  tab.click("The channels are set")
  expect text_of(tab, "#asked") == "Bulb" and tab.is_visible("Kitchen, Spot: dark")
}

test "a file that isn't a job changes nothing" {
  tab = open_editor()
  add_room(tab, "Kitchen", "Ground floor", "Pendant")
  tab.add_file("notes.json", "application/json", "[1, 2]")
  tab.type(css("input[type=file]"), "notes.json")
  expect tab.is_visible("That isn't a job that this page saved.")
  expect tab.texts(css(".lamp-name")) == ["Pendant"]
}

test "erasing the answers keeps the lamps, and can be undone" {
  tab = open_cottage()
  press_keys(tab, "cld")
  tab.click("House")
  tab.click("Erase the answers")
  tab.click("Erase answers")
  tab.click("Rounds")
  expect tab.is_visible("Round 1: 0 of 3 answered")
  tab.click("Undo")
  expect tab.is_visible("Round 1: 2 of 3 answered")
}

test "a room can be added to a file whose room has the highest id that there is" {
  tab = open_editor()
  room = `{"id":9223372036854775807,"name":"Hall","floor":"ground"}`
  tab.add_file("job.json", "application/json", `{"channel_count":7,"rooms":[` + room + "]}")
  tab.type(css("input[type=file]"), "job.json")
  add_room(tab, "Loft", "Attic", "Bulb x2")
  tab.reload()
  expect tab.texts(css(".room-name")) == ["Loft", "Hall"]
  expect tab.texts(css(".lamp-name")) == ["Bulb 1", "Bulb 2"]
}

test "a job with two lamps of one name isn't opened from a file, but isn't lost from the browser" {
  lamps = `[{"id":2,"name":"Spot","marks":[[0,true]]},{"id":3,"name":"Spot"}]`
  text =
    `{"channel_count":7,"rooms":[{"id":1,"name":"Hall","floor":"ground","lamps":` + lamps + "}]}"
  tab = open_editor()
  tab.add_file("job.json", "application/json", text)
  tab.type(css("input[type=file]"), "job.json")
  expect tab.is_visible("That isn't a job that this page saved.")
  expect tab.count(css(".lamp-name")) == 0
  tab.store(:unsent, "job", text)
  tab.reload()
  expect tab.is_visible("Hall, Spot: lit") and tab.is_visible("Hall, Spot 2: not answered")
}

test "a job that's cut short in the browser is set aside once a new one is saved" {
  tab = open_cottage()
  damaged = tab.stored(:unsent, "job")?.first_bytes(40) else panic("a job has been saved")
  tab.store(:unsent, "job", damaged, is_heard: false)
  tab.reload()
  tab.click("Set up my house")
  add_room(tab, "Hall", "Ground floor", "A")
  expect saved_job(tab).rooms.map(room => room.name) == ["Hall"]
  expect tab.stored(:unsent, "job.unread") == damaged
}
