import test_tabs { BrowserTab, css, open_tab, wait }
import ./page_helpers {
  add_room, dots, open_cottage, open_editor, press_keys, text_of, walk_cottage,
}

with test_tabs

test "rooms and lamps are listed, and are still there after a reload" {
  tab = open_editor()
  expect tab.is_disabled("Add room")
  add_room(tab, "Kitchen", "Ground floor", "Pendant, Spot x2")
  add_room(tab, "Loft", "Attic", "")
  tab.type("More lamps for Loft", "Bulb")
  tab.press("enter")
  tab.click("Remove Kitchen, Spot 1")
  tab.reload()
  expect tab.texts(css(".lamp-name")) == ["Pendant", "Spot 2", "Bulb"]
  expect tab.value("Floor of Loft") == "attic"
}

test "a removed room comes back with Undo" {
  tab = open_editor()
  add_room(tab, "Kitchen", "Ground floor", "Pendant")
  tab.click("Remove Kitchen")
  expect tab.texts(css(".lamp-name")) == []
  tab.click("Undo")
  expect tab.texts(css(".lamp-name")) == ["Pendant"]
  tab.click("Redo")
  expect tab.texts(css(".lamp-name")) == []
}

test "a room can be renamed, but not to nothing" {
  tab = open_editor()
  add_room(tab, "Kitchen", "Ground floor", "Pendant")
  tab.type("Name of Kitchen", " ")
  tab.press("enter")
  expect tab.value("Name of Kitchen") == "Kitchen"
  tab.type("Name of Kitchen", "Galley")
  tab.press("enter")
  expect tab.value("Name of Galley") == "Galley"
  tab.click("Undo")
  expect tab.value("Name of Kitchen") == "Kitchen"
}

test "the number of rounds follows the number of channels, if that's one that can be used" {
  tab = open_editor()
  summary = css("#plan-summary")
  expect tab.texts(summary)
    == ["40 channels take 11 rounds, of which 5 are spare ones that catch mistakes."]
  tab.type("Channels", "96")
  tab.press("enter")
  tab.type("Channels", each("0", "151", "", "4.5"))
  tab.press("enter")
  expect tab.is_visible("Enter 1 to 150.")
  expect tab.texts(summary)
    == ["96 channels take 13 rounds, of which 6 are spare ones that catch mistakes."]
}

test "the picture has the top floor first, and each floor's rooms in walking order" {
  tab = open_editor()
  expect tab.is_visible("Your rooms will appear here.")
  add_room(tab, "Kitchen", "Ground floor", "Pendant, Spot x2")
  add_room(tab, "Loft", "Attic", "Bulb")
  add_room(tab, "Hall", "Ground floor", "")
  expect tab.texts(css(".room-name")) == ["Loft", "Kitchen", "Hall"]
  expect tab.count(css(".floor-ground .lamp")) == 3
}

test "a round says which channels to switch on, and then asks about each lamp in walking order" {
  tab = open_cottage()
  expect text_of(tab, "#order") == "Switch on 1, 5, 6, and all the others off."
  expect tab.texts(css(".channel-board .on")) == ["1", "5", "6"]
  tab.click("The channels are set")
  expect text_of(tab, "#position, #where, #asked, #next")
    == "Lamp 1 of 3 | Ground floor · Kitchen | Pendant | Next: Kitchen, Spot"
  tab.click("Lit")
  tab.click("Dark")
  expect text_of(tab, "#where, #asked, #reminder, #echo")
    == "Attic · Loft | Bulb | Channels on: 1, 5, 6 | Kitchen, Spot was dark."
  expect tab.is_visible("Kitchen, Pendant: lit") and tab.is_visible("Kitchen, Spot: dark")
  expect tab.is_visible("Loft, Bulb: not answered") and tab.is_visible("Round 1: 2 of 3 answered")
  tab.click("Dark")
  expect text_of(tab, "h2, #order") == "Round 2 of 7 | Switch on 2, 6, 7, and all the others off."
}

test "no answer is taken until the channels have been set" {
  tab = open_cottage()
  press_keys(tab, "ld")
  expect tab.is_visible("Round 1: 0 of 3 answered")
  press_keys(tab, "cldldd")
  expect tab.is_visible("Round 1: 3 of 3 answered") and tab.is_visible("Round 2: 0 of 3 answered")
}

test "an answer can be taken back, and the channels are set again if that's in another round" {
  tab = open_cottage()
  press_keys(tab, "cldl")
  tab.click("Take that back")
  expect text_of(tab, "h2, #asked") == "Round 1 of 7 | Bulb"
  press_keys(tab, "dc")
  tab.click("Undo")
  expect text_of(tab, "h2, #order") == "Round 1 of 7 | Switch on 1, 5, 6, and all the others off."
}

test "a skipped lamp comes up again, and an answered one can be picked and corrected" {
  tab = open_cottage()
  press_keys(tab, "csll")
  expect text_of(tab, "#asked") == "Pendant"
  tab.click("Kitchen, Spot: lit")
  expect tab.is_visible("You said that it was lit. A new answer replaces that.")
  tab.click("Dark")
  expect tab.is_visible("Kitchen, Spot: dark") and text_of(tab, "#asked") == "Pendant"
}

test "changing the number of channels asks before it erases the answers" {
  tab = open_cottage()
  press_keys(tab, "cl")
  tab.click("House")
  tab.type("Channels", "8")
  tab.press("enter")
  tab.click("Cancel")
  expect tab.value("Channels") == "7"
  tab.type("Channels", "8")
  tab.press("enter")
  tab.click("Erase answers")
  tab.click("Go to the rounds")
  expect tab.is_visible("Round 1: 0 of 3 answered") and tab.is_visible("The channels are set")
}

// With seven channels, the first has the pattern #.##... and each later one is a round behind.
test "a lamp with a slip is retested on the channel that it nearly fits" {
  tab = open_cottage()
  walk_cottage(tab, "#.##...", ".#..#..", "...#.##")
  expect text_of(tab, "#outcome") == "1 lamp fits no pattern."
  tab.click("Go to the retests")
  expect text_of(tab, "h2, #order")
    == "Retest 1 of Kitchen, Spot | Switch on 2, and all the others off."
  expect text_of(tab, "#hunch")
    == "It follows channel 2 in every round but round 4, so that answer may be a slip."
  expect dots(tab, ".seen", 7) == ".#..#.." and dots(tab, ".planned", 7) == ".#.##.."
  expect tab.attribute(css(".slip"), "aria-label") == "Round 4: dark"
  press_keys(tab, "cl")
  expect text_of(tab, "#echo") == "Kitchen, Spot was lit. That settles it. Channel 2."
  expect text_of(tab, "h2") == "Nothing is left to retest"
  tab.click("Take that back")
  expect text_of(tab, "#asked") == "Spot"
}

test "retests can be taken in any order, and a double tap answers only one" {
  tab = open_cottage()
  walk_cottage(tab, "#.##...", "....#..", "######.")
  tab.click("Go to the retests")
  expect text_of(tab, "#order") == "Switch every channel on."
  tab.click("Retest Loft, Bulb")
  expect text_of(tab, "#order") == "Switch every channel off."
  press_keys(tab, "cll")
  expect text_of(tab, "h2") == "Retest 2 of Loft, Bulb"
  press_keys(tab, "clcdcd")
  expect tab.texts(css(".queued small")) == ["Always dark", "Always lit"]
}

test "the schedule goes by channel, and lamps can share one" {
  tab = open_cottage()
  walk_cottage(tab, "#...#.#", ".#.##..", "#...#.#")
  tab.click("See the schedule")
  expect tab.texts(css("td .channel")) == ["2", "5", "5"]
  expect tab.texts(css("td .name")) == ["Spot", "Pendant", "Bulb"]
  expect tab.texts(css("td .note")) == ["", "One of 2 lamps", "One of 2 lamps"]
  expect tab.texts(css(".stats dd")) == ["3 of 3", "0", "0"]
  expect text_of(tab, "#unused") == "No lamp was found on 1, 3, 4, 6, 7."
  expect tab.texts(css(".lamp .tag")) == ["5", "5", "2"]
  tab.click("Channel 2")
  expect tab.texts(css(".lamp[data-glow=lit] .tag")) == ["2"]
}

test "faults are listed, and a schedule that isn't final says so" {
  tab = open_cottage()
  walk_cottage(tab, ".......", "#######", "#.#....")
  tab.click("Schedule")
  expect text_of(tab, ".faults strong, .faults .badge")
    == "Kitchen, Pendant | Always dark | Kitchen, Spot | Always lit"
  expect tab.texts(css(".stats dd")) == ["0 of 3", "2", "1"]
  expect text_of(tab, "#incomplete")
    == "This isn't final. It leaves out 1 lamp that's still to be tested."
  expect tab.count(css("#unused")) == 0
  tab.click("Download CSV")
  expect tab.downloads().map(file => file.name) == ["Lighting channels.csv"]
}

test "a lamp's details show its answers and its retests, which can be redone" {
  tab = open_cottage()
  walk_cottage(tab, "#.##...", ".#..#..", "...#.##")
  tab.click("Go to the retests")
  press_keys(tab, "cl")
  tab.click("Kitchen, Spot: Channel 2")
  expect dots(tab, "dialog .seen", 7) == ".#..#.." and dots(tab, "dialog .planned", 7) == ".#.##.."
  expect text_of(tab, ".retest-log li") == "With 2 on, it was lit."
  tab.click("Redo its retests")
  expect text_of(tab, "h2") == "Retest 1 of Kitchen, Spot"
    and tab.is_visible("The channels are set")
}

test "a mended lamp goes through the rounds again by itself" {
  tab = open_cottage()
  walk_cottage(tab, "#.##...", ".......", "...#.##")
  tab.click("See the schedule")
  tab.click("Details of Kitchen, Spot")
  tab.click("Test it from the start")
  press_keys(tab, "cdcdclcdclclcd")
  tab.click("See the schedule")
  expect text_of(tab, "td .channel, td .name") == "1 | Pendant | 3 | Spot | 4 | Bulb"
}

test "a lamp keeps its answers when it's renamed" {
  tab = open_cottage()
  press_keys(tab, "cl")
  tab.click("House")
  tab.click("Rename Kitchen, Pendant")
  tab.type("Name", "Old lantern")
  tab.click("Rename")
  tab.click("Close")
  tab.click("Rounds")
  expect tab.is_visible("Kitchen, Old lantern: lit")
}

// Answers each question as someone would who looks at the practice house's lamp.
fn answer_truly(tab: BrowserTab) {
  while tab.is_visible("The channels are set") or tab.is_visible("Lit") {
    tab.press("c")
    tab.press(if tab.count(css(".glimpse .pendant-lit")) == 1 { "l" } else { "d" })
  }
}

test "the welcome screen plays the rounds, and ends on the chandelier's channel" {
  tab = open_tab("/")
  expect text_of(tab, ".caption") == "Round 1 of 11. Watch the chandelier in the living room."
  wait(14s)
  expect text_of(tab, ".caption") == "Only channel 12 has the chandelier's pattern."
  expect dots(tab, ".seen", 11) == "###..##...." and dots(tab, ".planned", 11) == "###..##...."
}

test "the practice house's wiring, faults and slips are all found" {
  set_time_limit(120s)
  tab = open_tab("/")
  tab.click("Try the practice house")

  // The lantern is on channel 17, which is on in the first round.
  press_keys(tab, "c")
  expect tab.is_visible("Hall, Lantern: really lit")
  tab.click("Dark")
  tab.click("Walk this round for me")
  expect text_of(tab, "h2") == "Round 2 of 11"
  tab.click("Walk every round for me")
  tab.click("Go to the retests")
  expect tab.texts(css(".queued strong"))
    == ["Hall, Lantern", "Hall, Stair light", "Bedroom, Ceiling light"]
  answer_truly(tab)
  tab.click("See the schedule")
  expect tab.texts(css(".stats dd")) == ["17 of 20", "3", "0"]
  expect tab.texts(css(".faults .badge"))
    == ["Crossed: channels 9 and 22", "Always dark", "Always lit"]
  expect tab.texts(css(".lamp .tag")).join(" ")
    == "40 14 23 38 ! 26 35 7 19 28 ! 17 ! 1 31 31 31 12 4 4"
}

test "practice leaves a job that's under way as it was, and a reload goes back to its place" {
  tab = open_cottage()
  press_keys(tab, "cldll")
  tab.click("Which Channel Is That Lamp")
  tab.click("Try the practice house")
  expect tab.is_disabled("Undo")
  press_keys(tab, "cll")
  if each(true, false) { tab.reload() } else { tab.click("Go to my house") }
  expect tab.is_disabled("Undo")
  expect text_of(tab, "h2, #order") == "Round 2 of 7 | Switch on 2, 6, 7, and all the others off."
  expect tab.is_visible("Round 1: 3 of 3 answered") and tab.is_visible("Round 2: 0 of 3 answered")
}

test "a job that's saved to a file can be opened after a new one was started" {
  tab = open_cottage()
  press_keys(tab, "cld")
  tab.click("House")
  tab.type("Job name", "Rose Cottage")
  tab.click("Save to a file")
  saved = tab.downloads()[0]
  expect saved.name == "Rose Cottage.json"
  tab.click("Start a new job")
  tab.click("Start over")
  expect tab.count(css(".lamp-name")) == 0 and tab.value("Channels") == "40"
  tab.add_file("job.json", "application/json", saved.body)
  tab.type(css("input[type=file]"), "job.json")
  tab.click("The channels are set")
  expect text_of(tab, "#asked") == "Bulb" and tab.is_visible("Kitchen, Spot: dark")
}

test "a file that isn't a job changes nothing" {
  tab = open_editor()
  add_room(tab, "Kitchen", "Ground floor", "Pendant")
  tab.add_file("notes.json", "application/json", "[1, 2]")
  tab.type(css("input[type=file]"), "notes.json")
  expect tab.is_visible("That isn't a job that this page saved.")
  expect tab.texts(css(".lamp-name")) == ["Pendant"]
}

test "erasing the answers keeps the lamps, and can be undone" {
  tab = open_cottage()
  press_keys(tab, "cld")
  tab.click("House")
  tab.click("Erase the answers")
  tab.click("Erase answers")
  tab.click("Rounds")
  expect tab.is_visible("Round 1: 0 of 3 answered")
  tab.click("Undo")
  expect tab.is_visible("Round 1: 2 of 3 answered")
}

test "the round sheet lists every round's channels" {
  tab = open_cottage()
  tab.click("All the rounds on one sheet")
  expect tab.count(css("dialog li")) == 7
  expect text_of(tab, "dialog li:last-child p")
    == "Round 7. Switch on 4, 5, 7, and all the others off."
  expect text_of(tab, "dialog li:last-child .on") == "4 | 5 | 7"
  press_keys(tab, "cl")
  tab.click("Close")
  expect tab.is_visible("The channels are set")
}
