import json
import test_tabs { BrowserTab, css, open_tab }
import ./helpers { Fitted, unquoted_lines, walked_job }
import ./job { Job }
import ./navigation { Step }
import ./plan { Setting }
import ./wiring { Wiring }

pub fn add_room(tab: BrowserTab, name: Str, floor: Str, lamps: Str) {
  tab.type("Room", name)
  tab.type("Floor", floor)
  tab.type("Lamps", lamps)
  tab.click("Add room")
}

pub fn open_editor() -> BrowserTab {
  tab = open_tab("/")
  tab.click("Set up my house")
  tab
}

// Opens the rounds of a house with seven channels and three lamps.
pub fn open_cottage() -> BrowserTab {
  tab = open_editor()
  tab.type("Channels", "7")
  add_room(tab, "Kitchen", "Ground floor", "Pendant, Spot")
  add_room(tab, "Loft", "Attic", "Bulb")
  tab.click("Go to the rounds")
  tab
}

pub fn text_of(tab: BrowserTab, selector: Str) -> Text { tab.texts(css(selector)).join(" | ") }

// A step's tab can't always be found by its label, since that of Retests has a count in it.
pub fn go_to_step(tab: BrowserTab, step: Step) { tab.click(css("[role=tab] .step-{step.name}")) }

// Downloads the schedule, and gives the file's lines.
pub fn download_csv(tab: BrowserTab) -> List<Text> {
  tab.click("Download CSV")
  unquoted_lines(tab.downloads().last()?.text() else panic("it was downloaded"))
}

// Presses a key for each letter: c for "The channels are set", l for Lit, d for Dark and s for
// Skip.
pub fn press_keys(tab: BrowserTab, keys: Str) {
  for key in keys.chars { tab.press("{key}") }
}

// Answers every round. Each lamp, in walking order, has a # for the rounds that it's called lit in.
pub fn walk_rounds(tab: BrowserTab, lamps: [Text]) {
  for round in 0..lamps[0].size {
    tab.press("c")
    for lamp in lamps {
      tab.press(if lamp[round] == '#' { "l" } else { "d" })
    }
  }
}

// What a lamp shows in seven rounds, for each of these wirings. They're written out, so that a test
// doesn't take them from the plan that it checks.
pub const on_1 = "#.##..."
pub const on_2 = ".#.##.."
pub const on_4 = "...#.##"
pub const on_5 = "#...#.#"
pub const on_1_and_2 = "#####.."
pub const never_lit = "......."
pub const never_dark = "#######"

// Gives a wrong answer in this round, counting from 1.
pub fn with_slip(pattern: Str, round: Int) -> Text {
  "{pattern[..round - 1]}{if pattern[round - 1] == '#' { "." } else { "#" }}{pattern[round..]}"
}

pub fn walk_cottage(tab: BrowserTab, pendant: Str, spot: Str, bulb: Str) {
  walk_rounds(tab, [pendant, spot, bulb])
}

// Reads back a row of dots, with a # for each round that's lit.
pub fn dots(tab: BrowserTab, row: Str, round_count: Int) -> Text {
  List
    .filled_by(round_count, round => {
      is_lit = tab.count(css("{row}[data-glow=lit][aria-label^='Round {round + 1}:']")) == 1
      if is_lit { "#" } else { "." }
    })
    .join("")
}

// Opens the cottage's retests, with the kitchen's spot fed by both 1 and 2.
pub fn open_crossed_cottage() -> BrowserTab {
  tab = open_cottage()
  walk_cottage(tab, on_1, on_1_and_2, on_4)
  tab.click("Go to the retests")
  tab
}

// Opens the rounds of a house with these lamps in its hall.
pub fn open_hall(lamps: Str, channel_count: Int = 40) -> BrowserTab {
  tab = open_editor()
  tab.type("Channels", "{channel_count}")
  add_room(tab, "Hall", "Ground floor", lamps)
  tab.click("Go to the rounds")
  tab
}

// The channels that the page is asking her to switch on.
pub fn shown_setting(tab: BrowserTab) -> Setting {
  Set.of(tab.texts(css(".card .channel-board .on")).filter_map(text => text.to_int()))
}

// Sets the dimmers as they're shown, and answers for a lamp that's wired this way, until the step
// has no more questions. Returns how many there were.
pub fn answer_as(tab: BrowserTab, wiring: Wiring) -> ignorable Int {
  var count = 0
  while tab.is_visible("The channels are set") {
    on = shown_setting(tab)
    press_keys(tab, if wiring.is_lit_by(on) { "cl" } else { "cd" })
    count += 1
  }

  count
}

// Opens a house whose rounds are all answered.
pub fn open_walked(house: [Fitted]) -> BrowserTab { open_saved(walked_job(house)) }

pub fn open_saved(job: Job) -> BrowserTab {
  tab = open_tab("/")
  tab.store(:unsent, "job", json.encode(job))
  tab.reload()
  tab
}

pub fn saved_job(tab: BrowserTab) -> Job {
  Job.read(tab.stored(:unsent, "job") else "") else panic("a job has been saved")
}

// How many retests each lamp has in the job that's saved.
pub fn retest_counts(tab: BrowserTab) -> List<Int> {
  saved_job(tab).lamps().map(lamp => lamp.retests.size)
}

// The trip that's waiting to be confirmed, as in "9 for A, C", or else nothing.
pub fn next_trip(tab: BrowserTab) -> Text {
  if not tab.is_visible("The channels are set") { return "" }
  on = text_of(tab, ".card .channel-board .on").replace(" | ", " ")
  names = tab.texts(css(".trip li > span")).map(title => Text(title.cut_text(", ").1 else ""))
  "{if on.is_empty() { "nothing" } else { on }} for {names.join(", ")}"
}

// Takes every trip that's left, answers rightly, and gives what `next_trip` said of each.
pub fn take_trips(tab: BrowserTab, house: [Fitted]) -> List<Text> {
  var trips = List<Text>()
  while tab.is_visible("The channels are set") {
    trips.push(next_trip(tab))
    on = shown_setting(tab)
    listed = tab.texts(css(".trip li > span"))
    tab.press("c")
    for position, title in listed {
      lamp = house.first_where(it => it.title() == title) else panic("it's in the house")
      expect text_of(tab, "#position, #asked")
        == "Lamp {position + 1} of {listed.size} | {lamp.name}"
      tab.press(if lamp.wiring.is_lit_by(on) { "l" } else { "d" })
    }
  }

  trips
}
