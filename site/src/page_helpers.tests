import test_tabs { BrowserTab, css, open_tab }
import ./wiring { Wiring }

pub fn add_room(tab: BrowserTab, name: Str, floor: Str, lamps: Str) {
  tab.type("Room", name)
  tab.type("Floor", floor)
  tab.type("Lamps", lamps)
  tab.click("Add room")
}

pub fn open_editor() -> BrowserTab {
  tab = open_tab("/")
  tab.click("Set up my house")
  tab
}

// Opens the rounds of a house with seven channels and three lamps.
pub fn open_cottage() -> BrowserTab {
  tab = open_editor()
  tab.type("Channels", "7")
  add_room(tab, "Kitchen", "Ground floor", "Pendant, Spot")
  add_room(tab, "Loft", "Attic", "Bulb")
  tab.click("Go to the rounds")
  tab
}

pub fn text_of(tab: BrowserTab, selector: Str) -> Text { tab.texts(css(selector)).join(" | ") }

// Presses a key for each letter.
pub fn press_keys(tab: BrowserTab, keys: Str) {
  for key in keys.chars { tab.press("{key}") }
}

// Answers all seven of the cottage's rounds. Each lamp has a # for the rounds that it's lit in.
pub fn walk_cottage(tab: BrowserTab, pendant: Str, spot: Str, bulb: Str) {
  for round in 0..7 {
    tab.press("c")
    for lamp in [pendant, spot, bulb] {
      tab.press(if lamp[round] == '#' { "l" } else { "d" })
    }
  }
}

// Reads back a row of dots in the same way.
pub fn dots(tab: BrowserTab, row: Str, round_count: Int) -> Text {
  List
    .filled_by(round_count, round => {
      is_lit = tab.count(css("{row}[data-glow=lit][aria-label^='Round {round + 1}:']")) == 1
      if is_lit { "#" } else { "." }
    })
    .join("")
}

// Opens the cottage's retests, with the kitchen's spot fed by both 1 and 2.
pub fn open_crossed_cottage() -> BrowserTab {
  tab = open_cottage()
  walk_cottage(tab, "#.##...", "#####..", "...#.##")
  tab.click("Go to the retests")
  tab
}

// Opens the rounds of a house with forty channels, and these lamps in its hall.
pub fn open_hall(lamps: Str) -> BrowserTab {
  tab = open_editor()
  add_room(tab, "Hall", "Ground floor", lamps)
  tab.click("Go to the rounds")
  tab
}

// Sets the dimmers as they're shown, and answers for a lamp that's wired this way, until the step
// has no more questions.
pub fn answer_as(tab: BrowserTab, wiring: Wiring) {
  while tab.is_visible("The channels are set") {
    on = Set.of(tab.texts(css(".card .channel-board .on")).filter_map(text => text.to_int()))
    press_keys(tab, if wiring.is_lit_by(on) { "cl" } else { "cd" })
  }
}
