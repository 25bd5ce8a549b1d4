import test_tabs { BrowserTab, css, open_tab }

pub fn add_room(tab: BrowserTab, name: Str, floor: Str, lamps: Str) {
  tab.type("Room", name)
  tab.type("Floor", floor)
  tab.type("Lamps", lamps)
  tab.click("Add room")
}

// Opens the rounds of a house with seven channels and three lamps.
pub fn open_cottage() -> BrowserTab {
  tab = open_tab("/")
  tab.type("Channels", "7")
  add_room(tab, "Kitchen", "Ground floor", "Pendant, Spot")
  add_room(tab, "Loft", "Attic", "Bulb")
  tab.click("Go to the rounds")
  tab
}

pub fn text_of(tab: BrowserTab, selector: Str) -> Text { tab.texts(css(selector)).join(" | ") }

// Presses a key for each letter.
pub fn press_keys(tab: BrowserTab, keys: Str) {
  for key in keys.chars { tab.press("{key}") }
}
