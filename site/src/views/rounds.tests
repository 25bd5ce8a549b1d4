import test_tabs { BrowserTab, css }
import ../page_helpers { open_cottage, open_hall, press_keys, text_of, walk_rounds }

with test_tabs

test "a round says which channels to switch on, and then asks about each lamp in walking order" {
  tab = open_cottage()
  expect text_of(tab, "#order") == "Switch on 1, 5, 6, and all the others off."
  expect tab.texts(css(".channel-board .on")) == ["1", "5", "6"]
  tab.click("The channels are set")
  expect text_of(tab, "#position, #where, #asked, #next")
    == "Lamp 1 of 3 | Ground floor · Kitchen | Pendant | Next: Kitchen, Spot"
  tab.click("Lit")
  tab.click("Dark")
  expect text_of(tab, "#where, #asked, #reminder, #echo")
    == "Attic · Loft | Bulb | Channels on: 1, 5, 6 | Kitchen, Spot was dark."
  expect tab.is_visible("Kitchen, Pendant: lit") and tab.is_visible("Kitchen, Spot: dark")
  expect tab.is_visible("Loft, Bulb: not answered") and tab.is_visible("Round 1: 2 of 3 answered")
  tab.click("Dark")
  expect text_of(tab, "h2, #order") == "Round 2 of 7 | Switch on 2, 6, 7, and all the others off."
}

test "no answer is taken until the channels have been set" {
  tab = open_cottage()
  press_keys(tab, "ld")
  expect tab.is_visible("Round 1: 0 of 3 answered")
  press_keys(tab, "cldldd")
  expect tab.is_visible("Round 1: 3 of 3 answered") and tab.is_visible("Round 2: 0 of 3 answered")
}

test "two rounds with the same channels on each need their own confirmation" {
  tab = open_hall("A", channel_count: 1)
  walk_rounds(tab, ["#."])
  expect text_of(tab, "h2, #order") == "Round 3 of 7 | Switch every channel on."
  press_keys(tab, "cll")
  expect tab.is_visible("Round 3: 1 of 1 answered") and tab.is_visible("Round 4: 0 of 1 answered")
  expect text_of(tab, "h2, #order") == "Round 4 of 7 | Switch every channel on."
  walk_rounds(tab, ["#..."])
  expect tab.is_visible("Hall, A: Channel 1")
}

test "a round's confirmation outlasts the round sheet, but not another step or a reload" {
  set_time_limit(120s)
  tab = open_hall("A, B, C")
  press_keys(tab, "cl")
  tab.click("All the rounds on one sheet")
  tab.click("Close")
  tab.click("Rounds")
  expect text_of(tab, "#asked") == "B"
  for is_reloaded in [false, true] {
    if is_reloaded {
      tab.reload()
    } else {
      tab.click("Schedule")
      tab.click("Rounds")
    }

    tab.press("l")
    expect tab.is_visible("The channels are set") and tab.is_visible("Round 1: 1 of 3 answered")
    tab.press("c")
    expect text_of(tab, "#asked") == "B"
  }
}

test "an answer can be taken back, and the channels are set again if that's in another round" {
  tab = open_cottage()
  press_keys(tab, "cld")
  tab.click("Take that back")
  expect text_of(tab, "h2, #asked") == "Round 1 of 7 | Spot"
  press_keys(tab, if each(true, false) { "dl" } else { "dlc" })
  tab.click("Undo")
  expect text_of(tab, "h2, #order") == "Round 1 of 7 | Switch on 1, 5, 6, and all the others off."
  tab.press("c")
  expect text_of(tab, "#asked") == "Bulb"
}

test "a skipped lamp comes up again, and an answered one can be picked and corrected" {
  tab = open_cottage()
  press_keys(tab, "csll")
  expect text_of(tab, "#asked") == "Pendant"
  tab.click("Kitchen, Spot: lit")
  expect tab.is_visible("You said that it was lit. A new answer replaces that.")
  tab.click("Dark")
  expect tab.is_visible("Kitchen, Spot: dark") and text_of(tab, "#asked") == "Pendant"
}

test "the round sheet lists every round's channels" {
  tab = open_cottage()
  tab.click("All the rounds on one sheet")
  expect tab.count(css("dialog li")) == 7
  expect text_of(tab, "dialog li:last-child p")
    == "Round 7. Switch on 4, 5, 7, and all the others off."
  expect text_of(tab, "dialog li:last-child .on") == "4 | 5 | 7"
  press_keys(tab, "cl")
  tab.click("Close")
  expect tab.is_visible("The channels are set")
}

test "a round can be started again, which leaves the others as they were" {
  tab = open_cottage()
  press_keys(tab, "cldlcdd")
  tab.click("Round 1: 3 of 3 answered")
  tab.press("c")
  tab.click("Start this round again")
  expect tab.is_visible("Round 1: 0 of 3 answered") and tab.is_visible("Round 2: 2 of 3 answered")
  expect tab.is_visible("The channels are set") and not tab.is_visible("Start this round again")
}

test "a key that's held down answers once" {
  tab = open_cottage()
  tab.press("c")
  tab.key_down("l")
  tab.key_repeat("l")
  tab.key_up("l")
  expect tab.is_visible("Round 1: 1 of 3 answered")
}

test "the picture and the bars show the round so far" {
  tab = open_cottage()
  press_keys(tab, "cld")
  expect tab.attribute(css(".lamp[aria-current=true]"), "aria-label") == "Loft, Bulb: not answered"
  expect tab.attribute(css(".lamp:has(.pendant-lit)"), "aria-label") == "Kitchen, Pendant: lit"
  expect tab.attribute(css(".lamp:has(.pendant-dark)"), "aria-label") == "Kitchen, Spot: dark"
  expect (tab.attribute(css("[aria-current=true] .track span"), "style") else "").contains("66%")
}

test "only the practice house has a helper, and lamps that light by themselves" {
  tab = open_cottage()
  tab.press("c")
  aids = css(".helper, .glimpse, .pendant-lit")
  expect tab.count(aids) == 0
  tab.click("Which Channel Is That Lamp")
  tab.click("Try the practice house")
  tab.press("c")
  expect tab.count(css(".helper, .glimpse")) == 2 and tab.count(aids) > 2
}
