import test_tabs { css }
import ../helpers { fitted, one_joint }
import ../page_helpers {
  answer_as, download_csv, go_to_step, never_dark, never_lit, on_1, on_2, on_4, on_5, open_cottage,
  open_crossed_cottage, open_walked, press_keys, take_trips, text_of, walk_cottage, with_slip,
}
import ../wiring { Wiring }

with test_tabs

test "the schedule goes by channel, and lamps can share one" {
  tab = open_cottage()
  walk_cottage(tab, on_5, on_2, on_5)
  tab.click("See the schedule")
  expect tab.texts(css("td .channel")) == ["2", "5", "5"]
  expect tab.texts(css("td .name")) == ["Spot", "Pendant", "Bulb"]
  expect tab.texts(css("td .note")) == ["", "One of 2 lamps", "One of 2 lamps"]
  expect tab.texts(css(".stats dd")) == ["3 of 3", "0", "0"]
  expect text_of(tab, "#unused") == "No lamp was found on 1, 3, 4, 6, 7."
  expect tab.texts(css(".lamp .tag")) == ["5", "5", "2"]
  tab.click("Channel 2")
  expect tab.texts(css(".lamp[data-glow=lit] .tag")) == ["2"]
}

test "faults are listed, and a schedule that isn't final says so" {
  tab = open_cottage()
  walk_cottage(tab, never_lit, never_dark, with_slip(on_1, 4))
  tab.click("Go to the retests")
  tab.click("Retest Kitchen, Spot")
  press_keys(tab, "clcl")
  tab.click("Schedule")
  expect text_of(tab, ".faults strong, .faults .badge")
    == "Kitchen, Pendant | Always dark | Kitchen, Spot | Always lit"
  expect tab.texts(css(".stats dd")) == ["0 of 3", "2", "1"]
  expect text_of(tab, "#incomplete")
    == "This isn't final. It leaves out 1 lamp that's still to be tested."
  expect tab.count(css("#unused")) == 0
  expect tab.attribute(css(".lamp:has(.pendant-lit)"), "aria-label") == "Kitchen, Spot: Always lit"
  expect download_csv(tab)[7..] == [
    "7,,,,No lamp found yet",
    ",Ground floor,Kitchen,Pendant,Always dark",
    ",Ground floor,Kitchen,Spot,Always lit",
    ",Attic,Loft,Bulb,Needs a retest",
  ]
  expect tab.downloads().map(file => file.name) == ["Lighting channels.csv"]
}

test "a printed schedule has its rows, and no buttons" {
  tab = open_cottage()
  walk_cottage(tab, on_5, on_2, on_5)
  tab.click("See the schedule")
  expect tab.is_visible("Download CSV") and tab.is_visible("Undo")
  tab.set_printing(true)
  expect tab.texts(css("td .name")) == ["Spot", "Pendant", "Bulb"]
  expect not tab.is_visible("Download CSV") and not tab.is_visible("Undo")
}

test "a crossed lamp is a fault, and is under both of its channels on the page and in the file" {
  tab = open_crossed_cottage()
  expect answer_as(tab, Wiring { feeds: [1, 2] }) == 3
  tab.click("See the schedule")
  expect text_of(tab, ".faults strong, .faults .badge")
    == "Kitchen, Spot | Crossed: channels 1 and 2"
  expect text_of(tab, ".faults small")
    == "Each of these channels lights it alone. Look for a joint that ties their outputs together."
  expect text_of(tab, "td .channel, td .name") == "1 | Pendant | 1 | Spot | 2 | Spot | 4 | Bulb"
  expect text_of(tab, "#unused") == "No lamp was found on 3, 5–7."
  expect download_csv(tab)[1..6] == [
    "1,Ground floor,Kitchen,Pendant,One of 2 lamps",
    "1,Ground floor,Kitchen,Spot,Crossed with 2. One of 2 lamps",
    "2,Ground floor,Kitchen,Spot,Crossed with 1",
    "3,,,,No lamp found",
    "4,Attic,Loft,Bulb,",
  ]
}

test "neither the page nor the file says that a channel has no lamp, until every lamp is settled" {
  tab = open_cottage()
  walk_cottage(tab, on_1, with_slip(on_2, 4), on_4)
  tab.click("Schedule")
  tab.click("Download CSV")
  expect tab.count(css("#unused")) == 0
  expect tab.downloads()[0].text().lines()[2..4]
    == ["2,,,,No lamp found yet", "3,,,,No lamp found yet"]
  go_to_step(tab, :retests)
  press_keys(tab, "cl")
  tab.click("See the schedule")
  tab.click("Download CSV")
  expect text_of(tab, "#unused") == "No lamp was found on 3, 5–7."
  expect tab.downloads()[1].text().lines()[2..4]
    == ["2,Ground floor,Kitchen,Spot,Retested", "3,,,,No lamp found"]
}

test "lamps on one joint are one fault, on the page and in print, and the file has each" {
  set_time_limit(120s)
  tab = open_walked(one_joint)
  _ = take_trips(tab, one_joint)
  tab.click("See the schedule")
  rows = download_csv(tab)
  expect rows.size == 47
  for (channel, other) in [(9, 22), (22, 9)] {
    expect rows.filter(row => row.starts_with("{channel},")) == one_joint.map(lamp => {
      "{channel},Ground floor,{lamp.room},{lamp.name},Crossed with {other}. One of 4 lamps"
    })
  }

  for lamp in one_joint {
    tab.click("Details of {lamp.title()}")
    expect text_of(tab, "dialog h2") == lamp.title()
    expect text_of(tab, "#verdict").contains("Each of these channels lights it alone.")
    tab.click("Close")
  }

  for is_printing in [false, true] {
    tab.set_printing(is_printing)
    expect tab.texts(css(".stats dd")) == ["0 of 4", "1 (4 lamps)", "0"]
    expect text_of(tab, ".faults .badge, .faults strong")
      == "Crossed: channels 9 and 22 | Hall, Spot 1 | Hall, Spot 2 | Hall, Spot 3 | Loft, Bulb"
    expect text_of(tab, ".faults small")
      == "Each of these channels lights them alone. Look for a joint that ties their outputs together."
    expect tab.texts(css(".faults button")).size == if is_printing { 0 } else { 4 }
  }
}

test "a shared fault stands where its first lamp would, and every other stays by itself" {
  set_time_limit(120s)
  house = [
    fitted("A", [9, 22]),
    fitted("B", [9, 30]),
    fitted("C", [9, 22]),
    fitted("D", []),
    fitted("E", []),
  ]
  tab = open_walked(house)
  _ = take_trips(tab, house)
  tab.click("See the schedule")
  expect tab.texts(css(".stats dd")) == ["0 of 5", "4 (5 lamps)", "0"]
  expect [1, 2, 3, 4].map(n => text_of(tab, ".faults > :nth-child({n}) :is(strong, .badge)")) == [
    "Crossed: channels 9 and 22 | Hall, A | Hall, C",
    "Hall, B | Crossed: channels 9 and 30",
    "Hall, D | Always dark",
    "Hall, E | Always dark",
  ]
}
