import test_tabs { BrowserTab, css, open_tab }
import ../job { Job, Lamp, Room }
import ../page_helpers {
  answer_as, dots, download_csv, never_dark, never_lit, on_1, on_2, on_4, open_cottage, open_hall,
  open_saved, press_keys, text_of, walk_cottage, walk_rounds, with_slip,
}
import ../plan { ChannelCount, Plan }
import ../wiring { Wiring }

with test_tabs

test "a lamp with a slip is retested on the channel that it nearly fits" {
  tab = open_cottage()
  walk_cottage(tab, on_1, with_slip(on_2, 4), on_4)
  expect text_of(tab, "#outcome") == "1 lamp fits no pattern."
  tab.click("Go to the retests")
  expect text_of(tab, "h2, #order")
    == "Retest 1 of Kitchen, Spot | Switch on 2, and all the others off."
  expect text_of(tab, "#hunch")
    == "It follows channel 2 in every round but round 4, so that answer may be a slip."
  expect dots(tab, ".seen", 7) == ".#..#.." and dots(tab, ".planned", 7) == ".#.##.."
  expect tab.attribute(css(".slip"), "aria-label") == "Round 4: dark"
  press_keys(tab, "cl")
  expect text_of(tab, "#echo") == "Kitchen, Spot was lit. That settles it. Channel 2."
  expect text_of(tab, "h2") == "Nothing is left to retest"
  tab.click("Take that back")
  tab.click("The channels are set")
  expect text_of(tab, "#asked") == "Spot"
}

test "retests can be taken in any order, and a double tap answers only one" {
  tab = open_cottage()
  walk_cottage(tab, on_1, with_slip(never_lit, 5), with_slip(never_dark, 7))
  tab.click("Go to the retests")
  expect text_of(tab, "#order") == "Switch every channel on."
  tab.click("Retest Loft, Bulb")
  expect text_of(tab, "#order") == "Switch every channel off."
  press_keys(tab, "cll")
  expect text_of(tab, "h2") == "Retest 2 of Loft, Bulb"
  press_keys(tab, "cl")
  expect answer_as(tab, Wiring {}) == 2
  expect tab.texts(css(".queued small")) == ["Always dark", "Always lit"]
}

test "the retests are counted, and a reload goes back to them until they're done" {
  tab = open_cottage()
  walk_cottage(tab, on_1, with_slip(on_2, 4), on_4)
  tab.reload()
  expect text_of(tab, "[role=tab] .badge, h2") == "1 | Retest 1 of Kitchen, Spot"
  press_keys(tab, "cl")
  tab.reload()
  expect text_of(tab, "[role=tab] .badge, h2") == "Channel schedule"
  expect tab.texts(css("td .note")) == ["", "Retested", ""]
}

test "a crossed lamp that's lit in every round is retested, and listed under its channels" {
  set_time_limit(120s)
  tab = open_hall("Lantern")
  crossed = Wiring { feeds: [1, 2, 6] }
  answer_as(tab, crossed)
  expect tab.is_visible("Hall, Lantern: Needs a retest")
  tab.click("Go to the retests")
  expect dots(tab, ".seen", 11) == "###########"
  expect text_of(tab, "#hunch")
    == "It was lit in every round, so it may be always live, or fed by several channels."
  expect text_of(tab, "#order") == "Switch every channel off."
  answer_as(tab, crossed)
  tab.click("See the schedule")
  expect text_of(tab, ".faults .badge") == "Crossed: channels 1, 2 and 6"
  expect download_csv(tab)[1..7] == [
    "1,Ground floor,Hall,Lantern,Crossed with 2 and 6",
    "2,Ground floor,Hall,Lantern,Crossed with 1 and 6",
    "3,,,,No lamp found",
    "4,,,,No lamp found",
    "5,,,,No lamp found",
    "6,Ground floor,Hall,Lantern,Crossed with 1 and 2",
  ]
}

test "a lamp that an earlier version called always lit opens needing two retests with all off" {
  marks = List.filled_by(11, round => "[{round},true]").join(",")
  lamp = `{"id":2,"name":"Lantern","marks":[` + marks + `],"retests":[]}`
  room = `{"id":1,"name":"Hall","floor":"ground","lamps":[` + lamp + "]}"
  tab = open_tab("/")
  tab.store(:unsent, "job", `{"name":"","channel_count":40,"rooms":[` + room + "]}")
  tab.reload()
  for number in 1..=2 {
    expect text_of(tab, "h2, #order, .queued small")
      == "Retest {number} of Hall, Lantern | Switch every channel off. | Needs a retest"
    expect text_of(tab, "#hunch").starts_with("It was lit in every round")
    press_keys(tab, "cl")
  }

  expect text_of(tab, "#echo") == "Hall, Lantern was lit. That settles it. Always lit."
}

// Gives these answers to the hall's lamp, each to its own retest with every channel on.
fn answer_with_all_on(tab: BrowserTab, keys: Str) {
  for key in keys.chars {
    expect text_of(tab, "#order, .queued small") == "Switch every channel on. | Needs a retest"
    expect tab.count(css(".accept")) == 0
    press_keys(tab, "c{key}")
  }

  expect text_of(tab, "h2") == "Nothing is left to retest"
}

test "a lamp whose bulb blew in the rounds is retested with every channel on, until two agree" {
  tab = open_hall("A")
  walk_rounds(tab, ["##........."])
  expect tab.attribute(css("aside .lamp"), "aria-label") == "Hall, A: Needs a retest"
  tab.click("Go to the retests")
  (keys, verdict) = each(
    ("dd", "Always dark"),
    ("ll", "Follows no channel"),
    ("ldd", "Always dark"),
    ("dll", "Follows no channel"),
  )
  answer_with_all_on(tab, keys)
  expect text_of(tab, ".queued small") == verdict
}

test "a blown bulb in a saved job is retested with every channel on, among forty channels or 150" {
  (count, lit_rounds) = each((40, 2), (150, 3))
  channel_count = ChannelCount(count)
  marks = Map.of(Plan(channel_count).round_indexes(), round => (round, round < lit_rounds))
  hall = Room { id: 1, name: "Hall", floor: :ground, lamps: [Lamp { id: 2, name: "A", marks }] }
  tab = open_saved(Job { channel_count, rooms: [hall] })
  expect tab.attribute(css("aside .lamp"), "aria-label") == "Hall, A: Needs a retest"
  (keys, verdict) =
    each(("dd", "Always dark"), ("ll", "Follows no channel"), ("ldd", "Always dark"))
  answer_with_all_on(tab, keys)
  expect text_of(tab, ".queued small") == verdict
}

test "one lit retest doesn't settle a lamp that was lit once, and one that never was needs none" {
  tab = open_hall("A, B")
  walk_rounds(tab, ["#..........", "..........."])
  expect tab.is_visible("Hall, B: Always dark")
  tab.click("Go to the retests")
  answer_with_all_on(tab, "ldd")
  expect text_of(tab, ".queued strong, .queued small") == "Hall, A | Always dark"
}

test "a bulb that blows late is retested on its suspects, and can end as following no channel" {
  tab = open_hall("A")
  walk_rounds(tab, ["#.##......."])
  tab.click("Go to the retests")
  expect text_of(tab, "#order, .accept") == "Switch on 1, 10, and all the others off."
  press_keys(tab, "cd")
  expect text_of(tab, ".queued small") == "Follows no channel"
}

// A lamp on 1 and 2 is lit in rounds 1 to 7.
test "two slips can pass a crossed lamp off as a sound one on a third channel" {
  tab = open_hall("A")
  walk_rounds(tab, ["###..##...."])
  expect tab.is_visible("Hall, A: Channel 12") and tab.is_visible("No lamp needs a retest.")
}
