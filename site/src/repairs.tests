// A lamp that has been repaired, whose old answers and retests no longer say anything about it.
import json
import test_tabs { BrowserTab, css }
import ./helpers { Fitted, fitted, flipped, true_marks, walked_job }
import ./job { Job, Lamp, Place, Room }
import ./page_helpers {
  answer_as, go_to_step, never_lit, on_1, on_4, open_cottage, open_crossed_cottage, open_editor,
  open_hall, open_walked, press_keys, retest_counts, saved_job, shown_setting, take_trips, text_of,
  walk_cottage, walk_rounds,
}
import ./plan { Plan }
import ./retest { next_retest }
import ./verdict { Marks, judge }
import ./walk
import ./wiring { Answer, Wiring }

with test_tabs

const warning = "It has retests from before. If it has been repaired, test it from the start."
const start_again = "Test it from the start"

test "a round warns of a lamp's old retests, and its button gets a repaired lamp its new channels" {
  set_time_limit(120s)
  house = [fitted("A", [1, 2, 12])]
  tab = open_walked(house)
  tab.resize(390, 800)
  _ = take_trips(tab, house)
  expect text_of(tab, ".queued small") == "Crossed: channels 1, 2 and 12"
  tab.click("Rounds")
  tab.click("Round 1: 1 of 1 answered")
  tab.press("c")
  expect tab.is_visible(warning)
  lit = tab.bounding_box("Lit")
  expect tab.bounding_box(css("#old-retests")).y >= lit.y + lit.height
  expect tab.bounding_box(start_again).y >= lit.y + lit.height
  expect not tab.overflows_horizontally(css("html, .card"))

  settled = saved_job(tab).lamps()
  expect settled[0].marks.size == 11 and settled[0].retests.size == 7
  tab.click(start_again)
  expect not saved_job(tab).has_answers()
  tab.click("Undo")
  expect saved_job(tab).lamps() == settled
  tab.click("Redo")

  repaired = Wiring { feeds: [1, 2] }
  answer_as(tab, repaired)
  tab.click("Go to the retests")
  answer_as(tab, repaired)
  expect retest_counts(tab) == [4]
  tab.click("See the schedule")
  expect text_of(tab, ".faults .badge, #unused")
    == "Crossed: channels 1 and 2 | No lamp was found on 3–40."
}

test "the schedule's advice on repairs isn't printed, and only a lamp with retests is warned of" {
  set_time_limit(120s)
  house = [
    Fitted { name: "A", wiring: Wiring { is_always_live: true } },
    fitted("B", [1]),
    fitted("C", [1], slip: 3),
  ]
  tab = open_walked(house)
  tab.click("Accept channel 1 for Hall, C")
  _ = take_trips(tab, house)
  tab.click("See the schedule")
  advice = "If a lamp has been repaired, test it from the start, in its details."
  expect tab.texts(css("p", text: advice)).size == 1
  tab.set_printing(true)
  expect text_of(tab, ".faults .badge") == "Always lit" and not tab.is_visible(advice)
  tab.set_printing(false)

  tab.click("Rounds")
  tab.click("Round 1: 3 of 3 answered")
  tab.click("Start this round again")
  tab.press("c")
  for name in ["A", "B", "C"] {
    expect text_of(tab, "#asked") == name
    expect tab.is_visible(warning) == (name == "A") and tab.is_visible(start_again) == (name == "A")
    press_keys(tab, "l")
  }

  expect retest_counts(tab) == [2, 0, 0]
}

// Answers a round again for the only lamp. If the page warns her, she does as it says instead, and
// this gives false.
fn answer_unless_warned(tab: BrowserTab, round: Int, is_restarted: Bool, wiring: Wiring) -> Bool {
  tab.click("Round {round}: 1 of 1 answered")
  if is_restarted { tab.click("Start this round again") }
  on = shown_setting(tab)
  tab.press("c")
  if tab.is_visible(warning) {
    tab.click(start_again)
    return false
  }

  tab.press(if wiring.is_lit_by(on) { "l" } else { "d" })
  true
}

test "whatever was repaired, she gets the lamp's new wiring if she does as the page says" {
  set_time_limit(120s)
  house = [
    each(
      Fitted { name: "A", wiring: Wiring { is_always_live: true } },
      fitted("A", [1, 2, 12]),
      fitted("A", [9, 22]),
      fitted("A", [1], slip: 3),
      fitted("A", [], slip: 1),
      fitted("A", []),
    ),
  ]
  (feeds, verdict) = each<(List<Int>, Text)>(
    ([9], "Channel 9"),
    ([1, 2], "Crossed: channels 1 and 2"),
    ([9, 22], "Crossed: channels 9 and 22"),
  )
  is_restarted = each(false, true)

  // A settled job would open at its schedule, which takes Chromium to draw.
  tab = open_editor()
  tab.store(:unsent, "job", json.encode(walked_job(house)))
  go_to_step(tab, :retests)
  _ = take_trips(tab, house)
  tab.click("Rounds")
  for round in 1..=11 {
    if not answer_unless_warned(tab, round, is_restarted, Wiring { feeds }) { break }
  }

  answer_as(tab, Wiring { feeds })
  go_to_step(tab, :retests)
  answer_as(tab, Wiring { feeds })
  expect tab.attribute(css("aside .lamp"), "aria-label") == "Hall, A: {verdict}"
}

test "every round warns of a lamp that has retests, whether or not it has an answer there" {
  house = [fitted("A", [1]), fitted("B", [9, 22])]
  tab = open_walked(house)
  press_keys(tab, "c")
  expect not tab.is_visible(warning)
  press_keys(tab, "lc")
  expect tab.is_visible("Lit") and not tab.is_visible(warning)
  tab.click("Rounds")
  is_restarted = each(false, true)
  for round in 1..=11 {
    tab.click("Round {round}: 2 of 2 answered")
    on = shown_setting(tab)
    if is_restarted { tab.click("Start this round again") }
    tab.press("c")
    for lamp in house {
      tab.click(css("aside .lamp[aria-label^='{lamp.title()}:']"))
      expect tab.is_visible(warning) == (lamp.name == "B")
      if is_restarted {
        tab.press(if lamp.wiring.is_lit_by(on) { "l" } else { "d" })
      }
    }
  }
}

test "a repaired lamp goes through the rounds again by itself" {
  tab = open_cottage()
  walk_cottage(tab, on_1, never_lit, on_4)
  tab.click("See the schedule")
  tab.click("Details of Kitchen, Spot")
  tab.click("Test it from the start")
  expect answer_as(tab, Wiring { feeds: [3] }) == 7
  tab.click("See the schedule")
  expect text_of(tab, "td .channel, td .name") == "1 | Pendant | 3 | Spot | 4 | Bulb"
}

test "a lamp that's tested from the start isn't judged by the retests of its old wiring" {
  tab = open_crossed_cottage()
  expect answer_as(tab, Wiring { feeds: [1, 2] }) == 3
  tab.click("Kitchen, Spot: Crossed: channels 1 and 2")
  tab.click("Test it from the start")
  expect answer_as(tab, Wiring { feeds: [2] }) == 7
  tab.click("See the schedule")
  expect text_of(tab, "td .channel, td .name") == "1 | Pendant | 2 | Spot | 4 | Bulb"
  expect text_of(tab, "td .note") == " |  | "
}

// The lantern is called lit in the first round alone, and dark in both of its retests.
fn open_dead_lantern() -> BrowserTab {
  tab = open_hall("Lantern")
  walk_rounds(tab, ["#.........."])
  tab.click("Go to the retests")
  press_keys(tab, "cdcd")
  tab.click("Rounds")
  tab
}

fn answer_again(tab: BrowserTab, round: Int, key: Str) {
  tab.click("Round {round}: 1 of 1 answered")
  press_keys(tab, "c{key}")
}

// Reads the lantern's verdict and the number of its retests from its details.
fn lantern_details(tab: BrowserTab) -> (Text, Int) {
  tab.click(css("aside .lamp"))
  details = (text_of(tab, "#verdict strong").trim(), tab.count(css(".retest-log li")))
  tab.click("Close")
  details
}

test "a repeated answer keeps the retests, and a reversed one erases them until it's undone" {
  tab = open_dead_lantern()
  answer_again(tab, 2, "d")
  expect text_of(tab, "#echo") == "Hall, Lantern was dark."
  expect lantern_details(tab) == ("Always dark.", 2)
  answer_again(tab, 3, "l")
  expect text_of(tab, "#echo") == "Hall, Lantern was lit. Its retests were erased."
  expect lantern_details(tab) == ("Needs a retest.", 0)
  tab.click("Undo")
  expect tab.is_visible("Hall, Lantern: dark") and text_of(tab, "h2") == "Round 3 of 11"
  tab.click("Schedule")
  expect lantern_details(tab) == ("Always dark.", 2)
}

test "the page says that retests were erased only if there were some" {
  tab = open_dead_lantern()
  answer_again(tab, 3, "l")
  answer_again(tab, 4, "l")
  expect text_of(tab, "#echo") == "Hall, Lantern was lit."
}

test "a repaired lamp gets its channel when its rounds are answered again" {
  tab = open_dead_lantern()
  expect lantern_details(tab) == ("Always dark.", 2)
  for round in 3..=6 { answer_again(tab, round, "l") }
  expect lantern_details(tab) == ("Channel 1.", 0)
}

test "starting rounds again clears a repaired lamp's retests, and keeps a crossed one's" {
  plan = Plan(40)
  crossed = Wiring { feeds: [9, 22] }
  lamps = [
    retested(plan, 2, flipped(true_marks(plan, Wiring {}), 0), Wiring {}),
    retested(plan, 3, true_marks(plan, crossed), crossed),
  ]
  var job = Job { channel_count: 40, rooms: [Room { id: 1, name: "Hall", floor: :ground, lamps }] }
  expect job.lamps().map(lamp => judge(plan, lamp.marks, lamp.retests))
    == [:always_dark, :crossed([9, 22])]

  is_all_at_once = each(false, true)
  if is_all_at_once {
    for round in 2..=5 { walk.restart_round(edit job, round) }
  }

  for round in 2..=5 {
    if not is_all_at_once { walk.restart_round(edit job, round) }
    expect job.lamps()[0].retests.size == 2
    walk.answer(edit job, plan, Place { round, lamp_id: 2 }, true)
    walk.answer(edit job, plan, Place { round, lamp_id: 3 }, crossed.is_lit_by(plan.rounds[round]))
  }

  expect job.lamps().map(lamp => lamp.retests) == [[], lamps[1].retests]
  expect job.lamps().map(lamp => judge(plan, lamp.marks, lamp.retests))
    == [:on_channel(1), :crossed([9, 22])]
}

// A lamp with these marks, whose retests have all been answered as this wiring would.
fn retested(plan: Plan, id: Int, marks: Marks, wiring: Wiring) -> Lamp {
  var lamp = Lamp { id, name: "Lamp {id}", marks }
  while next_retest(plan, marks, lamp.retests) is some(next) {
    lamp.retests.push(Answer { is_lit: wiring.is_lit_by(next.on), on: next.on })
  }

  lamp
}
