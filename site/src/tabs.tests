// Several tabs share one job and one set of dimmers, and any of them can miss what another did.
import json
import random
import test_tabs { BrowserTab, TabStorageArea, css, open_tab }
import ./helpers { Fitted, fitted, one_joint, one_slip, three_slips, walked_job }
import ./job { Job }
import ./page_helpers {
  go_to_step, never_dark, next_trip, open_cottage, open_hall, open_walked, press_keys,
  retest_counts, saved_job, shown_setting, take_trips, text_of, walk_rounds,
}
import ./plan { Plan, Setting }

with test_tabs

test "a trip ends when another tab confirms a different one, and goes on once it's confirmed again" {
  set_time_limit(120s)
  house = [fitted("A", [1, 2], slip: 1), fitted("C", [9], slip: 2)]
  first = open_walked(house)
  first.click("Retest Hall, A")
  expect text_of(first, "#order") == "Switch on 2, and all the others off."
  press_keys(first, "clc")
  second = open_tab("/")
  expect text_of(second, "#order") == "Switch on 9, and all the others off."
  second.press("c")
  first.press("d")
  expect retest_counts(first) == [1, 0]
  expect text_of(first, "#order") == "Switch on 1, 3, 11–13, 24, 25, 35, and all the others off."
  expect second.is_visible("Lit")
  first.press("c")
  expect second.is_visible("The channels are set")
  first.press("l")
  _ = take_trips(first, house)
  expect text_of(first, ".queued small") == "Crossed: channels 1 and 2 | Channel 9"
}

test "a round has to be confirmed again after another tab's trip" {
  first = open_walked([fitted("A", [1]), fitted("C", [9], slip: 2)])
  first.click("Rounds")
  first.click("Round 1: 2 of 2 answered")
  first.press("c")
  before = saved_job(first)
  second = open_tab("/")
  second.press("c")
  first.press("d")
  expect saved_job(first) == before
  expect text_of(first, "h2") == "Round 1 of 11" and first.is_visible("The channels are set")
}

test "the same setting, or one in the practice house, interrupts no other tab" {
  first = open_hall("A, B, C")
  first.press("c")
  second = open_tab("/")
  second.click("Go to the rounds")
  second.press("c")
  second.click("Which Channel Is That Lamp")
  second.click("Try the practice house")
  second.click("Round 2: 0 of 20 answered")
  second.press("c")
  first.press("l")
  expect first.is_visible("Round 1: 1 of 3 answered") and first.is_visible("Lit")

  second.click("Go to my house")
  second.click("Round 2: 0 of 3 answered")
  second.press("c")
  before = saved_job(first)
  press_keys(first, "ld")
  expect saved_job(first) == before and first.is_visible("The channels are set")
}

test "a round and another tab's trip go on together if they have the same setting" {
  first = open_hall("A", channel_count: 1)
  walk_rounds(first, [never_dark])
  first.click("Round 2: 1 of 1 answered")
  expect text_of(first, "#order") == "Switch every channel off."
  first.press("c")
  second = open_tab("/")
  expect text_of(second, "h2, #order") == "Retest 1 of Hall, A | Switch every channel off."
  second.press("c")
  expect [first, second].all(tab => tab.is_visible("Lit") and tab.is_visible("Dark"))
  second.click("Lit")
  first.click("Dark")
  expect text_of(first, "#echo") == "Hall, A was dark. Its retests were erased."
}

const refusal =
  "The dimmers were changed in another tab, so that answer wasn't taken. Set them again."

// Gives one browser what another has stored, as if they were tabs of one, so that it can miss it.
fn pass_on(from: BrowserTab, to: BrowserTab, is_heard: Bool) {
  for area in [TabStorageArea.local, :unsent] {
    for key in from.stored_keys(area).filter(it => not it.starts_with("stet-")) {
      text = from.stored(area, key)
      if text != to.stored(area, key) { to.store(area, key, text, is_heard: is_heard) }
    }
  }
}

fn open_beside(first: BrowserTab, browser: Str) -> BrowserTab {
  tab = open_tab("/", browser: browser)
  pass_on(first, tab, true)
  tab.reload()
  tab
}

// `is_overruled` is whether another tab has confirmed a different setting since this one confirmed.
data Watched {
  tab: BrowserTab,
  is_practice: Bool = false,
  is_overruled: Bool = false,
  has_missed_news: Bool = false,
}

// The setting that the job's one new answer was filed under.
fn filed_under(before: Job, after: Job) -> Setting? {
  for index, lamp in after.lamps() {
    if lamp.retests.size > before.lamps()[index].retests.size { return lamp.retests.last()?.on }
  }

  Plan(40).rounds.get(try before.place?.round)
}

fn expect_fair_answer(watched: Watched, key: Str, on_dimmers: Setting) {
  before = saved_job(watched.tab)
  was_asking = watched.tab.is_visible("Lit")
  watched.tab.press(key)
  after = saved_job(watched.tab)
  if after != before { expect filed_under(before, after) == on_dimmers }
  if watched.is_practice {
    expect after == before
  } else if watched.is_overruled {
    expect after == before and not watched.tab.is_visible("Lit")
    if was_asking {
      expect watched.has_missed_news and watched.tab.is_visible(refusal)
    }
  } else if was_asking and not watched.has_missed_news {
    expect after != before
  }
}

test "whatever three tabs do or miss, an answer is filed only under the setting last confirmed" {
  set_time_limit(120s)
  var rng = random.new(each(0..6)), on_dimmers = Setting()
  first = open_walked(three_slips)
  var tabs =
    [first, open_beside(first, "second"), open_beside(first, "third")].map(tab => Watched { tab })
  for _ in 0..150 {
    at = rng.below(3)
    tab = copy tabs[at].tab
    var is_changed = false
    is_confirming = rng.below(5) < 2 and tab.is_visible("The channels are set")
    if is_confirming {
      on = shown_setting(tab)
      tab.press("c")
      expect tab.is_visible("Lit")
      if not tabs[at].is_practice {
        is_changed = on != on_dimmers
        on_dimmers = on
        tabs[at].is_overruled = false
      }
    } else {
      do_something_else(edit tabs[at], edit rng, on_dimmers)
    }

    for index in 0..3 {
      if index == at { continue }
      edit other = tabs[index]
      was_asking = other.tab.is_visible("Lit")
      is_heard = index != 0 or rng.below(2) == 0
      pass_on(tab, other.tab, is_heard)
      if not is_heard { other.has_missed_news = true }
      if is_changed { other.is_overruled = true }
      if is_confirming and not other.has_missed_news {
        expect other.tab.is_visible("Lit") == (was_asking and (other.is_practice or not is_changed))
      }
    }
  }
}

fn do_something_else(edit watched: Watched, edit rng: random.Rng, on_dimmers: Setting) {
  tab = copy watched.tab
  match rng.below(16) {
    0 => {
      tab.click("Rounds")
      tab.click(css(".strip button:nth-child({rng.below(2) + 1})"))
    }
    1 | 2 => go_to_step(tab, :retests)
    3..=6 if tab.count(css(".queued button[aria-label^=Retest]")) > 0 => {
      name = three_slips[rng.below(4)].title()
      if tab.is_visible("Retest {name}") { tab.click("Retest {name}") }
    }
    7 => {
      tab.click("Which Channel Is That Lamp")
      watched.is_practice = not watched.is_practice and rng.below(2) == 0
      tab.click(
        if watched.is_practice { "Try the practice house" } else { "Carry on with my house" }
      )
    }
    else => expect_fair_answer(watched, if rng.below(2) == 0 { "l" } else { "d" }, on_dimmers)
  }
}

test "a tab that has missed the news refuses an answer, even if its setting has come back" {
  first = open_hall("A, B, C")
  press_keys(first, "cl")
  second = open_beside(first, "second")
  for round in each<List<Int>>([2], [2, 1]) {
    second.click(css(".strip button:nth-child({round})"))
    second.press("c")
  }

  pass_on(second, first, false)
  before = saved_job(first)
  first.click("Lit")
  expect first.is_visible(refusal) and saved_job(first) == before
  expect first.count(css("#echo")) == 0

  // It has caught up with the job as well, so her next answer is taken.
  expect text_of(first, "h2") == text_of(second, "h2")
  press_keys(first, "cl")
  expect saved_job(first).lamps().sum(lamp => lamp.marks.size) == 2
}

test "confirming is no step of Undo, and isn't in a saved file" {
  tab = open_walked(three_slips)
  tab.click("House")
  tab.click("Save to a file")
  go_to_step(tab, :retests)
  tab.press("c")
  expect tab.is_visible("Lit") and tab.is_disabled("Undo")
  tab.click("House")
  tab.click("Save to a file")
  expect tab.downloads()[1].body == tab.downloads()[0].body
}

test "a refused answer loses none that's waiting for room in the browser's storage" {
  first = open_walked(three_slips)
  second = open_beside(first, "second")
  first.press("c")
  first.set_storage_full(true)
  first.press("l")
  second.click("Retest Hall, B")
  second.press("c")
  first.set_storage_full(false)
  first.store(:local, "dimmers", second.stored(:local, "dimmers"), is_heard: false)
  first.press("l")
  expect first.is_visible(refusal) and next_trip(first) == "1 for B, D"
  press_keys(first, "cl")
  expect retest_counts(first) == [1, 1, 0, 0]
}

test "answers are taken over several settings while the browser's storage is full" {
  tab = open_hall("A")
  press_keys(tab, "cl")
  tab.set_storage_full(true)
  press_keys(tab, "cdcl")
  expect text_of(tab, "h2") == "Round 4 of 11"
}

test "two tabs share a job, and neither can undo the other's answers" {
  first = open_cottage()
  press_keys(first, "cl")
  second = open_tab("/")
  press_keys(second, "cd")
  expect text_of(first, "#asked") == "Bulb" and first.is_visible("Kitchen, Spot: dark")
  expect first.is_disabled("Undo") and not first.is_visible("Take that back")
  first.click("Lit")
  expect second.is_visible("Round 1: 3 of 3 answered") and second.is_visible("The channels are set")
}

// Gives a tab that has answered for one lamp, and has missed another tab's five further answers.
fn open_outdated_cottage() -> BrowserTab {
  tab = open_cottage()
  press_keys(tab, "cl")
  earlier = tab.stored(:unsent, "job")
  press_keys(tab, "dlcldl")
  later = tab.stored(:unsent, "job")
  tab.store(:unsent, "job", earlier)
  tab.store(:unsent, "job", later, is_heard: false)
  tab
}

test "a tab that has missed another's answers doesn't erase them" {
  tab = open_outdated_cottage()
  tab.click("Round 3: 0 of 3 answered")
  tab.reload()
  expect tab.is_visible("Round 1: 3 of 3 answered") and tab.is_visible("Round 2: 3 of 3 answered")
}

test "whatever is done in an outdated tab, it's refused, and the tab catches up" {
  set_time_limit(120s)
  tab = open_outdated_cottage()
  newest = tab.stored(:unsent, "job")
  presses = each<List<Text>>(
    ["The channels are set", "Lit"],
    ["The channels are set", "Skip"],
    ["Loft, Bulb: not answered"],
    ["Start this round again"],
    ["House", "Remove Loft"],
    ["House", "Rename Kitchen, Pendant", "Test it from the start"],
    ["House", "Erase the answers", "Erase answers"],
    ["House", "Start a new job", "Start over"],
  )
  for target in presses { tab.click(target) }
  expect tab.stored(:unsent, "job") == newest and tab.is_disabled("Undo")
  expect tab.is_visible(
    "The job had changed in another tab, so that wasn't done. It's up to date now."
  )
  tab.click("Rounds")
  press_keys(tab, "cl")
  expect tab.is_visible("Round 2: 3 of 3 answered") and tab.is_visible("Round 3: 1 of 3 answered")
}

test "an outdated tab's Undo takes back nothing of another's" {
  tab = open_cottage()
  press_keys(tab, "cl")
  newest = tab.stored(:unsent, "job")?.replace("Pendant", "Lantern")
  tab.store(:unsent, "job", newest, is_heard: false)
  tab.click("Undo")
  expect tab.is_visible("Kitchen, Lantern: lit") and tab.is_disabled("Redo")
}

test "lamps that an outdated tab couldn't add are still in their field" {
  tab = open_outdated_cottage()
  tab.click("House")
  field = each("Lamps", "More lamps for Loft")
  tab.type("Room", "Porch")
  tab.type(field, "Lantern")
  tab.press("enter")
  expect tab.value(field) == "Lantern" and tab.count(css(".lamp-name")) == 3
  tab.press("enter")
  expect tab.value(field) == "" and tab.count(css(".lamp-name")) == 4
}

test "her yes removes nothing that another tab has put there since she was asked" {
  tab = open_walked([fitted("A", [1], slip: 1)])
  tab.click("House")
  tab.click(each<Text>("Remove Hall", "Remove Hall, A"))
  other = walked_job([Fitted { ..fitted("Bulb", [2]), room: "Loft" }])
  tab.store(:unsent, "job", json.encode(other), is_heard: each(true, false))
  tab.click("Remove")
  expect saved_job(tab) == other
  expect tab.is_visible(
    "The job had changed in another tab, so that wasn't done. It's up to date now."
  )
}

test "a tab that has missed a lamp's first answer doesn't remove it unasked" {
  tab = open_hall("A")
  tab.click("House")
  var answered = saved_job(tab)
  answered.rooms[0].lamps[0].marks[0] = false
  tab.store(:unsent, "job", json.encode(answered), is_heard: false)
  target = each<Text>("Remove Hall", "Remove Hall, A")
  tab.click(target)
  expect saved_job(tab) == answered
  tab.click(target)
  expect tab.is_visible("Cancel")
}

test "two tabs can't both answer a lamp, since an answer in one ends the trip in the other" {
  first = open_walked(one_joint)
  second = open_tab("/")
  first.press("c")
  press_keys(second, "cl")
  first.press("l")
  expect retest_counts(first) == [1, 0, 0, 0] and next_trip(first) == "9 for Spot 2, Spot 3, Bulb"
  press_keys(first, "cl")
  second.press("l")
  expect retest_counts(second) == [1, 1, 0, 0] and next_trip(second) == "9 for Spot 3, Bulb"
}

test "a tab that has missed a change files nothing, and its trip ends" {
  tab = open_walked(one_joint)
  press_keys(tab, "cl")
  tab.store(:unsent, "job", tab.stored(:unsent, "job")?.replace("Bulb", "Globe"), is_heard: false)
  press_keys(tab, "ll")
  expect retest_counts(tab) == [1, 0, 0, 0] and next_trip(tab) == "9 for Spot 2, Spot 3, Globe"
}

test "a tab that has missed a change can't erase its trip" {
  tab = open_walked(one_joint)
  press_keys(tab, "cll")
  tab.store(:unsent, "job", tab.stored(:unsent, "job")?.replace("Bulb", "Globe"), is_heard: false)
  tab.click("Start that trip again")
  expect retest_counts(tab) == [1, 1, 0, 0] and not tab.is_visible("Start that trip again")
}

test "a tab that has missed a change accepts nothing" {
  tab = open_walked(one_slip)
  newest = tab.stored(:unsent, "job")?.replace("Hall", "Porch")
  tab.store(:unsent, "job", newest, is_heard: false)
  tab.click("Accept channel 1 for Hall, B")
  expect tab.stored(:unsent, "job") == newest and tab.count(css("#echo")) == 0
  expect tab.is_visible("Accept channel 1 for Porch, B")
}

test "accepting in one tab ends the trip in another, which can't then answer that lamp" {
  first = open_walked(one_slip)
  second = open_tab("/")
  first.press("c")
  second.click("Accept channel 1 for Hall, B")
  first.press("l")
  expect retest_counts(first) == [0] and text_of(first, ".queued .badge") == "Accepted"
}
