import test_tabs { css, open_tab }
import ./helpers { fitted }
import ./page_helpers {
  open_hall, open_walked, press_keys, retest_counts, saved_job, take_trips, text_of,
}

with test_tabs

test "a trip ends when another tab confirms a different one, and goes on once it's confirmed again" {
  set_time_limit(120s)
  house = [fitted("A", [1, 2], slip: 1), fitted("C", [9], slip: 2)]
  first = open_walked(house)
  first.click("Retest Hall, A")
  expect text_of(first, "#order") == "Switch on 2, and all the others off."
  press_keys(first, "clc")
  second = open_tab("/")
  expect text_of(second, "#order") == "Switch on 9, and all the others off."
  second.press("c")
  first.press("d")
  expect retest_counts(first) == [1, 0]
  expect text_of(first, "#order") == "Switch on 1, 3, 11–13, 24, 25, 35, and all the others off."
  expect second.is_visible("Lit")
  first.press("c")
  expect second.is_visible("The channels are set")
  first.press("l")
  _ = take_trips(first, house)
  expect text_of(first, ".queued small") == "Crossed: channels 1 and 2 | Channel 9"
}

test "a round has to be confirmed again after another tab's trip" {
  first = open_walked([fitted("A", [1]), fitted("C", [9], slip: 2)])
  first.click("Rounds")
  first.click("Round 1: 2 of 2 answered")
  first.press("c")
  before = saved_job(first)
  second = open_tab("/")
  second.press("c")
  first.press("d")
  expect saved_job(first) == before
  expect text_of(first, "h2") == "Round 1 of 11" and first.is_visible("The channels are set")
}

test "the same setting, or one in the practice house, interrupts no other tab" {
  first = open_hall("A, B, C")
  first.press("c")
  second = open_tab("/")
  second.click("Go to the rounds")
  second.press("c")
  second.click("Which Channel Is That Lamp")
  second.click("Try the practice house")
  second.click("Round 2: 0 of 20 answered")
  second.press("c")
  first.press("l")
  expect first.is_visible("Round 1: 1 of 3 answered") and first.is_visible("Lit")

  second.click("Go to my house")
  second.click("Round 2: 0 of 3 answered")
  second.press("c")
  before = saved_job(first)
  press_keys(first, "ld")
  expect saved_job(first) == before and first.is_visible("The channels are set")
}
