// The page is compared with a plain model of the README's rules for trips, which shares only a
// lamp's own choice of retest with it.
import random
import test_tabs { BrowserTab, css }
import ./helpers { Fitted, fitted, walked_job }
import ./page_helpers { go_to_step, next_trip, open_walked, saved_job, text_of }
import ./plan { Setting }
import ./retest { next_retest }
import ./wiring { Answer, Wiring }

with test_tabs

// Two of these are on one joint, and the others share some of their settings, or each other's.
const house: List<Fitted> = [
  fitted("A", [9, 22]),
  fitted("B", [1], slip: 3),
  fitted("C", [9], slip: 2),
  Fitted { name: "D", wiring: Wiring { is_always_live: true } },
  fitted("E", [9, 22]),
  fitted("F", [1], slip: 1),
  fitted("G", [1, 2, 6]),
]

const forty = Plan(40)

// What one Undo takes back. For an answer, that's its lamp and the number of its trip.
data Change { before: List<Lamp>, answer: (Int, Int)? }

// A lamp's id is its position. A trip is under way while `to_ask` has a lamp, and asks the first.
data Model {
  lamps: List<Lamp>,
  picked: Int? = none,
  leads_next: Int? = none,
  skipped: List<Int> = [],
  trip_number: Int = 0,
  on: Setting = Set(),
  listed: List<Int> = [],
  to_ask: List<Int> = [],
  erasable: List<Int> = [],
  changes: List<Change> = [],
}

fn Model.is_accepted(self, id: Int) -> Bool { @lamps[id].accepted_channel is not none }

// Each of this house's slips is a sound lamp that was wrongly called dark.
fn Model.can_accept(self, id: Int) -> Bool {
  house[id].slip is not none and @lamps[id].retests.is_empty() and not @is_accepted(id)
}

fn accept_label(id: Int) -> Text {
  "Accept channel {house[id].wiring.feeds[0]} for {house[id].title()}"
}

fn Model.wanted(self, id: Int) -> Setting? {
  if @is_accepted(id) { return none }
  next_retest(forty, @lamps[id].marks, @lamps[id].retests)?.on
}

fn Model.waiting(self) -> List<Int> {
  @lamps.map(lamp => lamp.id).filter(id => @wanted(id) is not none)
}

fn Model.leader(self) -> Int? {
  if @leads_next is some(id) and not @is_accepted(id) { return id }
  if @picked is not none { return @picked }
  @waiting()
    .filter(id => not @skipped.has(id))
    .sorted_by(id => (@lamps[id].retests.size, id))
    .first()
}

// The lamps of the trip that's waiting to be confirmed.
fn Model.offered(self) -> List<Int> {
  leader = @leader() else return []
  if not @to_ask.is_empty() { return [] }
  @waiting().filter(id => not @skipped.has(id) and @wanted(id) == @wanted(leader))
}

fn Model.confirm(edit self) {
  offered = @offered()
  first = offered.first() else return
  @on = @wanted(first) else panic("it's waiting")
  (@listed, @to_ask, @erasable, @leads_next) = (offered, offered, [], none)
  @trip_number += 1
}

fn Model.answer(edit self, is_lit: Bool) {
  if @to_ask.is_empty() { return }
  id = @to_ask.remove(0)
  @changes.push(Change { before: @lamps, answer: (id, @trip_number) })
  @lamps[id].retests.push(Answer { on: @on, is_lit })
  @erasable.push(id)
}

fn Model.skip(edit self, id: Int) {
  @to_ask.retain(other => other != id)
  @skipped.push(id)
  if @picked == id { @picked = none }
  if @leads_next == id { @leads_next = none }
}

fn Model.go_to(edit self, id: Int) { @to_ask.sort_by(other => (other < id, other)) }

fn Model.pick(edit self, id: Int) {
  if @to_ask.has(id) { return @go_to(id) }
  (@to_ask, @picked, @leads_next) = ([], id, none)
  @skipped.retain(other => other != id)
}

fn Model.put_in_lead(edit self, id: Int) {
  (@to_ask, @leads_next) = ([], id)
  @skipped.retain(other => other != id)
}

fn Model.leave(edit self) { (@to_ask, @erasable) = ([], []) }

fn Model.restart(edit self) {
  @changes.push(Change { before: @lamps, answer: none })
  for id in @erasable { _ = @lamps[id].retests.pop() }
  @put_in_lead(@erasable.min() else panic("it's offered"))
  @leave()
}

fn Model.set_acceptance(edit self, id: Int, channel: Int?) {
  @changes.push(Change { before: @lamps, answer: none })
  @lamps[id].accepted_channel = channel
  @leave()
}

fn Model.undo(edit self) {
  change = @changes.pop() else return
  if @leads_next is some(id) and @lamps[id].retests != change.before[id].retests {
    @leads_next = none
  }

  @lamps = change.before
  (id, trip_number) = change.answer else return @leave()
  if trip_number == @trip_number and @erasable.has(id) { _ = @erasable.pop() } else { @leave() }
  if @to_ask.is_empty() { return @put_in_lead(id) }
  @to_ask.push(id)
  @go_to(id)
}

fn Model.forget_what_has_lapsed(edit self) {
  waiting = @waiting()
  if @picked is some(id) and not waiting.has(id) { @picked = none }
  @skipped.retain(id => waiting.has(id))
  if waiting.all(id => @skipped.has(id)) { @skipped = [] }
}

// Does one thing at random, both to the page and to the model.
fn take_step(tab: BrowserTab, edit model: Model, edit rng: random.Rng) {
  id = rng.below(house.size)
  match rng.below(28) {
    0..=5 => {
      tab.press("c")
      model.confirm()
    }
    6..=13 => {
      asked = model.to_ask.first() else id
      is_lit = house[asked].wiring.is_lit_by(model.on) != (rng.below(10) == 0)
      tab.press(if is_lit { "l" } else { "d" })
      model.answer(is_lit)
    }
    14 | 15 => {
      tab.press("s")
      if copy model.to_ask.first() is some(asked) { model.skip(asked) }
    }
    16 | 17 if model.offered().has(id) => {
      tab.click("Skip {house[id].title()}")
      model.skip(id)
    }
    18 if model.waiting().has(id) => {
      tab.click("{house[id].title()}: Needs a retest")
      model.pick(id)
    }
    19 | 20 if not model.changes.is_empty() => {
      tab.click("Undo")
      model.undo()
    }
    21 if not model.erasable.is_empty() => {
      tab.click("Start that trip again")
      model.restart()
    }
    22 if id < 3 => {
      tab.click("Rounds")
      go_to_step(tab, :retests)
      model.leave()
    }
    23 if id == 0 and not model.waiting().is_empty() => {
      tab.reload()
      model = Model { lamps: model.lamps }
    }
    24 | 25 if model.can_accept(id) => {
      tab.click(accept_label(id))
      model.set_acceptance(id, house[id].wiring.feeds[0])
    }
    24..=27 if model.is_accepted(id) => {
      tab.click("{house[id].title()}: Channel {house[id].wiring.feeds[0]}")
      tab.click("Retest it after all")
      model.set_acceptance(id, none)
      model.pick(id)
    }
    else => {}
  }

  model.forget_what_has_lapsed()
}

fn expect_same(tab: BrowserTab, model: Model) {
  expect saved_job(tab).lamps() == model.lamps
  expect tab.count(css("button", text: "Start that trip again"))
    == Int(not model.erasable.is_empty())
  expect tab.texts(css(".queued:has(.accept) strong"))
    == model.lamps.filter(lamp => model.can_accept(lamp.id)).map(lamp => house[lamp.id].title())
  if model.to_ask.first() is some(id) {
    position = model.listed.count(other => other <= id)
    next = if model.to_ask.get(1) is some(other) {
      "Next: {house[other].title()}"
    } else {
      "No lamp after this one is waiting."
    }

    expect text_of(tab, "#position, #asked, #next")
      == "Lamp {position} of {model.listed.size} | {house[id].name} | {next}"

    // Sharing a trip never changes what a lamp is asked.
    expect model.wanted(id) == model.on
  } else if model.leader() is some(id) {
    on = model.wanted(id) else panic("it's waiting")
    channels = if on.is_empty() { "nothing" } else { on.keys().map(it => "{it}").join(" ") }
    expect next_trip(tab) == "{channels} for {model.offered().map(it => house[it].name).join(", ")}"
    expect text_of(tab, "h2") == "Retest {model.lamps[id].retests.size + 1} of {house[id].title()}"
  } else {
    expect text_of(tab, "h2") == "Nothing is left to retest"
  }
}

test "whatever she does, the trips and the answers that are kept are the model's" {
  set_time_limit(120s)
  var rng = random.new(each(0..8))
  var model = Model { lamps: walked_job(house).lamps() }
  tab = open_walked(house)
  for _ in 0..175 {
    take_step(tab, edit model, edit rng)
    expect_same(tab, model)
  }
}
