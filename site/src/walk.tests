import ./helpers { flipped, true_marks }
import ./retest { next_retest }
import ./verdict { Marks, judge }
import ./wiring { Answer, Wiring }

// The lamps' ids are 2, 3 and 6 in walking order, and the porch has none.
fn three_rooms() -> Job {
  var job = Job { channel_count: 7, rooms: [] }
  job.add_room("Kitchen", :ground, "Pendant, Spot")
  job.add_room("Porch", :ground, "")
  job.add_room("Loft", :attic, "Bulb")
  job
}

// Takes a step for each letter, where s skips and any other answers. Gives each question asked.
fn asked(edit job: Job, steps: Str) -> Text {
  plan = Plan(job.channel_count)
  var questions = List<Text>()
  for step in steps.bytes {
    place = current_place(job, plan) else break
    questions.push("{place.round}:{place.lamp_id}")
    if step == 's' { skip(edit job, plan, place) } else { answer(edit job, plan, place, true) }
  }

  questions.join(" ")
}

test "each round visits the lamps in walking order" {
  var job = three_rooms()
  expect asked(edit job, "aaaaa") == "0:2 0:3 0:6 1:2 1:3"
  expect answered_in(job, 0) == 3 and answered_in(job, 1) == 2 and answered_in(job, 2) == 0
}

test "a skipped lamp comes up again at the end of its round, and at the end of the walk" {
  var job = three_rooms()
  expect asked(edit job, "saasa") == "0:2 0:3 0:6 0:2 1:2"
  _ = asked(edit job, "a".repeat(17))
  expect asked(edit job, "aa") == "0:2"
}

test "the walk goes on if the lamp that it had got to is removed" {
  var job = three_rooms()
  _ = asked(edit job, "a")
  job.remove_lamp(3)
  expect asked(edit job, "aa") == "0:6 1:2"
}

test "a finished round can be gone back to" {
  var job = three_rooms()
  _ = asked(edit job, "aaaa")
  go_to_round(edit job, 0)
  expect asked(edit job, "aa") == "0:2 1:3"
}

test "whatever is skipped, each question is answered once before the walk ends" (
  skips: List<Bool>,
) {
  var job = three_rooms()
  plan = Plan(7)
  var answered = List<Place>()
  for is_skipped in skips + List.filled(21, false) {
    place = current_place(job, plan) else break
    if is_skipped {
      skip(edit job, plan, place)
    } else {
      expect not answered.has(place)
      answered.push(place)
      answer(edit job, plan, place, false)
    }
  }

  expect answered.size == 21 and current_place(job, plan) is none
}

test "starting rounds again clears a repaired lamp's retests, and keeps a crossed one's" {
  plan = Plan(40)
  crossed = Wiring { feeds: [9, 22] }
  lamps = [
    retested(plan, 2, flipped(true_marks(plan, Wiring {}), 0), Wiring {}),
    retested(plan, 3, true_marks(plan, crossed), crossed),
  ]
  var job = Job { channel_count: 40, rooms: [Room { id: 1, name: "Hall", floor: :ground, lamps }] }
  expect job.lamps().map(lamp => judge(plan, lamp.marks, lamp.retests))
    == [:always_dark, :crossed([9, 22])]

  is_all_at_once = each(false, true)
  if is_all_at_once {
    for round in 2..=5 { restart_round(edit job, round) }
  }

  for round in 2..=5 {
    if not is_all_at_once { restart_round(edit job, round) }
    expect job.lamps()[0].retests.size == 2
    answer(edit job, plan, Place { round, lamp_id: 2 }, true)
    answer(edit job, plan, Place { round, lamp_id: 3 }, crossed.is_lit_by(plan.rounds[round]))
  }

  expect job.lamps().map(lamp => lamp.retests) == [[], lamps[1].retests]
  expect job.lamps().map(lamp => judge(plan, lamp.marks, lamp.retests))
    == [:on_channel(1), :crossed([9, 22])]
}

// A lamp with these marks, whose retests have all been answered as this wiring would.
fn retested(plan: Plan, id: Int, marks: Marks, wiring: Wiring) -> Lamp {
  var lamp = Lamp { id, name: "Lamp {id}", marks }
  while next_retest(plan, marks, lamp.retests) is some(next) {
    lamp.retests.push(Answer { is_lit: wiring.is_lit_by(next.on), on: next.on })
  }

  lamp
}
