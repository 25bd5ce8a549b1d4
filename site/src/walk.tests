// The lamps' ids are 2, 3 and 6 in walking order, and the porch has none.
fn three_rooms() -> Job {
  var job = Job { channel_count: 7, rooms: [] }
  job.add_room("Kitchen", :ground, "Pendant, Spot")
  job.add_room("Porch", :ground, "")
  job.add_room("Loft", :attic, "Bulb")
  job
}

// Takes a step for each letter, where s skips and any other answers. Gives each question asked.
fn asked(edit job: Job, steps: Str) -> Text {
  plan = Plan(job.channel_count)
  var questions = List<Text>()
  for step in steps.bytes {
    place = current_place(job, plan) else break
    questions.push("{place.round}:{place.lamp_id}")
    if step == 's' { skip(edit job, plan, place) } else { answer(edit job, plan, place, true) }
  }

  questions.join(" ")
}

test "each round visits the lamps in walking order" {
  var job = three_rooms()
  expect asked(edit job, "aaaaa") == "0:2 0:3 0:6 1:2 1:3"
  expect answered_in(job, 0) == 3 and answered_in(job, 1) == 2 and answered_in(job, 2) == 0
}

test "a skipped lamp comes up again at the end of its round, and at the end of the walk" {
  var job = three_rooms()
  expect asked(edit job, "saasa") == "0:2 0:3 0:6 0:2 1:2"
  _ = asked(edit job, "a".repeat(17))
  expect asked(edit job, "aa") == "0:2"
}

test "the walk goes on if the lamp that it had got to is removed" {
  var job = three_rooms()
  _ = asked(edit job, "a")
  job.remove(3)
  expect asked(edit job, "aa") == "0:6 1:2"
}

test "a finished round can be gone back to" {
  var job = three_rooms()
  _ = asked(edit job, "aaaa")
  go_to_round(edit job, 0)
  expect asked(edit job, "aa") == "0:2 1:3"
}

test "whatever is skipped, each question is answered once before the walk ends" (
  skips: List<Bool>,
) {
  var job = three_rooms()
  plan = Plan(7)
  var answered = List<Place>()
  for is_skipped in skips + List.filled(21, false) {
    place = current_place(job, plan) else break
    if is_skipped {
      skip(edit job, plan, place)
    } else {
      expect not answered.has(place)
      answered.push(place)
      answer(edit job, plan, place, false)
    }
  }

  expect answered.size == 21 and current_place(job, plan) is none
}
