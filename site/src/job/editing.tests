import ../verdict { judge }

test "every lamp has its own id, and its own name within its room" {
  var job = kitchen_and_hall()
  job.add_lamps(1, "Spot x2, Pendant")
  job.remove(3)
  expect lamp_list(job)
    == ["2 Pendant", "4 Spot 2", "7 Spot 3", "8 Spot 4", "9 Pendant 2", "6 Pendant"]
}

test "a new name is never blank or taken" {
  var job = kitchen_and_hall()
  job.rename_lamp(2, " ")
  job.rename_lamp(3, "Spot 1")
  job.rename_lamp(4, "Pendant")
  expect lamp_list(job) == ["2 Pendant", "3 Spot 1", "4 Pendant 2", "6 Pendant"]
  job.add_room("\u{200b}", :ground, "Spot")
  job.describe_room(1, "", :ground)
  job.describe_room(5, "Kitchen", each<Floor>(:ground, :attic))
  expect job.rooms.map(room => room.name) == ["Kitchen", "Kitchen 2"]
}

test "a lamp that's renamed has the same eleven answers, and is still on its channel" {
  var job = kitchen_and_hall()
  marks = Map.of(Plan(40).round_indexes(), round => (round, [1, 3, 4, 5, 6].has(round + 1)))
  job.change_lamp(2, lamp => lamp.marks = copy marks)
  job.rename_lamp(2, "Lantern")
  lamp = job.lamps()[0]
  expect lamp == Lamp { id: 2, name: "Lantern", marks }
  expect judge(Plan(40), lamp.marks, lamp.retests) == :on_channel(1)
}

test "answers are forgotten when the number of channels changes, and only then" {
  var job = kitchen_and_hall()
  job.change_lamp(6, lamp => lamp.marks[0] = true)
  job.set_channel_count(40)
  expect job.has_answers()
  job.set_channel_count(41)
  expect not job.has_answers() and lamp_list(job) == lamp_list(kitchen_and_hall())
}

test "rooms and lamps can be added to a file that has the highest id that there is" {
  highest = Int.max_value() - each(0, 1, 2)
  text = json.encode(kitchen_and_hall()).replace(each(`"id":1,`, `"id":6,`), "\"id\":{highest},")
  var job = Job.read(text) else panic("its ids are distinct")
  expect job.ids().has(highest)
  job.add_room("Loft", :attic, "Bulb x3")
  job.add_lamps(5, "Spot x2")
  expect job.lamps().size == 9 and Set.of(job.ids()).size == 12
  expect Job.read(json.encode(job)) == job
}

type Id = Int where 0 <= it <= 9

type Edit =
  | add_room(Word, Word)
  | describe_room(Id, Word)
  | add_lamps(Id, Word)
  | rename_lamp(Id, Word)
  | remove(Id)
  | answer_last_round(Id)
  | set_channel_count(ChannelCount)

test "whatever is done to a job, its file can be opened again" (edits: List<Edit>, typed: Text) {
  var job = kitchen_and_hall()
  job.add_room(typed, :attic, typed)
  for change in edits {
    match change {
      :add_room(name, lamps) => job.add_room(name.text, :ground, lamps.text)
      :describe_room(id, name) => job.describe_room(id, name.text, :first)
      :add_lamps(id, lamps) => job.add_lamps(id, lamps.text)
      :rename_lamp(id, name) => job.rename_lamp(id, name.text)
      :remove(id) => job.remove(id)
      :answer_last_round(id) => {
        round = rounds_needed(job.channel_count) - 1
        job.change_lamp(id, lamp => lamp.marks[round] = true)
      }
      :set_channel_count(count) => job.set_channel_count(count)
    }

    expect Job.read(json.encode(job)) == job
  }
}
