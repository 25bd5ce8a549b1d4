test "a saved job reads back, unless it's damaged" {
  var job = kitchen_and_hall()
  job.change_lamp(6, lamp => lamp.marks[3] = true)
  job.change_lamp(6, lamp => lamp.retests.push(Answer { on: Set.of([4, 9]), is_lit: false }))
  text = json.encode(job)
  expect Job.read(text) == job
  expect Job.read(text.replace(`"id":6`, `"id":2`)) is none
  expect Job.read(text.replace(`"channel_count":40`, `"channel_count":400`)) is none
  expect Job.read("\{}") is none
}

// The file of `kitchen_and_hall`, with its first round answered and one retest of the hall's lamp.
fn answered_file() -> Text {
  var job = kitchen_and_hall()
  job.change_lamp(3, lamp => lamp.marks[0] = true)
  job.change_lamp(6, lamp => lamp.marks[10] = false)
  job.change_lamp(6, lamp => lamp.retests.push(Answer { on: Set.of([1, 40]), is_lit: true }))
  json.encode(job)
}

test "a file that breaks a rule is refused, and the browser's own copy is mended" {
  (before, after) = each<(Str, Str)>(
    (`"Spot 2"`, `"Spot 1"`),
    (`"Spot 2"`, `" SPOT 1"`),
    (`"Spot 2"`, `""`),
    (`"Spot 2"`, "\"\u{200b}\""),
    (`"Hall"`, `"kitchen"`),
    (`"Hall"`, `" "`),
    (`"id":6`, `"id":5`),
    ("[10,false]", "[11,false]"),
    ("[10,false]", "[-1,false]"),
    ("[1,40]", "[1,41]"),
    ("[1,40]", "[0,40]"),
    (`"channel_count":40`, `"channel_count":39`),
  )
  text = answered_file().replace(before, after)
  expect Job.read(answered_file()) is not none and Job.read(text) is none
  mended = Job.recover(text) else panic("it has the shape of a job")
  expect Job.read(json.encode(mended)) == mended
  expect mended.lamps().size == 4 and mended.lamps()[1].marks.get(0) == true
}

test "mending names what's blank, numbers a repeat, and drops only answers that fit no plan" {
  text = answered_file()
    .replace(`"Spot 2"`, `"Spot 1"`)
    .replace(`"Hall"`, `""`)
    .replace(`"Pendant"`, `""`)
  mended = Job.recover(text) else panic("it has the shape of a job")
  expect mended.rooms.map(room => room.name) == ["Kitchen", "Room"]
  expect lamp_list(mended) == ["2 Lamp", "3 Spot 1", "4 Spot 2", "6 Lamp"]
  expect mended.lamps().map(lamp => lamp.has_answers()) == [false, true, false, true]
  strayed = Job.recover(text.replace("[1,40]", "[1,41]")) else panic("it has the shape of a job")
  expect strayed.lamps().map(lamp => lamp.has_answers()) == [false, true, false, false]
}

test "mending doesn't give one lamp's name to another" {
  text = answered_file().replace(`"id":2,"name":"Pendant"`, `"id":2,"name":"Spot 1"`)
  mended = Job.recover(text) else panic("it has the shape of a job")
  expect lamp_list(mended) == ["2 Spot 1", "3 Spot 3", "4 Spot 2", "6 Pendant"]
}

test "any job is recovered with all of its lamps, and then keeps the rules" (job: Job) {
  mended = Job.recover(json.encode(job)) else panic("it has the shape of a job")
  expect Job.read(json.encode(mended)) == mended
  expect mended.rooms.map(room => room.lamps.size) == job.rooms.map(room => room.lamps.size)
  if Job.read(json.encode(job)) is not none { expect mended == job }
}

test "mending a name changes none of the lamp's answers" (lit: List<Bool>, seen: List<Bool>) {
  marks = Map.of(Plan(150).round_indexes(), round => (round, lit.get(round) else false))
  retests = seen.map(is_lit => Answer { on: Set.of([150]), is_lit })
  lamps = List.filled(2, Lamp { id: 1, name: "", marks, retests })
  room = Room { id: 1, name: "", floor: :ground, lamps }
  mended =
    Job.recover(json.encode(Job { channel_count: 150, rooms: [room] })) else panic("it's a job")
  expect mended.lamps().map(lamp => (lamp.marks, lamp.retests)) == List.filled(2, (marks, retests))
}

type Words = List<Word> where it.size <= 6

test "mending renames only a room or a lamp whose name is blank or repeats an earlier one" (
  words: Words,
) {
  names = words.map(word => Text(word.text)) + ["Room", "Lamp"]
  lamps = List.filled_by(names.size, id => Lamp { id, name: names[id] })
  rooms = List.filled_by(names.size, id => Room { id, name: names[id], floor: :ground, lamps })
  mended = Job.recover(json.encode(Job { channel_count: 7, rooms })) else panic("it's a job")
  expect Job.read(json.encode(mended)) == mended
  keys = names.map(name => unicode.name_key(name))
  for i, name in names {
    if name.is_blank() or keys[..i].has(keys[i]) { continue }
    expect mended.rooms[i].name == name.trim() and mended.rooms[0].lamps[i].name == name.trim()
  }
}
