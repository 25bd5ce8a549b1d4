import ./helpers { three_slips, walked_job }
import ./verdict { judge }

// The kitchen has id 1 and its lamps 2 to 4. The hall has id 5 and its lamp 6.
fn kitchen_and_hall() -> Job {
  var job = Job()
  job.add_room("Kitchen", :ground, "Pendant, Spot x2")
  job.add_room("Hall", :first, "Pendant")
  job
}

fn lamp_list(job: Job) -> List<Text> { job.lamps().map(lamp => "{lamp.id} {lamp.name}") }

test "every lamp has its own id, and its own name within its room" {
  var job = kitchen_and_hall()
  job.add_lamps(1, "Spot x2, Pendant")
  job.remove_lamp(3)
  expect lamp_list(job)
    == ["2 Pendant", "4 Spot 2", "7 Spot 3", "8 Spot 4", "9 Pendant 2", "6 Pendant"]
}

test "a new name is never blank or taken" {
  var job = kitchen_and_hall()
  job.rename_lamp(2, " ")
  job.rename_lamp(3, "Spot 1")
  job.rename_lamp(4, "Pendant")
  expect lamp_list(job) == ["2 Pendant", "3 Spot 1", "4 Pendant 2", "6 Pendant"]
  job.add_room("\u{200b}", :ground, "Spot")
  job.describe_room(1, "", :ground)
  job.describe_room(5, "Kitchen", each<Floor>(:ground, :attic))
  expect job.rooms.map(room => room.name) == ["Kitchen", "Kitchen 2"]
}

test "a lamp that's renamed has the same eleven answers, and is still on its channel" {
  var job = kitchen_and_hall()
  marks = Map.of(Plan(40).round_indexes(), round => (round, [1, 3, 4, 5, 6].has(round + 1)))
  job.change_lamp(2, lamp => lamp.marks = copy marks)
  job.rename_lamp(2, "Lantern")
  lamp = job.lamps()[0]
  expect lamp == Lamp { id: 2, name: "Lantern", marks }
  expect judge(Plan(40), lamp.marks, lamp.retests) == :on_channel(1)
}

test "answers are forgotten when the number of channels changes, and only then" {
  var job = kitchen_and_hall()
  job.change_lamp(6, lamp => lamp.marks[0] = true)
  job.set_channel_count(40)
  expect job.has_answers()
  job.set_channel_count(41)
  expect not job.has_answers() and lamp_list(job) == lamp_list(kitchen_and_hall())
}

test "a saved job reads back, unless it's damaged" {
  var job = kitchen_and_hall()
  job.change_lamp(6, lamp => lamp.marks[3] = true)
  job.change_lamp(6, lamp => lamp.retests.push(Answer { on: Set.of([4, 9]), is_lit: false }))
  text = json.encode(job)
  expect Job.read(text) == job
  expect Job.read(text.replace(`"id":6`, `"id":2`)) is none
  expect Job.read(text.replace(`"channel_count":40`, `"channel_count":400`)) is none
  expect Job.read("\{}") is none
}

test "rooms and lamps can be added to a file that has the highest id that there is" {
  highest = Int.max_value() - each(0, 1, 2)
  text = json.encode(kitchen_and_hall()).replace(each(`"id":1,`, `"id":6,`), "\"id\":{highest},")
  var job = Job.read(text) else panic("its ids are distinct")
  expect job.ids().has(highest)
  job.add_room("Loft", :attic, "Bulb x3")
  job.add_lamps(5, "Spot x2")
  expect job.lamps().size == 9 and Set.of(job.ids()).size == 12
  expect Job.read(json.encode(job)) == job
}

// That house's file, with its first round answered and one retest of the hall's lamp.
fn answered_file() -> Text {
  var job = kitchen_and_hall()
  job.change_lamp(3, lamp => lamp.marks[0] = true)
  job.change_lamp(6, lamp => lamp.marks[10] = false)
  job.change_lamp(6, lamp => lamp.retests.push(Answer { on: Set.of([1, 40]), is_lit: true }))
  json.encode(job)
}

test "a file that breaks a rule is refused, and the browser's own copy is mended" {
  (before, after) = each<(Str, Str)>(
    (`"Spot 2"`, `"Spot 1"`),
    (`"Spot 2"`, `" SPOT 1"`),
    (`"Spot 2"`, `""`),
    (`"Spot 2"`, "\"\u{200b}\""),
    (`"Hall"`, `"kitchen"`),
    (`"Hall"`, `" "`),
    (`"id":6`, `"id":5`),
    ("[10,false]", "[11,false]"),
    ("[10,false]", "[-1,false]"),
    ("[1,40]", "[1,41]"),
    ("[1,40]", "[0,40]"),
    (`"channel_count":40`, `"channel_count":39`),
  )
  text = answered_file().replace(before, after)
  expect Job.read(answered_file()) is not none and Job.read(text) is none
  mended = Job.recover(text) else panic("it has the shape of a job")
  expect Job.read(json.encode(mended)) == mended
  expect mended.lamps().size == 4 and mended.lamps()[1].marks.get(0) == true
}

test "mending names what's blank, numbers a repeat, and drops only answers that fit no plan" {
  text = answered_file()
    .replace(`"Spot 2"`, `"Spot 1"`)
    .replace(`"Hall"`, `""`)
    .replace(`"Pendant"`, `""`)
  mended = Job.recover(text) else panic("it has the shape of a job")
  expect mended.rooms.map(room => room.name) == ["Kitchen", "Room"]
  expect lamp_list(mended) == ["2 Lamp", "3 Spot 1", "4 Spot 2", "6 Lamp"]
  expect mended.lamps().map(lamp => lamp.has_answers()) == [false, true, false, true]
  strayed = Job.recover(text.replace("[1,40]", "[1,41]")) else panic("it has the shape of a job")
  expect strayed.lamps().map(lamp => lamp.has_answers()) == [false, true, false, false]
}

test "mending doesn't give one lamp's name to another" {
  text = answered_file().replace(`"id":2,"name":"Pendant"`, `"id":2,"name":"Spot 1"`)
  mended = Job.recover(text) else panic("it has the shape of a job")
  expect lamp_list(mended) == ["2 Spot 1", "3 Spot 3", "4 Spot 2", "6 Pendant"]
}

test "any job is recovered with all of its lamps, and then keeps the rules" (job: Job) {
  mended = Job.recover(json.encode(job)) else panic("it has the shape of a job")
  expect Job.read(json.encode(mended)) == mended
  expect mended.rooms.map(room => room.lamps.size) == job.rooms.map(room => room.lamps.size)
  if Job.read(json.encode(job)) is not none { expect mended == job }
}

// There are few names and ids, so that edits often clash.
table Word  | text: Str {
  spot      | "Spot"
  shouted   | " SPOT "
  numbered  | "Spot 2"
  repeated  | "Spot x2, spot"
  empty     | ""
  invisible | "\u{200b}"
  composed  | "Caf\u{e9}"
  accented  | "Cafe\u{301}"
}

type Id = Int where 0 <= it <= 9

type Edit =
  | add_room(Word, Word)
  | describe_room(Id, Word)
  | remove_room(Id)
  | add_lamps(Id, Word)
  | rename_lamp(Id, Word)
  | remove_lamp(Id)
  | answer_last_round(Id)
  | set_channel_count(ChannelCount)

test "whatever is done to a job, its file can be opened again" (edits: List<Edit>, typed: Text) {
  var job = kitchen_and_hall()
  job.add_room(typed, :attic, typed)
  for change in edits {
    match change {
      :add_room(name, lamps) => job.add_room(name.text, :ground, lamps.text)
      :describe_room(id, name) => job.describe_room(id, name.text, :first)
      :remove_room(id) => job.remove_room(id)
      :add_lamps(id, lamps) => job.add_lamps(id, lamps.text)
      :rename_lamp(id, name) => job.rename_lamp(id, name.text)
      :remove_lamp(id) => job.remove_lamp(id)
      :answer_last_round(id) => {
        round = rounds_needed(job.channel_count) - 1
        job.change_lamp(id, lamp => lamp.marks[round] = true)
      }
      :set_channel_count(count) => job.set_channel_count(count)
    }

    expect Job.read(json.encode(job)) == job
  }
}

test "mending a name changes none of the lamp's answers" (lit: List<Bool>, seen: List<Bool>) {
  marks = Map.of(Plan(150).round_indexes(), round => (round, lit.get(round) else false))
  retests = seen.map(is_lit => Answer { on: Set.of([150]), is_lit })
  lamps = List.filled(2, Lamp { id: 1, name: "", marks, retests })
  room = Room { id: 1, name: "", floor: :ground, lamps }
  mended =
    Job.recover(json.encode(Job { channel_count: 150, rooms: [room] })) else panic("it's a job")
  expect mended.lamps().map(lamp => (lamp.marks, lamp.retests)) == List.filled(2, (marks, retests))
}

type Words = List<Word> where it.size <= 6

test "mending renames only a room or a lamp whose name is blank or repeats an earlier one" (
  words: Words,
) {
  names = words.map(word => Text(word.text)) + ["Room", "Lamp"]
  lamps = List.filled_by(names.size, id => Lamp { id, name: names[id] })
  rooms = List.filled_by(names.size, id => Room { id, name: names[id], floor: :ground, lamps })
  mended = Job.recover(json.encode(Job { channel_count: 7, rooms })) else panic("it's a job")
  expect Job.read(json.encode(mended)) == mended
  keys = names.map(name => unicode.name_key(name))
  for i, name in names {
    if name.is_blank() or keys[..i].has(keys[i]) { continue }
    expect mended.rooms[i].name == name.trim() and mended.rooms[0].lamps[i].name == name.trim()
  }
}

// Its second lamp is accepted on channel 1.
fn accepted_job() -> Job {
  var job = walked_job(three_slips)
  job.accept(Plan(40), 1, 1)
  job
}

fn accepted_channels(job: Job) -> List<Int?> { job.lamps().map(lamp => lamp.accepted_channel) }

test "a lamp is accepted only on the channel that it can be" {
  var job = accepted_job()
  for channel in [0, 1, 22, 41] {
    job.accept(Plan(40), 0, channel)
    job.accept(Plan(40), 2, channel)
  }

  expect accepted_channels(job) == [none, 1, none, none]
}

test "an acceptance outlasts a new name and mending, and goes with the answers" {
  var job = accepted_job()
  job.rename_lamp(1, "Globe")
  mended = Job.recover(json.encode(job).replace("Globe", "A")) else panic("it's a job")
  expect accepted_channels(mended) == [none, 1, none, none]
  if each(false, true) { job.forget_answers() } else { job.set_channel_count(41) }
  expect accepted_channels(job) == [none, none, none, none]
}

test "an acceptance that the page wouldn't offer is refused in a file, and dropped by mending" {
  var job = accepted_job()
  expect Job.read(json.encode(job)) == job
  edit lamp = job.rooms[0].lamps[1]
  match each(0..5) {
    0 => lamp.accepted_channel = each(0, 2, 41)
    1 => lamp.retests.push(Answer { on: Set.of([1]), is_lit: false })
    2 => _ = lamp.marks.swap_remove(1)
    3 => lamp.marks[2] = true
    else => for round in [1, 2] { lamp.marks[round] = true }
  }

  text = json.encode(job)
  mended = Job.recover(text) else panic("it has the shape of a job")
  expect Job.read(text) is none and accepted_channels(mended) == [none, none, none, none]
  expect mended.lamps().map(it => (it.marks, it.retests))
    == job.lamps().map(it => (it.marks, it.retests))
}
