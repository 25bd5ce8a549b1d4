// What the tests of this module's parts share.

// The kitchen has id 1 and its lamps 2 to 4. The hall has id 5 and its lamp 6.
fn kitchen_and_hall() -> Job {
  var job = Job()
  job.add_room("Kitchen", :ground, "Pendant, Spot x2")
  job.add_room("Hall", :first, "Pendant")
  job
}

fn lamp_list(job: Job) -> List<Text> { job.lamps().map(lamp => "{lamp.id} {lamp.name}") }

// There are few names and ids, so that edits often clash.
table Word  | text: Str {
  spot      | "Spot"
  shouted   | " SPOT "
  numbered  | "Spot 2"
  repeated  | "Spot x2, spot"
  empty     | ""
  invisible | "\u{200b}"
  composed  | "Caf\u{e9}"
  accented  | "Cafe\u{301}"
}
