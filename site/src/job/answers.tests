import ../helpers { three_slips, walked_job }

// Its second lamp is accepted on channel 1.
fn accepted_job() -> Job {
  var job = walked_job(three_slips)
  job.accept(Plan(40), 1, 1)
  job
}

fn accepted_channels(job: Job) -> List<Int?> { job.lamps().map(lamp => lamp.accepted_channel) }

test "a lamp is accepted only on the channel that it can be" {
  var job = accepted_job()
  for channel in [0, 1, 22, 41] {
    job.accept(Plan(40), 0, channel)
    job.accept(Plan(40), 2, channel)
  }

  expect accepted_channels(job) == [none, 1, none, none]
}

test "an acceptance outlasts a new name and mending, and goes with the answers" {
  var job = accepted_job()
  job.rename_lamp(1, "Globe")
  mended = Job.recover(json.encode(job).replace("Globe", "A")) else panic("it's a job")
  expect accepted_channels(mended) == [none, 1, none, none]
  if each(false, true) { job.forget_answers() } else { job.set_channel_count(41) }
  expect accepted_channels(job) == [none, none, none, none]
}

test "an acceptance that the page wouldn't offer is refused in a file, and dropped by mending" {
  var job = accepted_job()
  expect Job.read(json.encode(job)) == job
  edit lamp = job.rooms[0].lamps[1]
  match each(0..5) {
    0 => lamp.accepted_channel = each(0, 2, 41)
    1 => lamp.retests.push(Answer { on: Set.of([1]), is_lit: false })
    2 => _ = lamp.marks.swap_remove(1)
    3 => lamp.marks[2] = true
    else => for round in [1, 2] { lamp.marks[round] = true }
  }

  text = json.encode(job)
  mended = Job.recover(text) else panic("it has the shape of a job")
  expect Job.read(text) is none and accepted_channels(mended) == [none, none, none, none]
  expect mended.lamps().map(it => (it.marks, it.retests))
    == job.lamps().map(it => (it.marks, it.retests))
}
