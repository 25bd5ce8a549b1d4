part of job

// Reading a job that was saved. A file that breaks the rules is refused, and the browser's own job
// is mended.

// Reads a job's file, which may have been damaged or written by hand.
pub fn Job.read(text: Str) -> Job? {
  claim if result is some(job) { keeps_the_rules(job) }
  claim if json.try_decode<Job>(text) is some(job) and keeps_the_rules(job) {
    result is some(opened) and identical(opened, job)
  }

  job = try json.try_decode<Job>(text)
  if job.is_valid() { job } else { none }
}

// No two rooms or lamps can be mistaken for each other, every answer is about a round and channels
// that the job has, and a lamp is accepted only on a channel that the page would offer.
pub spec fn keeps_the_rules(job: Job) -> Bool {
  job.ids().all_distinct(id => id)
    and (every lamp in job.lamps() {
      if lamp.accepted_channel is some(channel) {
        acceptable_channel(Plan(job.channel_count), lamp.marks, lamp.retests) == channel
      }
    })
    and job.rooms.all_distinct(room => unicode.name_key(room.name))
    and every room in job.rooms {
      not room.name.is_blank()
        and room.lamps.all_distinct(lamp => unicode.name_key(lamp.name))
        and every lamp in room.lamps {
          not lamp.name.is_blank()
            and (every round, _ in lamp.marks { 0 <= round < rounds_needed(job.channel_count) })
            and every seen in lamp.retests {
              every channel in seen.on { 1 <= channel <= job.channel_count }
            }
        }
    }
}

fn Job.is_valid(self) -> Bool {
  claim result == keeps_the_rules(self)

  ids = @ids()
  Set.of(ids).size == ids.size
    and are_own_names(@rooms.map(room => room.name))
    and @rooms.all(room => room.is_valid(@channel_count))
    and @has_fair_acceptances()
}

fn Job.has_fair_acceptances(self) -> Bool {
  accepted = @lamps().filter(lamp => lamp.accepted_channel is not none)
  if accepted.is_empty() { return true }
  plan = Plan(@channel_count)
  accepted.all(lamp => lamp.is_fairly_accepted(plan))
}

fn Lamp.is_fairly_accepted(self, plan: Plan) -> Bool {
  @accepted_channel is some(channel) and acceptable_channel(plan, @marks, @retests) == channel
}

fn Room.is_valid(self, count: ChannelCount) -> Bool {
  are_own_names(@lamps.map(lamp => lamp.name)) and @lamps.all(lamp => lamp.is_valid(count))
}

// Whether its answers are all about rounds and channels that there are.
fn Lamp.is_valid(self, count: ChannelCount) -> Bool {
  round_count = rounds_needed(count)
  @marks.all((round, _) => 0 <= round < round_count)
    and @retests.all(seen => seen.on.all(channel => 1 <= channel <= count))
}

// Reads the job that the browser keeps. An earlier version of the page may have left one that
// breaks the rules, and to refuse that would lose the day's answers, so it's mended.
pub fn Job.recover(text: Str) -> Job? {
  job = try json.try_decode<Job>(text)
  if job.is_valid() { return job }

  var mended = Job { name: job.name, channel_count: job.channel_count, rooms: [] }
  plan = Plan(job.channel_count)
  room_names = mended_names(job.rooms.map(room => room.name), "Room")
  for r, room in job.rooms {
    mended.add_room(room_names[r], room.floor, "")
    names = mended_names(room.lamps.map(lamp => lamp.name), "Lamp")
    var ids = mended.ids()
    edit added = mended.rooms[mended.rooms.size - 1]
    for l, lamp in room.lamps {
      id = unused_id(ids)
      ids.push(id)
      name = names[l]
      accepted_channel = if lamp.is_fairly_accepted(plan) { lamp.accepted_channel } else { none }
      added.lamps.push(
        if lamp.is_valid(job.channel_count) {
          Lamp { ..lamp, id, name, accepted_channel }
        } else {
          Lamp { id, name }
        }
      )
    }
  }

  mended
}
