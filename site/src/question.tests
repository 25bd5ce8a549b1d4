import ./findings { find_all }
import ./practice { practice_job, wiring_of }
import ./verdict { Verdict }

// Puts every question to someone who looks only at the lamp and the setting that are shown, and who
// is wrong about the answer at position `slip`.
fn walk_through(edit job: Job, slip: Int) {
  plan = Plan(job.channel_count)
  var position = 0
  loop {
    next = if walk.current_place(job, plan) is some(place) {
      round_question(walk.stops(job), plan, place)
    } else {
      retest_question(find_all(job, plan).filter(it => it.verdict == :needs_retest), plan, none)
    }

    asked = next else return
    is_lit = wiring_of(asked.stop.lamp.id, job.channel_count).is_lit_by(asked.trial.on)
    file_answer(edit job, plan, asked, is_lit != (position == slip))
    position += 1
  }
}

test "the practice house's questions find its wiring, wherever a slip falls" {
  set_time_limit(120s)
  for slip in 0..240 {
    var job = practice_job()
    walk_through(edit job, slip)
    found = find_all(job, Plan(40)).map(it => it.verdict)
    expected = job.lamps().map(lamp => match wiring_of(lamp.id, 40).feeds {
      [] if lamp.name == "Cupboard bulb" => Verdict.always_lit
      [] => :always_dark
      [only] => :on_channel(only)
      several => :crossed(several)
    })

    expect found == expected
  }
}

// Does what an order says, as someone at the dimmers would, and gives the channels that are on.
fn obeyed(words: Str, channel_count: Int) -> List<Int> {
  if words == "Switch every channel off." { return [] }
  if words == "Switch every channel on." {
    return List.filled_by(channel_count, index => index + 1)
  }

  list = words.strip_prefix("Switch on ")?.strip_suffix(", and all the others off.")
    else panic("it has to be one of the three orders")
  list.split_text(", ").list().flat_map(part => {
    ends = part.split_text("–").list().map(end => end.to_int() else panic("it has to be a number"))
    List.filled_by(ends[ends.size - 1] - ends[0] + 1, index => ends[0] + index)
  })
}

test "the order of every round of every plan switches on just its channels" {
  set_time_limit(120s)
  for count in 1..=150 {
    plan = Plan(count)
    for setting in plan.rounds {
      expect obeyed(order(setting, plan), count) == setting.keys().sorted()
    }
  }
}

test "the order of any setting of twelve channels switches on just those" {
  plan = Plan(12)
  for choice in 0..1 << 12 {
    channels = plan.all_on().keys().filter(channel => ((choice >> (channel - 1)) & 1) == 1)
    expect obeyed(order(Set.of(channels.reversed()), plan), 12) == channels
  }
}
