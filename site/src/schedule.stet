// The channel schedule, and the list of faults that goes with it.
import csv
import fields
import ./channel_lists { in_words }
import ./findings { Finding, find_all, headline }
import ./job { Job, Lamp }
import ./plan { ChannelCount, Plan, channels_up_to }
import ./verdict { Verdict, all_answers }
import ./wiring { Wiring }

// One lamp on one channel. A crossed lamp has an entry under each of its channels.
pub data Entry { channel: Int, lamp_id: Int, room: Text, floor: Text, lamp: Text, note: Text }
pub Entry is fields.Fields

pub spec fn is_on(verdict: Verdict, channel: Int) -> Bool {
  verdict == :on_channel(channel) or (verdict is :crossed(channels) and channels.has(channel))
}

pub fn channels_of(verdict: Verdict) -> List<Int> {
  claim every channel: Int { result.has(channel) == is_on(verdict, channel) }

  match verdict {
    :on_channel(channel) => [channel]
    :crossed(channels) => channels
    else => []
  }
}

pub fn is_fault(verdict: Verdict) -> Bool {
  verdict is :crossed(_) | :always_dark | :always_lit | :erratic
}

// Its lamps are in walking order, and `first` is the first of them.
pub data Fault { first: Finding, lamps: List<Finding> }

// One joint can cross many lamps, so those on exactly the same channels are one fault. Each fault
// stands where its first lamp would.
pub fn faults(findings: [Finding]) -> List<Fault> {
  claim every fault in result { is_whole_fault(fault, findings) }

  // No faulty lamp is left out, and no joint is reported twice.
  claim every finding in findings {
    if is_fault(finding.verdict) {
      any fault in result {
        any lamp in fault.lamps { identical(lamp, finding) }
      }
    }
  }

  claim every later, fault in result {
    every earlier in 0..later {
      fault.first.verdict is not :crossed(_) or fault.first.verdict != result[earlier].first.verdict
    }
  }

  var found = List<Fault>()
  for finding in findings {
    if not is_fault(finding.verdict) { continue }
    if finding.verdict is not :crossed(_) {
      found.push(Fault { first: finding, lamps: [finding] })
    } else if not found.any(fault => fault.first.verdict == finding.verdict) {
      found.push(Fault {
        first: finding,
        lamps: findings.filter(other => other.verdict == finding.verdict),
      })
    }
  }

  found
}

pub spec fn is_whole_fault(fault: Fault, findings: [Finding]) -> Bool {
  verdict = fault.first.verdict
  is_fault(verdict)
    and (any finding in findings { identical(finding, fault.first) })
    and if verdict is :crossed(_) {
      identical(fault.lamps, findings.filter(finding => finding.verdict == verdict))
    } else {
      fault.lamps.size == 1 and identical(fault.lamps[0], fault.first)
    }
}

pub fn is_open(verdict: Verdict) -> Bool { verdict is :unfinished | :needs_retest }

// Until this is so, a channel that has no lamp may still turn out to feed one.
pub fn is_final(findings: [Finding]) -> Bool {
  not findings.is_empty() and findings.all(finding => not is_open(finding.verdict))
}

// Each lamp is counted once: as placed, as a fault, or as still to test.
pub proof fn verdicts_fall_into_three(verdict: Verdict) {
  claim Int(verdict is :on_channel(_)) + Int(is_fault(verdict)) + Int(is_open(verdict)) == 1
  claim is_open(verdict) == (verdict == :unfinished or verdict == :needs_retest)
}

pub fn lamps_on(findings: [Finding], channel: Int) -> List<Finding> {
  claim identical(result, findings.filter(finding => is_on(finding.verdict, channel)))

  findings.filter(finding => channels_of(finding.verdict).has(channel))
}

// These go by channel, and then in walking order.
pub fn entries(findings: [Finding], channel_count: ChannelCount) -> List<Entry> {
  // Each lamp is listed under every channel of its verdict, and under no other.
  claim every finding in findings {
    every channel in 1..=channel_count {
      if is_on(finding.verdict, channel) {
        any entry in result { entry.channel == channel and entry.is_about(finding) }
      }
    }
  }

  claim every entry in result {
    any finding in findings {
      entry.is_about(finding) and is_on(finding.verdict, entry.channel)
    }
  }

  // Nothing is listed twice.
  claim result.size == range_list(1, channel_count + 1)
    .sum(channel => findings.count(it => is_on(it.verdict, channel)))

  channels_up_to(channel_count).flat_map(channel => entries_under(findings, channel))
}

pub spec fn Entry.is_about(self, finding: Finding) -> Bool {
  stop = finding.stop
  @lamp_id == stop.lamp.id
    and @lamp == stop.lamp.name
    and @room == stop.room
    and @floor == stop.floor.label
}

// What must never happen: the schedule sends someone to a dimmer that doesn't feed the lamp.
pub proof fn no_entry_misleads(job: Job, plan: Plan) {
  require find_all(job, plan) returns _
  claim every entry in entries(find_all(job, plan), plan.channel_count) {
    any lamp in job.lamps() {
      lamp.id == entry.lamp_id and every wiring: Wiring {
        if wiring.explains(all_answers(plan, lamp.marks, lamp.retests), plan.channel_count) {
          wiring.feeds.has(entry.channel)
        }
      }
    }
  }
}

fn entries_under(findings: [Finding], channel: Int) -> List<Entry> {
  spec listed = findings.filter(finding => is_on(finding.verdict, channel))
  claim result.size == listed.size
  claim every i, entry in result { entry.channel == channel and entry.is_about(listed[i]) }

  lamps = lamps_on(findings, channel)
  lamps.map(finding => Entry {
    channel,
    lamp_id: finding.stop.lamp.id,
    room: finding.stop.room,
    floor: finding.stop.floor.label,
    lamp: finding.stop.lamp.name,
    note: note(finding, channel, lamps.size),
  })
}

fn note(finding: Finding, channel: Int, lamp_count: Int) -> Text {
  others = channels_of(finding.verdict).filter(other => other != channel)
  var remarks = List<Text>()
  if not others.is_empty() {
    remarks.push("Crossed with {in_words(others)}")
  } else if not finding.stop.lamp.retests.is_empty() {
    remarks.push("Retested")
  } else if finding.stop.lamp.accepted_channel is not none {
    remarks.push("Accepted")
  }

  if lamp_count > 1 { remarks.push("One of {lamp_count} lamps") }
  remarks.join(". ")
}

pub fn unused_channels(findings: [Finding], channel_count: ChannelCount) -> List<Int> {
  claim every channel: Int {
    result.has(channel)
      == (1 <= channel <= channel_count
        and not any finding in findings { is_on(finding.verdict, channel) })
  }

  channels_up_to(channel_count).filter(channel => lamps_on(findings, channel).is_empty())
}

// A row of the CSV file.
pub type Cells = List<Text>

// These go by channel, with those lamps that have no channel at the end.
pub fn rows(findings: [Finding], channel_count: ChannelCount) -> List<Cells> {
  // Every lamp is in the file, under each of its channels, or else with the reason that it has
  // none.
  claim every finding in findings {
    every channel in 1..=channel_count {
      if is_on(finding.verdict, channel) {
        any row in result { places(row, finding, channel) }
      }
    }
  }

  claim every finding in findings {
    if has_no_channel(finding) {
      any row in result { leaves_unplaced(row, finding) }
    }
  }

  // So is every channel.
  claim every channel in 1..=channel_count {
    if has_no_lamp(findings, channel) {
      any row in result { is_vacant(row, findings, channel) }
    }
  }

  // And no row says anything else.
  claim every row in result {
    (any channel in 1..=channel_count { is_true_of(row, findings, channel) })
      or any finding in findings { leaves_unplaced(row, finding) and has_no_channel(finding) }
  }

  channels_up_to(channel_count).flat_map(channel => rows_under(findings, channel))
    + unplaced_rows(findings)
}

// What must never happen: a channel that feeds a lamp is taken for a spare. Only a lamp
// that's really lit with every channel off can hide its feeds.
pub proof fn no_vacancy_misleads(job: Job, plan: Plan, row: Cells) {
  require find_all(job, plan) returns _
  require rows(find_all(job, plan), plan.channel_count).has(row)
  require row[1] == "" and row[4] == "No lamp found"
  claim any channel in 1..=plan.channel_count {
    row[0] == "{channel}" and every finding in find_all(job, plan) {
      is_truly_always_lit(plan, finding) or cannot_feed(plan, channel, finding.stop.lamp)
    }
  }

  // A verdict that's settled names all of the lamp's feeds.
  findings = find_all(job, plan)
  prove every finding in findings {
    every channel in 1..=plan.channel_count {
      is_open(finding.verdict)
        or is_on(finding.verdict, channel)
        or is_truly_always_lit(plan, finding)
        or cannot_feed(plan, channel, finding.stop.lamp)
    }
  }

  prove any channel in 1..=plan.channel_count {
    row[0] == "{channel}" and has_no_lamp(findings, channel)
  }

  prove every finding in findings { not is_open(finding.verdict) }
}

// Whether the lamp's answers rule this channel out, with one of them wrong at most.
pub spec fn cannot_feed(plan: Plan, channel: Int, lamp: Lamp) -> Bool {
  every wiring: Wiring {
    if wiring.explains(all_answers(plan, lamp.marks, lamp.retests), plan.channel_count) {
      not wiring.feeds.has(channel)
    }
  }
}

// Whether the lamp is reported as always lit, and has to be so if one answer at most is wrong.
pub spec fn is_truly_always_lit(plan: Plan, finding: Finding) -> Bool {
  lamp = finding.stop.lamp
  finding.verdict == :always_lit and every wiring: Wiring {
    if wiring.explains(all_answers(plan, lamp.marks, lamp.retests), plan.channel_count) {
      wiring.is_always_live
    }
  }
}

pub spec fn has_no_lamp(findings: [Finding], channel: Int) -> Bool {
  every finding in findings { not is_on(finding.verdict, channel) }
}

pub spec fn has_no_channel(finding: Finding) -> Bool {
  every channel: Int { not is_on(finding.verdict, channel) }
}

pub spec fn is_row_of(row: Cells, finding: Finding) -> Bool {
  stop = finding.stop
  row.size == 5 and row[1] == stop.floor.label and row[2] == stop.room and row[3] == stop.lamp.name
}

pub spec fn places(row: Cells, finding: Finding, channel: Int) -> Bool {
  is_row_of(row, finding) and row[0] == "{channel}"
}

pub spec fn leaves_unplaced(row: Cells, finding: Finding) -> Bool {
  is_row_of(row, finding) and row[0] == "" and row[4] == headline(finding.verdict)
}

pub spec fn is_vacant(row: Cells, findings: [Finding], channel: Int) -> Bool {
  row.size == 5 and row[0] == "{channel}" and row[3] == "" and row[4] == vacancy_note(findings)
}

pub spec fn is_true_of(row: Cells, findings: [Finding], channel: Int) -> Bool {
  (is_vacant(row, findings, channel) and has_no_lamp(findings, channel))
    or any finding in findings {
      places(row, finding, channel) and is_on(finding.verdict, channel)
    }
}

fn rows_under(findings: [Finding], channel: Int) -> List<Cells> {
  claim every finding in findings {
    if is_on(finding.verdict, channel) {
      any row in result { places(row, finding, channel) }
    }
  }

  claim if has_no_lamp(findings, channel) {
    result.size == 1 and is_vacant(result[0], findings, channel)
  }

  claim every row in result { is_true_of(row, findings, channel) }

  found = entries_under(findings, channel)
  if found.is_empty() { return [["{channel}", "", "", "", vacancy_note(findings)]] }
  found.map(entry => ["{channel}", entry.floor, entry.room, entry.lamp, entry.note])
}

pub fn vacancy_note(findings: [Finding]) -> Text {
  if is_final(findings) { "No lamp found" } else { "No lamp found yet" }
}

fn unplaced_rows(findings: [Finding]) -> List<Cells> {
  claim every finding in findings {
    if has_no_channel(finding) {
      any row in result { leaves_unplaced(row, finding) }
    }
  }

  claim every row in result {
    any finding in findings { leaves_unplaced(row, finding) and has_no_channel(finding) }
  }

  prove every finding in findings {
    has_no_channel(finding) == channels_of(finding.verdict).is_empty()
  } by {
    prove if channels_of(finding.verdict).first() is some(channel) {
      is_on(finding.verdict, channel)
    }
  }

  findings
    .filter(finding => channels_of(finding.verdict).is_empty())
    .map(finding => unplaced_row(finding))
}

fn unplaced_row(finding: Finding) -> Cells {
  claim leaves_unplaced(result, finding)

  stop = finding.stop
  ["", stop.floor.label, stop.room, stop.lamp.name, headline(finding.verdict)]
}

pub fn as_csv(findings: [Finding], channel_count: ChannelCount) -> Text {
  var writer = csv.Writer.for_people(',', [:general, :words, :words, :words, :words])
  writer.write_row(["Channel", "Floor", "Room", "Lamp", "Note"])
  for row in rows(findings, channel_count) { writer.write_row(row) }

  // Excel needs this mark to know that the text is UTF-8.
  "\u{feff}{writer.take_text()}"
}
