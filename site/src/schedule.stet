// The channel schedule, and the list of faults that goes with it.
import csv
import fields
import ./findings { Finding, headline }
import ./names { in_words }
import ./plan { ChannelCount, channels_up_to }
import ./verdict { Verdict }

// One lamp on one channel. A crossed lamp has an entry under each of its channels.
pub data Entry { channel: Int, lamp_id: Int, room: Text, floor: Text, lamp: Text, note: Text }
pub Entry is fields.Fields

pub fn channels_of(verdict: Verdict) -> List<Int> {
  match verdict {
    :on_channel(channel) => [channel]
    :crossed(channels) => channels
    else => []
  }
}

pub fn is_fault(verdict: Verdict) -> Bool {
  verdict is :crossed(_) | :always_dark | :always_lit | :erratic
}

pub fn is_open(verdict: Verdict) -> Bool { verdict is :unfinished | :needs_retest }

pub fn lamps_on(findings: [Finding], channel: Int) -> List<Finding> {
  findings.filter(finding => channels_of(finding.verdict).has(channel))
}

// These go by channel, and then in walking order.
pub fn entries(findings: [Finding], channel_count: ChannelCount) -> List<Entry> {
  channels_up_to(channel_count).flat_map(channel => {
    lamps = lamps_on(findings, channel)
    lamps.map(finding => Entry {
      channel,
      lamp_id: finding.stop.lamp.id,
      room: finding.stop.room,
      floor: finding.stop.floor.label,
      lamp: finding.stop.lamp.name,
      note: note(finding, channel, lamps.size),
    })
  })
}

fn note(finding: Finding, channel: Int, lamp_count: Int) -> Text {
  others = channels_of(finding.verdict).filter(other => other != channel)
  var remarks = List<Text>()
  if not others.is_empty() {
    remarks.push("Crossed with {in_words(others)}")
  } else if not finding.stop.lamp.retests.is_empty() {
    remarks.push("Retested")
  }

  if lamp_count > 1 { remarks.push("One of {lamp_count} lamps") }
  remarks.join(". ")
}

pub fn unused_channels(findings: [Finding], channel_count: ChannelCount) -> List<Int> {
  channels_up_to(channel_count).filter(channel => lamps_on(findings, channel).is_empty())
}

// Every channel and every lamp is in the file, with those lamps that have no channel at the end.
pub fn as_csv(findings: [Finding], channel_count: ChannelCount) -> Text {
  var writer = csv.Writer.for_people(',', [:general, :words, :words, :words, :words])
  writer.write_row(["Channel", "Floor", "Room", "Lamp", "Note"])
  all_entries = entries(findings, channel_count)
  for channel in 1..=channel_count {
    found = all_entries.filter(entry => entry.channel == channel)
    if found.is_empty() { writer.write_row(["{channel}", "", "", "", "No lamp found"]) }
    for entry in found {
      writer.write_row(["{channel}", entry.floor, entry.room, entry.lamp, entry.note])
    }
  }

  for finding in findings.filter(finding => channels_of(finding.verdict).is_empty()) {
    stop = finding.stop
    writer.write_row(["", stop.floor.label, stop.room, stop.lamp.name, headline(finding.verdict)])
  }

  // Excel needs this mark to know that the text is UTF-8.
  "\u{feff}{writer.take_text()}"
}
