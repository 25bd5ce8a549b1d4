// What a lamp's answers show about the channels that feed it. Any one answer may be wrong, so
// nothing is believed until it has been seen twice.
import ./plan { ChannelCount, are_channels_in_order, channels_up_to }
import ./wiring { Answer, Wiring }

pub fn times_lit(answers: [Answer]) -> Int { answers.count(answer => answer.is_lit) }

pub fn times_dark(answers: [Answer]) -> Int { answers.count(answer => not answer.is_lit) }

// How often the lamp stayed dark although this channel was on.
pub fn strikes(answers: [Answer], channel: Int) -> Int {
  answers.count(answer => not answer.is_lit and answer.on.has(channel))
}

// How often the lamp was dark with one of these channels on, or lit with all of them off.
pub fn times_contradicted(answers: [Answer], feeds: [Int]) -> Int {
  claim result == Wiring { feeds }.contrary_answers(answers)
  claim if feeds is [only] { result == Wiring { feeds: [only] }.contrary_answers(answers) }

  answers.count(answer => answer.is_lit != feeds.any(channel => answer.on.has(channel)))
}

// The channels that may still feed the lamp. Two strikes rule a channel out. If that rules out
// every one, then two answers were wrong or nothing feeds the lamp, so each gets one more chance.
pub fn suspects(answers: [Answer], channel_count: ChannelCount) -> List<Int> {
  claim every channel in result { 1 <= channel <= channel_count }
  claim every i in 1..result.size { result[i - 1] < result[i] }
  claim every channel in 1..=channel_count { result.has(channel) or strikes(answers, channel) >= 2 }
  claim if any channel in 1..=channel_count { strikes(answers, channel) < 2 } {
    every channel in result { strikes(answers, channel) < 2 }
  }

  claim every channel: Int {
    result.has(channel) == is_suspect(answers, channel_count, channel)
  }

  channels = channels_up_to(channel_count)
  likely = channels.filter(channel => strikes(answers, channel) < 2)
  if likely.is_empty() { channels.filter(channel => strikes(answers, channel) < 3) } else { likely }
}

// This is asked of every lamp, so it stops at the first channel that has a chance left.
pub fn has_no_suspect(answers: [Answer], channel_count: ChannelCount) -> Bool {
  claim result == suspects(answers, channel_count).is_empty()

  every channel in 1..=channel_count { strikes(answers, channel) >= 3 }
}

pub spec fn is_suspect(answers: [Answer], channel_count: ChannelCount, channel: Int) -> Bool {
  has_last_chance = every other in 1..=channel_count { strikes(answers, other) >= 2 }
  1 <= channel <= channel_count and strikes(answers, channel) < if has_last_chance { 3 } else { 2 }
}

// Whether the lamp was lit twice when no suspect but this one could have lit it.
pub fn is_shown_to_feed(answers: [Answer], channel: Int, suspects: [Int]) -> Bool {
  answers.count(answer => points_at(answer, channel, suspects)) >= 2
}

pub fn points_at(answer: Answer, channel: Int, suspects: [Int]) -> Bool {
  answer.is_lit and suspects.all(other => other == channel or not answer.on.has(other))
}

// The channels that feed the lamp, once the answers leave no doubt about any channel.
pub fn known_feeds(answers: [Answer], channel_count: ChannelCount) -> List<Int>? {
  claim if result is some(feeds) {
    every wiring: Wiring {
      if wiring.explains(answers, channel_count) { wiring.is_fed_by_just(feeds) }
    }
  }

  claim if result is some(feeds) { are_channels_in_order(feeds, channel_count) }

  // It holds back only while something is in doubt.
  spec left = suspects(answers, channel_count)
  claim if result is some(feeds) { feeds == left }
  claim (result is none)
    == (times_dark(answers) < 2
      or any channel in left { not is_shown_to_feed(answers, channel, left) })

  // Until it has been dark twice, the lamp may be live whatever the dimmers do.
  if times_dark(answers) < 2 { return none }
  found = suspects(answers, channel_count)
  if not found.all(channel => is_shown_to_feed(answers, channel, found)) { return none }

  prove every wiring: Wiring {
    if wiring.explains(answers, channel_count) { wiring.is_fed_by_just(found) }
  } by {
    twice_seen_is_true(wiring, answers, channel_count, found)
  }

  found
}

proof fn twice_seen_is_true(wiring: Wiring, answers: [Answer], count: ChannelCount, found: [Int]) {
  require wiring.explains(answers, count) and times_dark(answers) >= 2
  require every channel in 1..=count { found.has(channel) or strikes(answers, channel) >= 2 }
  require every channel in found { is_shown_to_feed(answers, channel, found) }
  claim wiring.is_fed_by_just(found)

  // One of the dark answers is right, so the lamp isn't always live.
  prove not wiring.is_always_live

  // One of any two strikes is right, so no real feed has been ruled out.
  prove every channel in wiring.feeds { found.has(channel) }

  // One of the lit answers that point at a suspect is right, and nothing else could have lit it.
  prove every channel in found { wiring.feeds.has(channel) } by {
    // Two answers point at it, and at most one of them is wrong.
    one_is_right(wiring, answers, answer => points_at(answer, channel, found))
  }
}

// Of any two answers, at least one is right.
proof fn one_is_right(wiring: Wiring, answers: [Answer], is_picked: fn(Answer) -> Bool) {
  require answers.count(answer => answer.is_lit != wiring.is_lit_by(answer.on)) <= 1
  require answers.count(is_picked) >= 2
  claim any answer in answers {
    is_picked(answer) and answer.is_lit == wiring.is_lit_by(answer.on)
  }
}
