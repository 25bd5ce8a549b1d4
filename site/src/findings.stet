// Each lamp's verdict, and the words that the page has for it.
import ./channel_lists { in_words }
import ./job { Job }
import ./plan { Plan }
import ./retest { Aim, Hunch }
import ./verdict { Verdict, judge }
import ./walk { Stop }

pub data Finding { stop: Stop, verdict: Verdict }

// These are in walking order.
pub fn find_all(job: Job, plan: Plan) -> List<Finding> {
  // Every lamp is here, and is judged by its own answers.
  claim identical(result.map(finding => finding.stop), walk.stops(job))
  claim every finding in result {
    lamp = finding.stop.lamp
    finding.verdict == judge(plan, lamp.marks, lamp.retests, accepted: lamp.accepted_channel)
  }

  walk.stops(job).map(stop => Finding {
    verdict: judge(plan, stop.lamp.marks, stop.lamp.retests, accepted: stop.lamp.accepted_channel),
    stop,
  })
}

pub fn headline(verdict: Verdict) -> Text {
  match verdict {
    :unfinished => "Not finished"
    :needs_retest => "Needs a retest"
    :on_channel(channel) => "Channel {channel}"
    :crossed(channels) => "Crossed: channels {in_words(channels)}"
    :always_dark => "Always dark"
    :always_lit => "Always lit"
    :erratic => "Follows no channel"
  }
}

// Only a crossed fault is ever shared by several lamps.
pub fn advice(verdict: Verdict, is_shared: Bool = false) -> Text {
  match verdict {
    :unfinished => "It has rounds still to be answered."
    :needs_retest => "Its answers don't yet show which channel it's on."
    :on_channel(_) => "Every other channel was on at least twice while it stayed dark."
    :crossed(_) => "Each of these channels lights {if is_shared { "them" } else { "it" }} alone. Look for a joint that ties their outputs together."
    :always_dark =>
      "Check the bulb, any wall switch and the breaker. It may not be on these dimmers."
    :always_lit => "It may bypass the dimmers, or be on one that's stuck on."
    :erratic => "Look for a sensor, a timer, a wall switch or a loose joint, and test it again."
  }
}

pub fn hunch_in_words(hunch: Hunch) -> Text {
  match hunch {
    :one_slip(channel, round) => "It follows channel {channel} in every round but round {round + 1}, so that answer may be a slip."
    :lit_once => "It was lit in just one round, so it may be a dead lamp and a slip."
    :dark_once =>
      "It was dark in just one round, so it may be always live, or fed by several channels."
    :never_dark =>
      "It was lit in every round, so it may be always live, or fed by several channels."
    :lit_too_often => "It was lit more often than any channel was on, so its wiring may be crossed."
    :several_slips => "It's two or more answers away from every channel's pattern."
  }
}

pub table aim_in_words(aim: Aim) -> Str {
  :all_off     => "This shows whether it's live without the dimmers."
  :all_on      => "This shows whether anything can light it."
  :try_alone   => "This tries one suspect by itself."
  :narrow_down => "This halves the suspects."
  :rule_out    => "This should rule out the other suspects together."
}
