// The house with a channel's number under each lamp, and dimmers to try the schedule out on.
import ../findings { headline }
import ../navigation
import ../schedule { channels_of, is_fault, is_open }
import ../session
import ../state
import ../verdict { Verdict }
import ./house_picture { Bulb, HousePicture, glow_of }

pub view VerdictPicture(tried: Int? = none) {
  <HousePicture
    job={state.job}
    bulbs={verdict_bulbs(tried)}
    current={session.question?.stop.lamp.id}
    on.pick={
      if navigation.step == :retests {
        session.go_to_retest(value)
      } else {
        navigation.show_lamp(value)
      }
    }
  />
}

pub fn verdict_bulbs(tried: Int?) -> Map<Int, Bulb> {
  Map.of(state.findings, finding => (finding.stop.lamp.id, bulb(finding.verdict, tried)))
}

pub view SchedulePicture() {
  var tried: Int? = none
  live unused = schedule.unused_channels(state.findings, state.job.channel_count)

  <VerdictPicture tried={@tried}/>
  <div class="channel-board" role="group" aria-label="Try a channel">
    for channel in 1..=state.job.channel_count {
      <button
        class="plain"
        class.on={@tried == channel}
        aria-label="Channel {channel}"
        aria-pressed={@tried == channel}
        disabled={@unused.has(channel) and @tried != channel}
        on.click={@tried = if @tried == channel { none } else { channel }}
      >
        "{channel}"
      </button>
    }
  </div>
  <p class="caption">"Pick a channel to see what it lights, or a lamp to see its answers."</p>
}

// With no channel being tried, they're all on.
fn bulb(verdict: Verdict, tried: Int?) -> Bulb {
  is_lit = verdict == :always_lit or channels_of(verdict).any(it => tried is none or tried == it)
  Bulb {
    glow: if is_open(verdict) or verdict == :erratic { :unknown } else { glow_of(is_lit) },
    tag: match verdict {
      :on_channel(channel) => "{channel}"
      :unfinished => ""
      :needs_retest => "?"
      else => "!"
    },
    note: headline(verdict),
    is_trouble: is_fault(verdict) or verdict == :needs_retest,
  }
}
