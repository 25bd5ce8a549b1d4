// The house with a channel's number under each lamp, and dimmers to try the schedule out on.
import ../findings { headline }
import ../schedule { channels_of, is_fault, is_open }
import ../session
import ../state
import ../verdict { Verdict }
import ./house_picture { Bulb, HousePicture, glow_of }

pub view SchedulePicture() {
  var tried: Int? = none
  live bulbs = Map.of(state.findings, it => (it.stop.lamp.id, bulb(it.verdict, @tried)))
  live unused = schedule.unused_channels(state.findings, state.job.channel_count)

  <HousePicture job={state.job} bulbs={@bulbs} on.pick={session.show_lamp(value)}/>
  <div class="channel-board" role="group" aria-label="Try a channel">
    for channel in 1..=state.job.channel_count {
      <button
        class="plain"
        class.on={@tried == channel}
        aria-label="Channel {channel}"
        aria-pressed={@tried == channel}
        disabled={@unused.has(channel) and @tried != channel}
        on.click={@tried = if @tried == channel { none } else { channel }}
      >
        "{channel}"
      </button>
    }
  </div>
  <p class="caption">"Pick a channel to see what it lights, or a lamp to see its answers."</p>
}

// With no channel being tried, they're all on.
fn bulb(verdict: Verdict, tried: Int?) -> Bulb {
  is_lit = verdict == :always_lit or channels_of(verdict).any(it => tried is none or tried == it)
  Bulb {
    glow: if is_open(verdict) or verdict == :erratic { :unknown } else { glow_of(is_lit) },
    tag: match verdict {
      :on_channel(channel) => "{channel}"
      :unfinished => ""
      :needs_retest => "?"
      else => "!"
    },
    note: headline(verdict),
    is_trouble: is_fault(verdict) or verdict == :needs_retest,
  }
}
