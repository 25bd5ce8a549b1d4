// What the practice house adds: lamps that really light, and a helper who does the walking.
import ../job { Job }
import ../plan { Setting }
import ../practice { wiring_of }
import ../session
import ../state
import ./house_picture { Bulb, Glow, HousePicture, glow_of }

pub fn true_glow(job: Job, lamp_id: Int, on: Setting) -> Glow {
  glow_of(wiring_of(lamp_id, job.channel_count).is_lit_by(on))
}

// The house as it looks with the dimmers set for the question. `bulbs` gives the tags.
pub view LivePicture(setting: Setting, bulbs: Map<Int, Bulb>, on.pick: Int) {
  live lit_bulbs = Map.of(state.stops, stop => {
    glow = true_glow(state.job, stop.lamp.id, setting)
    (
      stop.lamp.id,
      Bulb { ..bulbs.get(stop.lamp.id) else Bulb {}, glow, note: "really {glow.name}" },
    )
  })

  <HousePicture
    job={state.job}
    bulbs={@lit_bulbs}
    current={session.question?.stop.lamp.id}
    on.pick={on.pick(value)}
  />
  <p class="caption">"The practice house, as it looks with these channels on."</p>
}

pub view Helper(round: Int) {
  <div class="helper">
    <p>"Try a wrong answer, and see if it's caught. Or let a helper walk, who slips once."</p>
    <div class="row">
      <button class="small" on.click={session.perform(:let_helper_walk([round]))}>
        "Walk this round for me"
      </button>
      <button
        class="small"
        on.click={session.perform(:let_helper_walk(state.plan.round_indexes()))}
      >
        "Walk every round for me"
      </button>
    </div>
  </div>
}
