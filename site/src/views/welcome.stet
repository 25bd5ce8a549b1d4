// The first screen, where the practice house plays through its rounds to show how it works.
import ../job { Job }
import ../navigation
import ../plan { Plan }
import ../practice { practice_job }
import ../state
import ./ask { Dimmers }
import ./house_picture { Bulb, Glow, HousePicture }
import ./pattern_strip { PatternStrip }
import ./practice_aids { true_glow }

// The show follows the living room's chandelier.
const followed_lamp = 6
const followed_channel = 12

pub view Welcome() {
  <div class="workspace welcome">
    <div class="stack pitch">
      <h2>"Forty channels, no labels. " <em>"Eleven rounds."</em></h2>
      <p class="lead">
        "Don't try the dimmers one by one. Switch them on in groups, and say which lamps are lit. Every channel blinks its own pattern, so each lamp gives itself away."
      </p>
      <div class="row">
        <button class="primary" on.click={navigation.open_own_job()}>
          if state.job == Job() { "Set up my house" } else { "Carry on with my house" }
        </button>
        <button on.click={navigation.open_practice()}>"Try the practice house"</button>
      </div>
    </div>
    <aside><Show/></aside>
    <div class="stack">
      <ol>
        <li><strong>"List the lamps"</strong>" by room, in the order that you'll walk."</li>
        <li>
          <strong>"Walk the rounds."</strong>
          " One wrong answer never puts a lamp on the wrong channel."
        </li>
        <li><strong>"Retest the odd ones,"</strong>" to tell a slip from crossed wiring."</li>
        <li>
          <strong>"Print the schedule,"</strong>" with dead and always lit lamps listed as faults."
        </li>
      </ol>
      <p class="muted">"Your job is kept in this browser, and is sent nowhere."</p>
    </div>
  </div>
}

view Show() {
  live job = practice_job()
  live plan = Plan(@job.channel_count)
  var round = 0
  live is_over = @round == @plan.rounds.size - 1
  live bulbs = Map.of(@job.lamps(), lamp => (lamp.id, Bulb { glow: glow(lamp.id, @round) }))
  live marks =
    Map.of(@plan.round_indexes()[..@round + 1], it => (it, glow(followed_lamp, it) == :lit))

  fn glow(lamp_id: Int, index: Int) -> Glow { true_glow(@job, lamp_id, @plan.rounds[index]) }

  // It plays once, and comes to rest on the answer.
  task play {
    if Window.matches_media("(prefers-reduced-motion: reduce)") { @round = @plan.rounds.size - 1 }
    while not @is_over {
      await sleep(1300ms)
      @round += 1
    }
  }

  <div class="show" inert aria-hidden="true">
    <HousePicture job={@job} bulbs={@bulbs} current={followed_lamp}/>
    <Dimmers on={@plan.rounds[@round]} channel_count={@job.channel_count}/>
    <PatternStrip
      plan={@plan}
      marks={@marks}
      channel={if @is_over { followed_channel } else { none }}
    />
  </div>
  <p class="caption">
    if @is_over {
      "Only channel {followed_channel} has the chandelier's pattern."
    } else {
      "Round {@round + 1} of {@plan.rounds.size}. Watch the chandelier in the living room."
    }
  </p>
}
