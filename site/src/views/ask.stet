// The two halves of any question: setting the dimmers, and saying whether a lamp is lit.
import icons { Icon }
import widgets/shortcuts { KeyCaps }
import ../channel_lists { in_runs }
import ../echo
import ../plan { Setting }
import ../question { Question, order }
import ../session
import ../state
import ../walk { Stop }
import ./house_picture { Pendant }
import ./practice_aids { true_glow }
import ./runs { WholeRuns }

pub view SetDimmers(on: Setting) {
  <div class="stack">
    <p class="order" id="order"><WholeRuns text={order(on, state.plan)}/></p>
    <Dimmers on={on} channel_count={state.job.channel_count}/>
    <button
      class="primary go"
      aria-label="The channels are set"
      on.click={session.perform(:confirm_dimmers)}
    >
      "The channels are set"
      <Key name="c"/>
    </button>
  </div>
}

// The order says the same in words, so screen readers aren't given this too.
pub view Dimmers(on: Setting, channel_count: Int) {
  <div class="channel-board" aria-hidden="true">
    for channel in 1..=channel_count { <span class.on={on.has(channel)}>"{channel}"</span> }
  </div>
}

pub view AskLamp(question: Question, next: Stop?, children: view()) {
  <div class="stack">
    <div class="lamp" aria-live="polite">
      <div>
        <p class="where" id="where">"{question.stop.floor.label} · {question.stop.room}"</p>
        <h3 id="asked">{question.stop.lamp.name}</h3>
      </div>
      if state.is_practice {
        glow = true_glow(state.job, question.stop.lamp.id, question.trial.on)
        <div class="glimpse" role="img" aria-label="The lamp is {glow.name}">
          <Pendant glow={glow}/>
        </div>
      }
    </div>
    <div class="answers">
      <button class="lit" aria-label="Lit" on.click={session.perform(:answer(true))}>
        <Icon name={icons.lightbulb}/>"Lit"<Key name="l"/>
      </button>
      <button class="dark-answer" aria-label="Dark" on.click={session.perform(:answer(false))}>
        <Icon name={icons.lightbulb_off}/>"Dark"<Key name="d"/>
      </button>
    </div>
    children()
    <div class="onward">
      <span id="next">
        if next is some(stop) {
          "Next: {stop.title()}"
        } else {
          "No lamp after this one is waiting."
        }
      </span>
      <button class="ghost" aria-label="Skip" on.click={session.perform(:skip)}>
        "Skip"<Key name="s"/>
      </button>
    </div>
    <p class="muted reminder" id="reminder">
      "Channels on: "
      if question.trial.on.is_empty() {
        "none"
      } else {
        <WholeRuns text={in_runs(question.trial.on.keys())}/>
      }
    </p>
  </div>
}

pub view Key(name: shortcuts.Keys) {
  <span class="key" aria-hidden="true"><KeyCaps keys={name}/></span>
}

// Reads the latest answer back, so that a slip of the thumb is seen and can be taken back.
pub view Echo() {
  <p class="echo" role="status">
    if not echo.text.is_empty() and state.can_undo {
      <span id="echo">{echo.text}</span>
      <button class="link" on.click={session.perform(:undo)}>"Take that back"</button>
    }
  </p>
}
