// The second step, which is one walk through the house for each round.
import icons { Icon }
import ../navigation
import ../question { Question }
import ../session
import ../state
import ../walk
import ./ask { AskLamp, Echo, SetDimmers }
import ./house_picture { Bulb, HousePicture, glow_of }
import ./practice_aids { Helper, LivePicture }
import ./round_sheet { RoundSheet }
import ./verdict_picture { VerdictPicture }

pub view Rounds() {
  <div class="stack">
    if state.stops.is_empty() {
      <div class="empty">
        <h2>"There's nothing to walk yet"</h2>
        <button class="primary" on.click={navigation.go_to(:house)}>"List the lamps"</button>
      </div>
    } else {
      <RoundStrip/>
      <section class="card stack" tabindex="-1">
        if session.question is some(question) and question.trial.kind is :round(round) {
          <Round question={question} round={round}/>
        } else {
          <Finished/>
        }
      </section>
      <Echo/>
      if state.is_practice and session.place is some(place) { <Helper round={place.round}/> }
      <div class="row">
        <RoundSheet/>
        if session.place is some(place) and walk.answered_in(state.job, place.round) > 0 {
          <button class="ghost" on.click={session.restart_round(place.round)}>
            <Icon name={icons.rotate_ccw}/>"Start this round again"
          </button>
        }
      </div>
    }
  </div>
}

view RoundStrip() {
  <nav class="strip" aria-label="Rounds">
    for round in state.plan.round_indexes() {
      answered = walk.answered_in(state.job, round)
      <button
        class="plain"
        aria-label="Round {round + 1}: {answered} of {state.stops.size} answered"
        aria-current={session.place?.round == round}
        on.click={session.perform(:go_to_round(round))}
      >
        "{round + 1}"
        <span class="track">
          <span style.width="{100 * answered / max(state.stops.size, 1)}%"></span>
        </span>
      </button>
    }
  </nav>
}

view Round(question: Question, round: Int) {
  live position = state.stops.find_where(stop => stop.lamp.id == question.stop.lamp.id) else 0
  live next = state.stops[min(@position + 1, state.stops.size)..].first_where(
    stop => not stop.lamp.marks.has(round)
  )

  <header>
    <h2 id="question-title">"Round {round + 1} of {state.plan.rounds.size}"</h2>
    if session.are_dimmers_set {
      <span class="muted" id="position">"Lamp {@position + 1} of {state.stops.size}"</span>
    }
  </header>
  if session.are_dimmers_set {
    <AskLamp question={question} next={@next}>
      if question.stop.lamp.marks.get(round) is some(was_lit) {
        <p class="alert">
          "You said that it was {glow_of(was_lit).name}. A new answer replaces that."
        </p>
      }
      if not question.stop.lamp.retests.is_empty() { <OldRetests lamp_id={question.stop.lamp.id}/> }
    </AskLamp>
  } else {
    <SetDimmers on={question.trial.on}/>
  }
}

// The page can't tell a repair from a second look, and old retests can overrule new answers.
view OldRetests(lamp_id: Int) {
  <div class="alert warning" id="old-retests">
    <p>"It has retests from before. If it has been repaired, test it from the start."</p>
    <button class="small" on.click={session.walk_again(lamp_id)}>"Test it from the start"</button>
  </div>
}

view Finished() {
  <h2>"Every round is answered"</h2>
  if state.to_retest.is_empty() {
    <p>"No lamp needs a retest."</p>
    <button class="primary" on.click={navigation.go_to(:schedule)}>"See the schedule"</button>
  } else {
    <p id="outcome">"{state.to_retest.size.with_noun("lamp fits", "lamps fit")} no pattern."</p>
    <button class="primary" on.click={navigation.go_to(:retests)}>"Go to the retests"</button>
  }
}

pub view RoundsPicture() {
  if session.question is some(question) and question.trial.kind is :round(round) {
    bulbs = Map.of(state.stops, stop => (stop.lamp.id, answered_bulb(stop.lamp.marks.get(round))))
    if state.is_practice {
      <LivePicture setting={question.trial.on} bulbs={bulbs} on.pick={session.go_to_lamp(value)}/>
    } else {
      <HousePicture
        job={state.job}
        bulbs={bulbs}
        current={question.stop.lamp.id}
        on.pick={session.go_to_lamp(value)}
      />
      <p class="caption">"Your answers in this round. Pick a lamp to go to it."</p>
    }
  } else {
    <VerdictPicture/>
  }
}

fn answered_bulb(is_lit: Bool?) -> Bulb {
  if is_lit is none { return Bulb { note: "not answered" } }
  Bulb { glow: glow_of(is_lit), tag: "✓", note: glow_of(is_lit).name }
}
