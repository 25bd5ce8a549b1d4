// The third step, which asks more about each lamp that fits no pattern.
import icons { Icon }
import ../findings { Finding, aim_in_words, headline, hunch_in_words }
import ../navigation
import ../question { Question }
import ../retest { Aim }
import ../session
import ../state
import ../trip { Trip }
import ../verdict { acceptable_channel }
import ./ask { AskLamp, Echo, SetDimmers }
import ./pattern_strip { PatternStrip }
import ./practice_aids { LivePicture }
import ./verdict_picture { VerdictPicture, verdict_bulbs }

pub view Retests() {
  live listed = state.findings.filter(finding => {
    lamp = finding.stop.lamp
    finding.verdict == :needs_retest
      or not lamp.retests.is_empty()
      or lamp.accepted_channel is not none
  })

  <div class="stack">
    <section class="card stack" tabindex="-1">
      if session.trip is some(trip)
          and session.question is some(question)
          and question.trial.kind is :retest(_, number, aim) {
        <Retest trip={trip} question={question} number={number} aim={aim}/>
      } else {
        <NoneWaiting/>
      }
    </section>
    <Echo/>
    if session.itinerary.trip_to_restart() is not none {
      <div class="row">
        <button class="ghost" on.click={session.perform(:restart_trip)}>
          <Icon name={icons.rotate_ccw}/>"Start that trip again"
        </button>
      </div>
    }
    if session.trip is some(trip) and not session.are_dimmers_set { <TripLamps trip={trip}/> }
    if not @listed.is_empty() {
      <ul class="list" aria-label="Lamps that fit no pattern">
        for finding in @listed key finding.stop.lamp.id { <QueueRow finding={finding}/> }
      </ul>
    }
  </div>
}

view Retest(trip: Trip, question: Question, number: Int, aim: Aim) {
  live hunch = retest.hunch(state.plan, question.stop.lamp.marks)

  <header>
    <h2 id="question-title">"Retest {number + 1} of {question.stop.title()}"</h2>
    if session.are_dimmers_set and trip.position_of(question.stop.lamp.id) is some(position) {
      <span class="muted" id="position">"Lamp {position + 1} of {trip.stops.size}"</span>
    }
  </header>
  if session.are_dimmers_set {
    <AskLamp question={question} next={session.itinerary.next_stop(state.to_retest)}/>
  } else {
    if number == 0 or (@hunch == :never_dark and aim == :all_off) {
      <p id="hunch">{hunch_in_words(@hunch)}</p>
      if @hunch is :one_slip(_, _)
          and acceptable_channel(state.plan, question.stop.lamp.marks, []) is none {
        <p id="doubt">
          "A crossed lamp with a slip would look the same, so this one can't be accepted."
        </p>
      }
      <PatternStrip
        plan={state.plan}
        marks={question.stop.lamp.marks}
        channel={if @hunch is :one_slip(channel, _) { channel } else { none }}
      />
    }
    <p class="muted" id="aim">{aim_in_words(aim)}</p>
    <SetDimmers on={trip.on}/>
  }
}

view TripLamps(trip: Trip) {
  <section class="card stack trip" tabindex="-1">
    <h3>"{trip.stops.size.with_noun("lamp", "lamps")} on this trip"</h3>
    <ul class="list" aria-label="This trip's lamps">
      for stop in trip.stops key stop.lamp.id {
        <li>
          <span>{stop.title()}</span>
          <button
            class="ghost small end"
            aria-label="Skip {stop.title()}"
            on.click={session.perform(:skip_retest(stop.lamp.id))}
          >
            "Skip"
          </button>
        </li>
      }
    </ul>
  </section>
}

view NoneWaiting() {
  if state.stops.is_empty() or state.findings.any(finding => finding.verdict == :unfinished) {
    <h2>"Nothing to retest yet"</h2>
    <p>"Once a lamp has been through every round, it comes here if it fits no pattern."</p>
    <button class="primary" on.click={navigation.go_to(:rounds)}>"Go to the rounds"</button>
  } else {
    <h2>"Nothing is left to retest"</h2>
    <p>"Every lamp has a channel, or is reported as a fault."</p>
    <button class="primary" on.click={navigation.go_to(:schedule)}>"See the schedule"</button>
  }
}

view QueueRow(finding: Finding) {
  live lamp_id = finding.stop.lamp.id
  live acceptable = if finding.verdict == :needs_retest {
    acceptable_channel(state.plan, finding.stop.lamp.marks, finding.stop.lamp.retests)
  } else {
    none
  }

  <li class="queued">
    <div>
      <strong>{finding.stop.title()}</strong>
      <small>{headline(finding.verdict)}</small>
      if @acceptable is some(channel) {
        <button
          class="small accept"
          aria-label="Accept channel {channel} for {finding.stop.title()}"
          on.click={session.perform(:accept(finding.stop, channel))}
        >
          "Accept channel {channel}"
        </button>
      }
    </div>
    if session.are_dimmers_set and session.question?.stop.lamp.id == @lamp_id {
      <span class="badge primary">"Now"</span>
    } else if finding.verdict == :needs_retest {
      <span class="row">
        if session.itinerary.picked_id == @lamp_id { <span class="badge primary">"Picked"</span> }
        if session.itinerary.skipped_ids.has(@lamp_id) { <span class="badge">"Skipped"</span> }
        <button
          class="small"
          aria-label="Retest {finding.stop.title()}"
          on.click={session.go_to_retest(@lamp_id)}
        >
          "Retest"
        </button>
      </span>
    } else if finding.stop.lamp.accepted_channel is not none {
      <span class="badge">"Accepted"</span>
    } else {
      <span class="badge">"Settled"</span>
    }
  </li>
}

pub view RetestsPicture() {
  if state.is_practice and session.question is some(question) {
    <LivePicture
      setting={question.trial.on}
      bulbs={verdict_bulbs(none)}
      on.pick={session.go_to_retest(value)}
    />
  } else {
    <VerdictPicture/>
    <p class="caption">"A question mark needs a retest, and an exclamation mark is a fault."</p>
  }
}
