// Everything that's been seen of one lamp, and the ways to test it afresh.
import widgets/dialog
import ../channel_lists { in_runs }
import ../findings { Finding, advice, headline }
import ../job { Lamp }
import ../navigation
import ../retest { slipped_rounds }
import ../schedule { is_fault }
import ../session
import ../state
import ./house_picture { glow_of }
import ./pattern_strip { PatternStrip }
import ./runs { WholeRuns }

pub view LampDialog(finding: Finding) {
  live lamp = finding.stop.lamp

  <dialog.Dialog aria-label={finding.stop.title()} on.close={navigation.close_lamp()}>
    <div class="stack">
      <hgroup>
        <h2 tabindex="-1" autofocus>{finding.stop.title()}</h2>
        <p>{finding.stop.floor.label}</p>
      </hgroup>
      <p class="alert" class.danger={is_fault(finding.verdict)} id="verdict">
        <span><strong>"{headline(finding.verdict)}. "</strong>{advice(finding.verdict)}</span>
      </p>
      <PatternStrip
        plan={state.plan}
        marks={@lamp.marks}
        channel={if finding.verdict is :on_channel(channel) { channel } else { none }}
      />
      if not @lamp.retests.is_empty() { <RetestLog lamp={@lamp}/> }
      if @lamp.accepted_channel is some(channel)
          and slipped_rounds(state.plan, @lamp.marks, channel) is [round] {
        <p id="acceptance">
          "It was accepted with no retest. Round {round + 1} was taken for a slip."
        </p>
      }
      <NameField key={@lamp.id} lamp={@lamp}/>
      <div class="row">
        if @lamp.has_answers() {
          <button on.click={session.walk_again(@lamp.id)}>"Test it from the start"</button>
        }
        if not @lamp.retests.is_empty() {
          <button on.click={session.retest_again(@lamp.id)}>"Redo its retests"</button>
        }
        if @lamp.accepted_channel is not none {
          <button on.click={session.retest_again(@lamp.id)}>"Retest it after all"</button>
        }
        <button class="primary end" on.click={navigation.close_lamp()}>"Close"</button>
      </div>
    </div>
  </dialog.Dialog>
}

view RetestLog(lamp: Lamp) {
  <ol class="retest-log" aria-label="Retests">
    for number, seen in lamp.retests key number {
      on = if seen.on.is_empty() { "nothing" } else { in_runs(seen.on.keys()) }
      <li><WholeRuns text="With {on} on, it was {glow_of(seen.is_lit).name}."/></li>
    }
  </ol>
}

view NameField(lamp: Lamp) {
  var name = copy lamp.name

  // The name that's kept has a number after it if the one that was typed was taken.
  fn rename() {
    state.change(job => job.rename_lamp(lamp.id, @name))
    @name = navigation.shown_finding?.stop.lamp.name else ""
  }

  <form on.submit={rename()}>
    <label>
      "Name"
      <span class="input">
        <input aria-label="Name" value={edit @name}/>
        <button class="small" disabled={@name.is_blank() or @name == lamp.name}>"Rename"</button>
      </span>
    </label>
  </form>
}
