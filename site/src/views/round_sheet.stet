// Every round's channels on one sheet, for someone who stays at the dimmers.
import icons { Icon }
import widgets/dialog
import ../question { order }
import ../state
import ./ask { Dimmers }
import ./runs { WholeRuns }

pub view RoundSheet() {
  var is_open = false

  <button class="ghost" on.click={@is_open = true}>
    <Icon name={icons.clipboard_list}/>"All the rounds on one sheet"
  </button>
  if @is_open {
    <dialog.Dialog class="round-sheet" aria-label="Round sheet" on.close={@is_open = false}>
      <header>
        <h2>"Round sheet"</h2>
        <div class="row screen-only">
          <button on.click={Window.print()}><Icon name={icons.printer}/>"Print"</button>
          <button class="primary" on.click={@is_open = false}>"Close"</button>
        </div>
      </header>
      <ol>
        for round, setting in state.plan.rounds key round {
          <li>
            <p>
              <strong>"Round {round + 1}. "</strong><WholeRuns text={order(setting, state.plan)}/>
            </p>
            <Dimmers on={setting} channel_count={state.job.channel_count}/>
          </li>
        }
      </ol>
    </dialog.Dialog>
  }
}
