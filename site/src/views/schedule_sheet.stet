// The last step, which shows the channel schedule and the faults.
import browser
import icons { Icon }
import extra/data_table
import ../channel_lists { in_runs }
import ../findings { Finding, advice, headline }
import ../navigation
import ../schedule { Fault, is_fault, is_open }
import ../state
import ./runs { WholeRuns }

pub view ScheduleSheet() {
  live faults = schedule.faults(state.findings)
  live faulty_count = state.findings.count(finding => is_fault(finding.verdict))
  live open_count = state.findings.count(finding => is_open(finding.verdict))
  live placed_count = state.findings.count(finding => finding.verdict is :on_channel(_))

  <div class="stack sheet">
    <header>
      <hgroup>
        <h2>"Channel schedule"</h2>
        if not state.job.name.is_empty() { <p>{state.job.name}</p> }
      </hgroup>
      <div class="row screen-only">
        <button on.click={download()}><Icon name={icons.download}/>"Download CSV"</button>
        <button on.click={Window.print()}><Icon name={icons.printer}/>"Print"</button>
      </div>
    </header>
    <dl class="stats">
      <div><dt>"Placed"</dt><dd>"{@placed_count} of {state.findings.size}"</dd></div>
      <div>
        <dt>"Faults"</dt>
        <dd>
          "{@faults.size}"
          if @faulty_count != @faults.size { " " <small>"({@faulty_count} lamps)"</small> }
        </dd>
      </div>
      <div><dt>"Still to test"</dt><dd>"{@open_count}"</dd></div>
    </dl>
    if @open_count > 0 {
      <p class="alert warning" id="incomplete">
        "This isn't final. It leaves out {@open_count.with_noun("lamp that's", "lamps that are")} still to be tested."
      </p>
    }
    if not @faults.is_empty() { <Faults faults={@faults}/> }
    <ChannelTable/>
  </div>
}

fn download() {
  text = schedule.as_csv(state.findings, state.job.channel_count)
  Files.download(File([text], state.job.file_name("csv")))
}

view Faults(faults: [Fault]) {
  <section class="stack">
    <h3>"Faults"</h3>
    <ul class="list faults">
      for fault in faults key fault.first.stop.lamp.id {
        is_shared = fault.lamps.size > 1
        <li>
          <div>
            <span class="row">
              if not is_shared { <strong>{fault.first.stop.title()}</strong> }
              <span class="badge danger">{headline(fault.first.verdict)}</span>
            </span>
            <small>{advice(fault.first.verdict, is_shared: is_shared)}</small>
            if is_shared {
              <ul class="shared">
                for lamp in fault.lamps key lamp.stop.lamp.id {
                  <li><strong>{lamp.stop.title()}</strong><DetailsButton finding={lamp}/></li>
                }
              </ul>
            }
          </div>
          if not is_shared { <DetailsButton finding={fault.first}/> }
        </li>
      }
    </ul>
    <p class="muted screen-only">
      "If a lamp has been repaired, test it from the start, in its details."
    </p>
  </section>
}

view DetailsButton(finding: Finding) {
  <button
    class="small screen-only"
    aria-label="Details of {finding.stop.title()}"
    on.click={navigation.show_lamp(finding.stop.lamp.id)}
  >
    "Details"
  </button>
}

view ChannelTable() {
  live entries = schedule.entries(state.findings, state.job.channel_count)
  live unused = schedule.unused_channels(state.findings, state.job.channel_count)
  live columns = [
    data_table.column("channel", "Channel", width: 96),
    data_table.column("room", "Room", also_shows: ["floor"]),
    data_table.column("lamp", "Lamp", also_shows: ["note"]),
  ]

  live table = data_table.table(
    @entries,
    entry => "{entry.channel} {entry.lamp_id}",
    @columns,
    default_sort: "channel",
    is_paged: false,
  )

  <section class="stack">
    <h3>"Channels"</h3>
    <data_table.Table
      table={@table}
      label="Channels"
      cards={false}
      empty="No lamp has a channel yet."
    >
      view cell(entry, field) {
        match field {
          "channel" => <span class="channel">"{entry.channel}"</span>
          "room" => <span class="two-lines">{entry.room}<small>{entry.floor}</small></span>
          else => <span class="two-lines">
            <span class="name">{entry.lamp}</span>
            <small class="note">{entry.note}</small>
          </span>
        }
      }
    </data_table.Table>
    if schedule.is_final(state.findings) and not @unused.is_empty() {
      <p class="muted" id="unused"><WholeRuns text="No lamp was found on {in_runs(@unused)}."/></p>
    }
  </section>
}
