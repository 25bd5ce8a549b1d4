// The field for the number of channels, which the job takes only once it's one that can be used.
import widgets/dialog
import ../plan { ChannelCount, max_channels }
import ../state

// What's in the field, while that's on the page.
var typed_count = "{state.job.channel_count}"
live count = read_count(@typed_count)

fn read_count(text: Str) -> ChannelCount? { ChannelCount.of(try text.trim().to_int()) }

pub view ChannelCountField() {
  task follow_count {
    restart on state.job.channel_count

    @typed_count = "{state.job.channel_count}"
  }

  <label id="channels-field">
    "Channels"
    <input
      id="channels"
      inputmode="numeric"
      aria-label="Channels"
      aria-invalid={@count is none}
      value={edit @typed_count}
      on.change={apply_count()}
    />
    if @count is none {
      <small class="danger" role="alert">"Enter 1 to {max_channels}."</small>
    }
  </label>
}

// Gives the job the number in the field, or else shows her what's in the way: the complaint, or the
// question about erasing answers. Returns whether the job has that number now. Until it does she
// mustn't go on, or the rounds would be for another.
pub fn submit_channel_count() -> Bool {
  if @count is none {
    point_out_count()
    return false
  }

  // A tap doesn't always take the focus from the field, so it may not have reported its change.
  apply_count()
  @count == state.job.channel_count
}

action point_out_count() {
  restart if running

  // An arrow key in the tabs moves the focus too, so this has to come after that.
  await next_draw()
  Window.focus("channels")
  Window.scroll_into_view("channels-field")
}

action apply_count() {
  skip if running

  wanted = @count else return
  if wanted == state.job.channel_count { return }
  if state.job.has_answers() and not await confirm_erasing() {
    @typed_count = "{state.job.channel_count}"
    return
  }

  state.change(job => job.set_channel_count(wanted))
}

fn confirm_erasing() -> Bool {
  await dialog.confirm(
    "Change the number of channels?",
    detail: "The rounds will be different, so the answers that you've given will be erased.",
    accept: "Erase answers",
    is_destructive: true,
  )
}
