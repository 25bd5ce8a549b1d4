// The keyboard's shortcuts. Only those that apply just now are listed.
import widgets/shortcuts { Command }
import ./session

type Deed = undo | redo | confirm_dimmers | lit | dark | skip

const at_any_step: List<Command<Deed>> = [
  Command { id: :undo, label: "Undo", keys: "mod+z" },
  Command { id: :redo, label: "Redo", keys: "mod+shift+z" },
]

const at_the_dimmers: List<Command<Deed>> = [
  Command { id: :confirm_dimmers, label: "The channels are set", keys: "c" },
]

const at_a_lamp: List<Command<Deed>> = [
  Command { id: :lit, label: "Lit", keys: "l" },
  Command { id: :dark, label: "Dark", keys: "d" },
  Command { id: :skip, label: "Skip", keys: "s" },
]

var listener = shortcuts.Listener()

live commands: List<Command<Deed>> = if session.step is none {
  []
} else if session.question is none {
  at_any_step
} else if not session.are_dimmers_set {
  at_any_step + at_the_dimmers
} else {
  at_any_step + at_a_lamp
}

pub fn press(key: KeyEvent) {
  deed = @listener.press(key, @commands) else return

  // A key that's held down would answer for lamps that nobody has looked at.
  if key.repeat { return }
  match deed {
    :undo => session.undo()
    :redo => session.redo()
    :confirm_dimmers => session.confirm_dimmers()
    :lit => session.answer(true)
    :dark => session.answer(false)
    :skip => session.skip()
  }
}
