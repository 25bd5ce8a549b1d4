// The keyboard's shortcuts. Only those that apply just now are listed.
import widgets/shortcuts { Command }
import ./navigation
import ./session { Deed }

const at_any_step: List<Command<Deed>> = [
  Command { id: :undo, label: "Undo", keys: "mod+z" },
  Command { id: :redo, label: "Redo", keys: "mod+shift+z" },
]

const at_the_dimmers: List<Command<Deed>> = [
  Command { id: :confirm_dimmers, label: "The channels are set", keys: "c" },
]

const at_a_lamp: List<Command<Deed>> = [
  Command { id: :answer(true), label: "Lit", keys: "l" },
  Command { id: :answer(false), label: "Dark", keys: "d" },
  Command { id: :skip, label: "Skip", keys: "s" },
]

var listener = shortcuts.Listener()

live commands: List<Command<Deed>> = if navigation.step is none {
  []
} else if session.question is none {
  at_any_step
} else if not session.are_dimmers_set {
  at_any_step + at_the_dimmers
} else {
  at_any_step + at_a_lamp
}

pub fn press(key: KeyEvent) {
  deed = @listener.press(key, @commands) else return

  // A key that's held down would answer for lamps that nobody has looked at.
  if not key.repeat { session.perform(deed) }
}
