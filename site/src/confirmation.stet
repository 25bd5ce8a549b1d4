// The setting that's on the dimmers, as she last confirmed it in any tab.
import json { Json }
import ./plan { Setting }

// `serial` moves on with each different setting. A tab that has missed some can tell by it, even if
// its own setting has since come back.
pub data Confirmation { on: Setting = Set(), serial: u32 = 0 }
Confirmation is Json

pub fn Confirmation.confirm(edit self, on: Setting) {
  claim @on == on

  // Other tabs see a change just if the setting is a different one.
  claim if on == old @on { identical(self, old self) } else { @serial != old @serial }

  if on != @on { self = Confirmation { on, serial: @serial +% 1 } }
}
