// The mark that a pat leaves on the floor.
import ../rules/patches { Patch }

// A paw print stays for ten seconds.
const print_glances = 500

pub data PawPrint { patch: Patch, glances_left: Int }

pub fn PawPrint.new(patch: Patch) -> PawPrint { PawPrint { patch, glances_left: print_glances } }

// The print a glance later, or none if its time has run out.
pub fn PawPrint.aged(self) -> PawPrint? {
  if @glances_left > 1 { PawPrint { ..self, glances_left: @glances_left - 1 } } else { none }
}
