// Which dialog is open.

import ./rules/bookends { End }
import ./rules/revision { Revision }
import ./rules/template { Template }

pub type Dialog =
  | closed
  | new_squad
  | add_players
  | team
  | backup
  | player(id: Int)
  | bookend(end: End, id: Int)
  | mend(end: End, saved: Template, revision: Revision)

pub var current = Dialog.closed

pub fn show(dialog: Dialog) { @current = dialog }
pub fn close() { @current = :closed }
