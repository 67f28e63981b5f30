// Which dialog is open.

import ./rules/bookends { End }

pub type Dialog =
  | closed
  | new_squad
  | add_players
  | team
  | backup
  | player(id: Int)
  | bookend(end: End, id: Int)

pub var current = Dialog.closed

pub fn show(dialog: Dialog) { @current = dialog }
pub fn close() { @current = :closed }
