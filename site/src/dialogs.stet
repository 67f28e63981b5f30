// Which dialog is open.

pub type Dialog = closed | new_squad | add_players | team | backup | player(id: Int)

pub var current = Dialog.closed

pub fn show(dialog: Dialog) { @current = dialog }
pub fn close() { @current = :closed }
