// The notes as plain text, to paste into a message or to keep.

import ./squad { Player, Squad }

pub fn letter_for(player: Player, squad: Squad) -> Text {
  parts = ["For {player.person.called(:full)}"] + body_of(player, squad) + [squad.sign_off]
  parts.filter(part => not part.is_empty()).join("\n\n")
}

// The opening, the note and the closing, without any that's blank or left off.
pub fn body_of(player: Player, squad: Squad) -> List<Text> {
  parts: List<Text> = [
    squad.bookends.opening.text_for(player.person),
    player.note.text.trim(),
    squad.bookends.closing.text_for(player.person),
  ]
  parts.filter(part => not part.is_empty())
}

pub fn written_players(squad: Squad) -> List<Player> {
  squad.players.filter(player => not player.note.text.is_blank())
}

pub fn all_letters(squad: Squad) -> Text {
  written_players(squad).map(player => letter_for(player, squad)).join("\n\n* * *\n\n") + "\n"
}
