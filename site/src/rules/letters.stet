// The notes as plain text, to paste into a message or to keep.

import ./squad { Player, Squad }

pub fn letter_for(player: Player, squad: Squad) -> Text {
  parts: List<Text> = ["For {player.person.called(:full)}", player.note.text.trim(), squad.sign_off]
  parts.filter(part => not part.is_empty()).join("\n\n")
}

pub fn written_players(squad: Squad) -> List<Player> {
  squad.players.filter(player => not player.note.text.is_blank())
}

pub fn all_letters(squad: Squad) -> Text {
  written_players(squad).map(player => letter_for(player, squad)).join("\n\n* * *\n\n") + "\n"
}
