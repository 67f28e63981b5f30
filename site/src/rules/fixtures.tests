// Builds small squads for the tests.

import ../english/examples { everyone }
import ./note { Note }
import ./review { Review }
import ./squad { Squad }

// The notes go to Maya, Leo, Sam and Ava, in that order. Maya and Ava are sisters.
pub fn squad_with(notes: [Str]) -> Squad {
  var squad = Squad()
  for at, person in everyone[..5] {
    id = squad.add(person)
    squad.write(id, Note { text: notes.get(at) else "" })
  }

  squad
}

// Says that the first sentence of this player's note is a compliment.
pub fn confirm_first(edit squad: Squad, id: Int) {
  draft = Review(squad).drafts[id - 1]
  squad.labels[draft.sentences[0].outline.whole] = :compliment
}
