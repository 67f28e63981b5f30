// Builds small squads for the tests.

import ../english/person { Person }
import ../english/words { Word }
import ../rules/note { Note }
import ../rules/redrafting
import ../rules/review { Review }
import ../rules/revision { Revision }
import ../rules/rewrite { Rewrite }
import ../rules/squad { Squad }
import ../rules/template { Template }
import ./examples { cast, everyone }

// The notes go to Maya, Leo, Sam and Ava, in that order. Maya and Ava are sisters.
pub fn squad_with(notes: [Str]) -> Squad {
  var squad = Squad()
  for at, person in everyone[..5] {
    id = squad.add(person)
    squad.write(id, Note { text: notes.get(at) else "" })
  }

  squad
}

// Says that the first sentence of this player's note is a compliment.
pub fn confirm_first(edit squad: Squad, id: Int) {
  draft = Review(squad).drafts[id - 1]
  squad.labels[draft.sentences[0].outline.whole] = :compliment
}

// Answers every question. It picks the choices that write these words, and says that these nouns
// mean the player.
pub fn answered(take revision: Revision, picks: [Str] = []) -> Template {
  for noun in copy revision.nouns {
    revision.reply(noun.start, :means_player(picks.has(noun.text)))
  }

  while revision.rewrite.doubts()
        .first_where(doubt => not revision.rewrite.answered.has(doubt.start))
      is some(doubt) {
    choice = doubt.choices.first_where(each => picks.has(each.text))
      else panic("no pick among {doubt.choices.map(each => each.text).join(", ")}")
    revision.rewrite.choose(doubt.start, choice.sense)
  }

  revision.template() else panic("every question has an answer")
}

// An opening or a closing, written from this child's note.
pub fn written(text: Str, child: Person, picks: [Str] = []) -> Template {
  answered(redrafting.redraft(Template {}, text, child, cast()), picks: picks)
}

// The passage as it's written into the owner's note, by the page's own guess at each question.
pub fn rewritten(passage: [Word], from: Person, to: Person, owner: Person) -> Note {
  Rewrite { passage: passage.list(), from: :player(from.id), to, owner }.note()
}
