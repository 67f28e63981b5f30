// Builds small squads for the tests.

import ../english/names { Cast }
import ../english/person { Person }
import ../english/words { Word }
import ../rules/mending
import ../rules/note { Note }
import ../rules/redrafting
import ../rules/review { Review }
import ../rules/revision { Revision }
import ../rules/rewrite { Rewrite }
import ../rules/slips { Slip }
import ../rules/squad { Squad }
import ../rules/template { Template }
import ../rules/wording { Names }
import ./examples { cast, everyone }

// The notes go to Maya, Leo, Sam and Ava, in that order. Maya and Ava are sisters.
pub fn squad_with(notes: [Str]) -> Squad {
  var squad = Squad()
  for at, person in everyone[..5] {
    id = squad.add(person)
    squad.write(id, Note { text: notes.get(at) else "" })
  }

  squad
}

// Says that the first sentence of this player's note is a compliment.
pub fn confirm_first(edit squad: Squad, id: Int) {
  draft = Review(squad).drafts[id - 1]
  squad.labels[draft.sentences[0].outline.whole] = :compliment
}

// Says "It's on purpose" of each slip in this player's note, or of just the names among them.
pub fn mark_slips(edit squad: Squad, id: Int, only_names: Bool = false) {
  player = squad.player(id) else panic("the player is on the squad")
  var note = player.note
  for slip in slips_of(player.note, player.person, among: squad.cast()) {
    if slip.fault is :name(_) or not only_names { note = mending.marked_on_purpose(note, slip) }
  }

  squad.write(id, note)
}

// Answers every question. It picks the choices that write these words, and says that these nouns
// mean the player.
pub fn answered(take revision: Revision, picks: [Str] = []) -> Template {
  for noun in copy revision.nouns {
    revision.reply(noun.start, :means_player(picks.has(noun.text)))
  }

  while revision.rewrite.doubts()
        .first_where(doubt => not revision.rewrite.answered.has(doubt.start))
      is some(doubt) {
    choice = doubt.choices.first_where(each => picks.has(each.text))
      else panic("no pick among {doubt.choices.map(each => each.text).join(", ")}")
    revision.rewrite.choose(doubt.start, choice.sense)
  }

  revision.template() else panic("every question has an answer")
}

// An opening or a closing, written from this child's note.
pub fn written(text: Str, child: Person, picks: [Str] = []) -> Template {
  answered(redrafting.redraft(Template {}, text, child, cast()), picks: picks)
}

// The passage as it's written into the owner's note, by the page's own guess at each question.
pub fn rewritten(passage: [Word], from: Person, to: Person, owner: Person) -> Note {
  Rewrite { passage: passage.list(), from: :player(from.id), to, owner }.note()
}

pub fn slips_of(note: Note, owner: Person, among: Cast = cast()) -> List<Slip> {
  note.sentences(owner, among).flat_map(sentence => slips.slips_in(sentence, owner))
}

pub fn wording_in(text: Str, owner: Person) -> List<Text> {
  wording.wording_of(Note { text }.sentences(owner, cast()).flatten(), Names(everyone))
}
