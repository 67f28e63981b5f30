// Brings every note into line when a player's name or pronouns are changed.

import ../english/person { Person }
import ../english/words { Word }
import ./review { Review }
import ./rewrite { Rewrite }
import ./squad { Squad }

// A rewrite of each whole note that the change could affect.
pub fn rewrites_for(person: Person, review: Review) -> List<Rewrite> {
  before = review.cast.person(person.id) else return []
  if before == person { return [] }

  var rewrites = List<Rewrite>()
  for draft in review.drafts {
    owner = if draft.id() == person.id { person } else { draft.player.person }
    passage = if before.pronouns == person.pronouns {
      names_only(draft.words())
    } else {
      draft.words()
    }

    rewrite = Rewrite { passage, from: :player(person.id), to: person, owner }
    if rewrite.note() != draft.player.note or not rewrite.doubts().is_empty() {
      rewrites.push(rewrite)
    }
  }

  rewrites
}

// A new spelling of a name is no reason to touch anything else.
fn names_only(passage: [Word]) -> List<Word> {
  passage.map(word => if word.sense is :name(_, _) { word } else { word.unread() })
}

// Labels are kept by wording, and a wording leaves out any word that's spelled like a name. So when
// names have changed since `before`, each label has to follow its sentence to the new wording.
pub fn carry_labels(edit squad: Squad, before: Review) {
  for draft in Review(squad).drafts {
    earlier = before.draft(draft.id()) else continue

    // If a name's periods have moved the ends of sentences, they can't be matched by position.
    if earlier.sentences.size != draft.sentences.size { continue }
    for at, sentence in draft.sentences {
      if earlier.sentences[at].label is some(label) { squad.labels[sentence.outline.whole] = label }
    }
  }
}
