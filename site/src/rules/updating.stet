// Brings every note into line when a player's name or pronouns are changed.

import ../english/person { Person }
import ../english/words { Word }
import ./review { Review }
import ./rewrite { Rewrite }

// A rewrite of each whole note that the change could affect.
pub fn rewrites_for(person: Person, review: Review) -> List<Rewrite> {
  before = review.cast.person(person.id) else return []
  if before == person { return [] }

  var rewrites = List<Rewrite>()
  for draft in review.drafts {
    owner = if draft.id() == person.id { person } else { draft.player.person }
    passage = if before.pronouns == person.pronouns {
      names_only(draft.words())
    } else {
      draft.words()
    }

    rewrite = Rewrite { passage, from: :player(person.id), to: person, owner }
    if rewrite.note() != draft.player.note or not rewrite.doubts().is_empty() {
      rewrites.push(rewrite)
    }
  }

  rewrites
}

// A new spelling of a name is no reason to touch anything else.
fn names_only(passage: [Word]) -> List<Word> {
  passage.map(word => if word.sense is :name(_, _) { word } else { word.unread() })
}
