// Reads a note into sentences whose names, pronouns and verbs all say whom they belong to.

import ./agreement
import ./names { Cast }
import ./person { Person }
import ./referents
import ./sentences
import ./words { Mark, Word }

// `deliberate` marks each word that the coach has said is there on purpose.
pub fn read_text(
  text: Str,
  owner: Person,
  cast: Cast,
  deliberate: [Mark] = [],
) -> List<List<Word>> {
  var all = cast.mark_names(words.split(text), owner.id)
  for edit word in all {
    word.is_deliberate = deliberate.any(mark => mark.is_on(word))
  }

  var done = List<List<Word>>()
  for unread in sentences.split(all) {
    var sentence = agreement.with_verbs(unread)
    referents.mark_pronouns(edit sentence, done.last() else [], owner, cast)
    done.push(sentence)
  }

  done
}
