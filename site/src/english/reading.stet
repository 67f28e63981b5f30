// Reads a note into sentences whose names, pronouns and verbs all say whom they belong to.

import ./agreement
import ./names { Cast }
import ./person { Person }
import ./referents
import ./retelling
import ./role_doubts
import ./sentences
import ./verbs
import ./words { Mark, Who, Word, is_well_read }

// `deliberate` marks each word that the coach has said is there on purpose.
pub fn read_text(
  text: Str,
  owner: Person,
  cast: Cast,
  deliberate: [Mark] = [],
) -> List<List<Word>> {
  spec named = with_names(text, owner, cast, deliberate)
  claim result.size == named.size
  claim every at, sentence in result { is_reading_of(sentence, named[at]) }
  claim every sentence in result {
    every word in sentence {
      is_well_read(word) and word.is_deliberate == any mark in deliberate { mark.is_on(word) }
    }
  }

  var done = List<List<Word>>()
  for unread in with_names(text, owner, cast, deliberate) {
    var sentence = agreement.with_verbs(unread)
    referents.mark_pronouns(edit sentence, referents.last_sentence(done), owner, cast)
    done.push(role_doubts.added_to(sentence))
  }

  done
}

// It has the same words, and each that's found as a possible second verb has that sense.
pub spec fn is_reading_of(sentence: [Word], named: [Word]) -> Bool {
  agreement.is_marked(sentence, named)
    and every subject in 0..named.size { agreement.has_second_verbs(sentence, named, subject) }
}

// The sentences, with only their names and marks read.
fn with_names(text: Str, owner: Person, cast: Cast, deliberate: [Mark]) -> List<List<Word>> {
  claim every sentence in result {
    every word in sentence {
      is_well_read(word) and word.is_deliberate == any mark in deliberate { mark.is_on(word) }
    }
  }

  var all = cast.mark_names(words.split(text), owner.id)
  for edit word in all {
    word.is_deliberate = deliberate.any(mark => mark.is_on(word))
  }

  sentences.split(all)
}

// Wherever a sentence that's been read is retold, a possible second verb of the player's pronoun
// either takes the form for the new pronouns, or that form is on offer in a question.
pub proof fn second_verb_is_changed_or_asked(
  sentence: [Word],
  named: [Word],
  subject: Int,
  verb: Int,
  passage: [Word],
  at: Int,
  from: Who,
  to: Person,
) {
  require is_reading_of(sentence, named), 0 <= subject < named.size, 0 <= verb < named.size
  require agreement.is_second_verb(named, verb, subject)
  require passage.has(sentence[subject]),
    sentence[subject].sense is :pronoun(who, _) and who == from
  require passage.get(at) == sentence[verb]

  spec word = sentence[verb]
  spec forms = verbs.conjugate(word.key)
  spec right = retelling.styled_like(
    if to.pronouns == :they { forms.plural } else { forms.singular },
    word.text,
  )
  claim retelling.retell(passage, from, to)[at].text == right
    or retelling.offers(retelling.doubts(passage, from, to), word, right)
}
