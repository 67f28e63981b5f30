// Reads a note into sentences whose names, pronouns and verbs all say whom they belong to.

import ./agreement
import ./names { Cast }
import ./person { Person }
import ./pronouns
import ./referents
import ./retelling
import ./role_doubts
import ./sentences
import ./verbs
import ./words { Mark, Who, Word, is_well_read }

// `on_purpose` marks each word that the coach has said is there on purpose.
pub fn read_text(
  text: Str,
  owner: Person,
  cast: Cast,
  on_purpose: [Mark] = [],
) -> List<List<Word>> {
  spec named = with_names(text, owner, cast, on_purpose)
  claim result.size == named.size
  claim every at, sentence in result { is_reading_of(sentence, named[at]) }
  claim every sentence in result {
    every word in sentence {
      is_well_read(word) and word.is_on_purpose == any mark in on_purpose { mark.is_on(word) }
    }
  }

  claim every at, sentence in result {
    referents.heeds_teammates(sentence, referents.last_sentence(result[..at]), owner, cast)
  }

  var done = List<List<Word>>()
  for unread in with_names(text, owner, cast, on_purpose) {
    invariant every at, each in done {
      referents.heeds_teammates(each, referents.last_sentence(done[..at]), owner, cast)
    }

    done.push(read_sentence(unread, referents.last_sentence(done), owner, cast))
  }

  done
}

fn read_sentence(named: [Word], previous: [Word], owner: Person, cast: Cast) -> List<Word> {
  claim is_reading_of(result, named) and referents.heeds_teammates(result, previous, owner, cast)

  var sentence = agreement.with_verbs(named)
  referents.mark_pronouns(edit sentence, previous, owner, cast)
  role_doubts.added_to(sentence)
}

// It has the same words, and each that's found as a possible second verb has that sense.
pub spec fn is_reading_of(sentence: [Word], named: [Word]) -> Bool {
  agreement.is_marked(sentence, named)
    and every subject in 0..named.size { agreement.has_second_verbs(sentence, named, subject) }
}

// The sentences, with only their names and marks read.
fn with_names(text: Str, owner: Person, cast: Cast, on_purpose: [Mark]) -> List<List<Word>> {
  claim every sentence in result {
    every word in sentence {
      is_well_read(word) and word.is_on_purpose == any mark in on_purpose { mark.is_on(word) }
    }
  }

  var all = cast.words_in(text, owner.id)
  for edit word in all {
    word.is_on_purpose = on_purpose.any(mark => mark.is_on(word))
  }

  sentences.split(all)
}

// Wherever a sentence that's been read is retold, a possible second verb of the player's pronoun
// either takes the form for the new pronouns, or that form is on offer in a question.
pub proof fn second_verb_is_changed_or_asked(
  sentence: [Word],
  named: [Word],
  subject: Int,
  verb: Int,
  passage: [Word],
  at: Int,
  from: Who,
  to: Person,
) {
  require is_reading_of(sentence, named), 0 <= subject < named.size, 0 <= verb < named.size
  require agreement.is_second_verb(named, verb, subject)
  require passage.has(sentence[subject]),
    sentence[subject].sense is :pronoun(who, _) and who == from
  require passage.get(at) == sentence[verb]

  spec word = sentence[verb]
  spec forms = verbs.conjugate(word.key)
  spec right = retelling.styled_like(
    if to.pronouns == :they { forms.plural } else { forms.singular },
    word.text,
  )
  claim retelling.retell(passage, from, to)[at].text == right
    or retelling.offers(retelling.doubts(passage, from, to), word, right)
}

// Wherever a sentence that's been read is retold, a pronoun that fits a teammate who's named in it,
// or in the one before, either stays as it is or can be kept by answering a question.
pub proof fn teammates_pronoun_can_be_kept(
  sentence: [Word],
  previous: [Word],
  owner: Person,
  cast: Cast,
  teammate: Int,
  set: pronouns.Pronouns,
  passage: [Word],
  at: Int,
  from: Who,
  to: Person,
) {
  require referents.heeds_teammates(sentence, previous, owner, cast), from != :player(teammate)
  require referents.is_teammate_in(sentence, teammate, set, owner, cast)
    or referents.is_teammate_in(previous, teammate, set, owner, cast)
  require 0 <= at < passage.size, sentence.has(passage[at]), passage[at].sense is :pronoun(_, _)
  require pronouns.pronoun_of(passage[at].key)?.0 == set

  spec word = passage[at]
  claim retelling.retell(passage, from, to)[at].text == word.text
    or retelling.offers(retelling.doubts(passage, from, to), word, word.text)
}
