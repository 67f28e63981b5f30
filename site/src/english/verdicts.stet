// How the searches for first and second verbs record what they've found on a word.

import ./verbs
import ./words { Sense, Word, has_sense, is_same_word, is_well_read }

// How likely a word is to be a verb that agrees with the pronoun. There's no "no", since a guess
// may decide which form is offered first, but never that the coach isn't asked.
pub type Verdict = unlikely | likely | yes

// A word that could be an earlier pronoun's verb keeps that sense too, as "runs" does in "She finds
// Leo when he is open and runs on".
pub fn settle(edit word: Word, subject: Int, verdict: Verdict) {
  claim is_settled(old word, word) and has_sense(word, :verb(subject, verbs.conjugate(word.key)))

  as_verb = Sense.verb(subject, verbs.conjugate(word.key))
  earlier = word.senses()
  senses = match verdict {
    :yes => [as_verb] + earlier.filter(sense => sense != :plain)
    :likely => [as_verb] + earlier
    :unlikely => earlier + [as_verb]
  }

  (word.sense, word.other_senses) = (senses[0], senses[1..].list())
}

// It's the same word, is still well read, and is still any verb that it was.
pub spec fn is_settled(before: Word, after: Word) -> Bool {
  is_same_word(before, after)
    and keeps_verbs(before, after)
    and if is_well_read(before) { is_well_read(after) }
}

pub spec fn keeps_verbs(before: Word, after: Word) -> Bool {
  every sense: Sense {
    if sense is :verb(_, _) and has_sense(before, sense) { has_sense(after, sense) }
  }
}
