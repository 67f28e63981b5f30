// Finds the verbs that agree with "she", "he" or "they". A verb after a name is left alone, since
// "Sam runs" whatever Sam's pronouns are.
//
// In "She runs hard and never quits", "runs" is the first verb and "quits" is a second verb. Each
// kind has a search of its own, in first_verbs.stet and second_verbs.stet.

import ./classes { is_name, is_spoken }
import ./first_verbs
import ./lexicon
import ./pronouns { Pronouns }
import ./possible_second_verbs
import ./second_verbs
import ./sentences
import ./verbs { Verb }
import ./verdicts { keeps_verbs, settle }
import ./words { Sense, Word, has_sense, is_same_word, is_well_read, key_at }

// Every judgment is made on `sentence`, so none depends on how an earlier word was marked.
pub fn with_verbs(sentence: [Word]) -> List<Word> {
  claim is_marked(result, sentence)
  claim every subject in 0..sentence.size { has_second_verbs(result, sentence, subject) }

  var marked = sentence.list()
  for at in 0..sentence.size {
    invariant every subject in 0..at { has_second_verbs(marked, sentence, subject) }

    if subject_at(sentence, at) is some(set) { mark_verbs_of(edit marked, sentence, at, set) }
  }

  marked
}

// Adds the verbs of a pronoun that has been put at the start of a sentence since it was read.
pub fn with_verbs_of_first(sentence: [Word]) -> List<Word> {
  require not sentence.is_empty()
  claim is_marked(result, sentence) and has_second_verbs(result, sentence, 0)

  var marked = sentence.list()
  if subject_at(sentence, 0) is some(set) { mark_verbs_of(edit marked, sentence, 0, set) }
  marked
}

pub spec fn is_marked(marked: [Word], sentence: [Word]) -> Bool {
  marked.size == sentence.size and every at, word in sentence {
    is_same_word(word, marked[at]) and if is_well_read(word) { is_well_read(marked[at]) }
  }
}

pub spec fn has_second_verbs(marked: [Word], sentence: [Word], subject: Int) -> Bool {
  marked.size == sentence.size and 0 <= subject < sentence.size and every at, word in sentence {
    if is_second_verb(sentence, at, subject) {
      has_sense(marked[at], :verb(sentence[subject].start, verbs.conjugate(word.key)))
    }
  }
}

// The word at `at` is found as a possible second verb of the pronoun at `subject`.
pub spec fn is_second_verb(sentence: [Word], at: Int, subject: Int) -> Bool {
  set = subject_at(sentence, subject) else return false
  if leads_pronoun(sentence, at) { return false }
  if is_inverted(sentence, subject) {
    return possible_second_verbs.is_found(sentence, at, subject, subject, set)
  }

  first = first_verbs.places(sentence, subject, set).first() else subject
  not is_half_of_subject(sentence, subject)
    and possible_second_verbs.is_found(sentence, at, first, subject, set)
}

// In "She found Leo, and wasn't he pleased?", "wasn't" goes with the pronoun after it.
spec fn leads_pronoun(sentence: [Word], at: Int) -> Bool {
  verbs.auxiliary(key_at(sentence, at)) is not none
    and subject_at(sentence, at + 1) is not none
    and is_inverted(sentence, at + 1)
}

fn subject_at(sentence: [Word], at: Int) -> Pronouns? {
  if is_name(sentence, at) { return none }
  some((set, :subject)) = pronouns.pronoun_of(key_at(sentence, at)) else return none
  set
}

fn mark_verbs_of(edit marked: List<Word>, sentence: [Word], subject: Int, set: Pronouns) {
  proved require is_marked(marked, sentence), subject_at(sentence, subject) == set
  claim is_marked(marked, sentence) and has_second_verbs(marked, sentence, subject)
  claim every at, word in old marked {
    leads_pronoun(sentence, at) or keeps_verbs(word, marked[at])
  }

  start = sentence[subject].start
  if is_inverted(sentence, subject) {
    verb = sentence[subject - 1]
    if verbs.auxiliary(verb.key) is not none and not verb.is_on_purpose {
      marked[subject - 1] = marked[subject - 1].unread()
      settle(edit marked[subject - 1], start, :yes)
    }

    second_verbs.mark(edit marked, sentence, subject, none, set)
    return
  }

  if is_half_of_subject(sentence, subject) { return }
  places = first_verbs.places(sentence, subject, set)
  first_verbs.mark(edit marked, sentence, start, places, set)
  second_verbs.mark(edit marked, sentence, subject, places.first(), set)
}

// Whether the verb comes first, as in "Does she ever rest?" but not in "The truth is she does."
fn is_inverted(sentence: [Word], subject: Int) -> Bool {
  before = key_at(sentence, subject - 1)
  if is_name(sentence, subject - 1) { return false }
  if verbs.auxiliary(before) is none and not lexicon.modals.has(before) { return false }

  opener = key_at(sentence, subject - 2)
  not is_spoken(sentence, subject - 2)
    or sentence.any(word => word.key == "?")
    or lexicon.conjunctions.has(opener)
    or opener is "only" | "so" | "neither" | "never" | "rarely" | "seldom" | "as" | "boy" | "wow"
}

// "Leo and she are a team" has a plural subject whatever her pronouns are.
//
// In "She runs hard and never quits", "runs" is the first verb and "quits" is a second verb. Each
// kind has a search of its own, in first_verbs.stet and second_verbs.stet.
fn is_half_of_subject(sentence: [Word], subject: Int) -> Bool {
  key_at(sentence, subject - 1) == "and"
    and is_name(sentence, subject - 2)
    and (subject == sentences.body_start(sentence) + 2 or key_at(sentence, subject - 3) == "both")
}
