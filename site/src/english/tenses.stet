// Whether a verb such as "put", whose past looks like its present, is in the present.
//
// A hint is a word anywhere in the sentence. That's enough for a second verb, where a hint of the
// past only leads to a question. A first verb's tense can spare the coach the question, so there
// the hint has to be borne out by where its word stands.

import ./classes { is_name, skip_adverbs }
import ./lexicon
import ./verdicts { Verdict }
import ./words { Word, key_at }

pub type Hint = present | past | habit | nothing

pub fn hint_in(sentence: [Word]) -> Hint {
  keys = sentence.map(word => word.key)
  if keys.any(key => key is "is" | "are" | "have" | "'re" | "'ve" | "always" | "never") {
    return :present
  }

  if keys.any(key => classes.is_past(key) or key is "was" | "were" | "last" | "ago") {
    return :past
  }

  is_habit = keys.any(key => key is "read" | "every" | "often" | "when" | "whenever")
  if is_habit { :habit } else { :nothing }
}

// None if it's surely in the past, and so stays as it is.
pub fn verdict_on_first_verb(sentence: [Word]) -> Verdict? {
  is_past = any at in 0..sentence.size { shows_past(sentence, at) }
  is_present = any at in 1..sentence.size { shows_present(sentence, at) }
  match hint_in(sentence) {
    :past if is_past => none
    :present if is_past => :unlikely
    :present if is_present => :yes
    :present | :habit => :likely
    :past | :nothing => :unlikely
  }
}

// As in "they never" and "and are", but not "which is".
fn shows_present(sentence: [Word], at: Int) -> Bool {
  sentence[at].key is "are" | "have" | "'re" | "'ve" | "always" | "never"
    and (sentence[at - 1].key == "they" or lexicon.conjunctions.has(sentence[at - 1].key))
}

// As in "last week" and "and never complained", but not "a seasoned pro".
fn shows_past(sentence: [Word], at: Int) -> Bool {
  key = sentence[at].key
  leads_verb = lexicon.subject_pronouns.has(key)
    or lexicon.conjunctions.has(key)
    or key is "that" | "who" | "which"
    or is_name(sentence, at)
  key is "was" | "were" | "ago"
    or (key == "last" and classes.starts_time(sentence, at) and key_at(sentence, at - 1) != "the")
    or (leads_verb and classes.is_past(key_at(sentence, skip_adverbs(sentence, at + 1))))
}
