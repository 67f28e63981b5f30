// The signs that a pronoun could mean an outsider, which is anybody but one player on the squad.

import ./classes { is_name }
import ./lexicon
import ./mention { Mention }
import ./sentences
import ./verbs
import ./words { Word, key_at }

// Whether the passage has somebody whom the pronoun fits, such as "her mom" or "the defenders".
pub fn names_outsider(passage: [Word], mention: Mention) -> Bool {
  if mention.set == :they and names_a_pair(passage) { return true }
  any at in 0..passage.size {
    (passage[at].sense == :plain and is_outsider(passage, at, mention))
      or (passage[at].sense is :name(_, :plural) and mention.set == :they)
  }
}

fn is_outsider(passage: [Word], at: Int, mention: Mention) -> Bool {
  (key, before) = (key_at(passage, at), key_at(passage, at - 1))

  // "The keeper" is somebody else, but "our keeper" and "a great teammate" are the owner.
  if lexicon.positions.has(key) {
    return before is "the" | "their" | "other" or key == "coach" and passage[at].is_capitalized()
  }

  if lexicon.men_or_women.has(key) {
    return before is "a" | "an" | "the" | "any" | "his" | "her" | "their"
  }

  match mention.set {
    :she => lexicon.women.has(key)
    :he => lexicon.men.has(key)
    :they =>
      lexicon.groups.has(key) or (mention.role != :possessive and is_plural_noun(passage, at))
  }
}

fn is_plural_noun(passage: [Word], at: Int) -> Bool {
  key = passage[at].key
  if not verbs.has_s_ending(key) or verbs.auxiliary(key) is not none { return false }
  if classes.is_function_word(key) or classes.is_adverb(key) { return false }

  // The word after a name is its verb.
  not any subject in 0..at {
    is_name(passage, subject) and classes.skip_adverbs(passage, subject + 1) == at
  }
}

// "Maya and Leo" can be "they" together.
pub fn names_a_pair(passage: [Word]) -> Bool {
  any at in 1..passage.size {
    passage[at].key == "and" and is_name(passage, at + 1) and is_name(passage, at - 1)
  }
}

// As in "His coach Dan says he is ready." The first word has a capital whatever it is.
pub fn follows_unfamiliar_name(mention: Mention) -> Bool {
  before = mention.sentence[sentences.body_start(mention.sentence)..mention.at]
  first = before.find_where(word => word.is_spoken()) else return false
  any at in first + 1..before.size {
    before[at].is_capitalized()
      and not is_name(before, at)
      and could_be_unfamiliar_name(before[at].key)
  }
}

fn could_be_unfamiliar_name(key: Str) -> Bool {
  if lexicon.times_of_year.has(key) { return false }
  lexicon.everyday_names.has(key) or not classes.is_listed(key)
}
