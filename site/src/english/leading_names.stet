// Puts a pronoun in place of the name that a sentence starts with. Keeping the name is never wrong,
// so any doubt is a reason to keep it, and never a reason to ask.

import ./agreement
import ./classes { is_spoken }
import ./lexicon
import ./pronouns { Pronouns }
import ./retelling
import ./verbs
import ./words { Who, Word, key_at }

// The first word can only be this player's first name, full name or nickname.
pub fn starts_with_name(sentence: [Word], who: Who) -> Bool {
  first = sentence.first() else return false
  :name(id, form) = first.sense else return false
  who == :player(id)
    and not form.is_family()
    and first.other_senses.is_empty()
    and not first.is_deliberate
}

// The sentence as it would have been read with a pronoun, ready to be retold for someone with these
// pronouns. None if the name has to stay.
pub fn with_pronoun(sentence: [Word], who: Who, set: Pronouns) -> List<Word>? {
  if not (starts_with_name(sentence, who) and has_plain_verb(sentence)) { return none }

  // It's singular, as the name was. It isn't yet the new pronoun, so that it shows as changed.
  key = if set == :he { "she" } else { "he" }
  text = retelling.name_like(retelling.styled_like(key, "Name"), sentence[0].text)
  var changed = sentence.list()
  changed[0] = Word { ..sentence[0], text, key, sense: :pronoun(who, :subject) }
  if set == :they { none } else { changed }
}

// The name is plainly the subject of the next word, past any adverbs.
fn has_plain_verb(sentence: [Word]) -> Bool {
  at = classes.skip_adverbs(sentence, 1)
  is_spoken(sentence, at)
    and not classes.is_hyphenated(sentence, at)
    and sentence[1..at + 1].all(word => not could_be_more_name(word) and not word.is_deliberate)
    and is_verb_of_name(sentence[at].key, key_at(sentence, at + 1))
}

// The squad needn't have the surname of "Maya Jones" or "Maya Kelly".
fn could_be_more_name(word: Word) -> Bool {
  word.could_be_name() or (word.is_capitalized() and not retelling.is_all_capitals(word.text))
}

// A comma or an "'s" may have been left out, as in "Maya will you come" and "Maya passes are
// crisp".
fn is_verb_of_name(key: Str, next: Str) -> Bool {
  if key is "be" | "better" or verbs.auxiliary(key)?.plural == key { return false }
  if lexicon.modals.has(key) or verbs.auxiliary(key) is not none {
    return next == "it" or not lexicon.subject_pronouns.has(next)
  }

  if verbs.auxiliary(next) is not none { return false }
  if classes.is_past(key) or lexicon.same_in_the_past.has(key) { return true }
  if not verbs.has_s_ending(key) or (key == "thanks" and next is "for" | "so" | "again" | "a") {
    return false
  }

  classes.is_known_verb(key) or not seems_noun(key, next)
}

// It's about an unfamiliar word that ends in "s", as in "Maya highlights include".
fn seems_noun(key: Str, next: Str) -> Bool {
  classes.is_function_word(key)
    or key is "congratulations" | "congrats" | "kudos" | "yes"
    or lexicon.groups.has(key)
    or lexicon.never_verbs.has(key)
    or lexicon.never_verbs.has(verbs.conjugate(key).plural)
    or next is ":" | "of"
    or lexicon.modals.has(next)
    or lexicon.verbs.has(next)
    or classes.is_past(next)
}
