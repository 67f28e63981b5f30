// Puts a pronoun in place of the name that a sentence starts with. Keeping the name is never wrong,
// so any doubt is a reason to keep it, and never a reason to ask.

import ./agreement
import ./classes { is_spoken }
import ./doers
import ./lexicon
import ./person { Person }
import ./possible_second_verbs
import ./pronouns { Pronouns, form_of }
import ./retelling
import ./verbs
import ./words { Sense, Who, Word, has_sense, is_same_word, is_well_read, key_at }

// The first word can only be this player's first name, full name or nickname.
pub fn starts_with_name(sentence: [Word], who: Who) -> Bool {
  first = sentence.first() else return false
  :name(id, form) = first.sense else return false
  who == :player(id)
    and not form.is_family()
    and first.other_senses.is_empty()
    and not first.is_on_purpose
}

// The sentence as it would have been read with a pronoun, ready to be retold for someone with these
// pronouns. None if the name has to stay.
pub fn with_pronoun(sentence: [Word], who: Who, set: Pronouns) -> List<Word>? {
  claim if result is some(changed) { is_shortened(sentence, changed, who) }

  // For a they, each word that's found as a possible second verb is retold as the pronoun's.
  claim if set == :they and result is some(changed) {
    every at in 1..sentence.size {
      if agreement.is_second_verb(sentence.with_item_at(0, changed[0]), at, 0) {
        has_sense(changed[at], :verb(changed[0].start, verbs.conjugate(sentence[at].key)))
      }
    }
  }

  if not (starts_with_name(sentence, who) and has_plain_verb(sentence)) { return none }

  // It's singular, as the name was. It isn't yet the new pronoun, so that it shows as changed.
  (pronoun, key) = if set == :he { ("She", "she") } else { ("He", "he") }
  text = retelling.name_like(pronoun, sentence[0].text)
  var changed = sentence.list()
  changed[0] = Word { ..sentence[0], text, key, sense: :pronoun(who, :subject) }
  if set == :they { with_sure_verbs(changed, who) } else { changed }
}

// The player's name at the start has become their pronoun, about which there's nothing to ask.
// Every other word is as it was, or else had one sense and is now surely the player's verb.
pub spec fn is_shortened(before: [Word], after: [Word], who: Who) -> Bool {
  after.size == before.size
    and before.size > 0
    and is_own_name(before[0], who)
    and after[0].sense == :pronoun(who, :subject)
    and after[0].other_senses.is_empty()
    and after[0].start == before[0].start
    and after[0].space == before[0].space
    and (every at, word in before {
      if is_well_read(word) { is_well_read(after[at]) }
    })
    and every at in 1..before.size {
      after[at] == before[at] or has_become_verb(before[at], after[at], after, who)
    }
}

// A surname by itself could be anyone in the family.
pub spec fn is_own_name(word: Word, who: Who) -> Bool {
  word.sense is :name(id, :first | :full | :nickname | :familiar)
    and who == :player(id)
    and word.other_senses.is_empty()
}

spec fn has_become_verb(before: Word, after: Word, sentence: [Word], who: Who) -> Bool {
  is_same_word(before, after)
    and before.other_senses.is_empty()
    and before.sense is :plain | :verb(_, _)
    and not before.is_on_purpose
    and agrees_with(after.sense, who, sentence)
    and every sense in after.other_senses { agrees_with(sense, who, sentence) }
}

spec fn agrees_with(sense: Sense, who: Who, sentence: [Word]) -> Bool {
  sense is :verb(subject, _) and retelling.has_pronoun_at(sentence, subject, who)
}

// The sentence is retold with the new player's pronoun first, and loses no later name of anyone's.
pub proof fn only_the_first_name_goes(before: [Word], after: [Word], who: Who, to: Person) {
  require is_shortened(before, after, who)
  require retelling.retell(before, who, to) returns _, retelling.retell(after, who, to) returns _

  spec (with_name, without) = (retelling.retell(before, who, to), retelling.retell(after, who, to))
  claim without[0].text == retelling.styled_like(form_of(to.pronouns, :subject), after[0].text)
  claim every at in 1..before.size {
    if before[at].sense is :name(_, _) { without[at].text == with_name[at].text }
  }
}

// "Sam runs" becomes "They run", so there has to be no doubt which verbs were the name's.
fn with_sure_verbs(sentence: [Word], who: Who) -> List<Word>? {
  require not sentence.is_empty()
  claim if result is some(after) {
    agreement.is_marked(after, sentence)
      and agreement.has_second_verbs(after, sentence, 0)
      and every at, word in sentence {
        after[at] == word or has_become_verb(word, after[at], after, who)
      }
  }

  marked = agreement.with_verbs_of_first(sentence)
  for at, word in sentence {
    if marked[at] == word { continue }
    is_sure = word.other_senses.is_empty()
      and word.sense is :plain | :verb(_, _)
      and not word.is_on_purpose
      and marked[at].senses().all(sense => is_verb_of(sense, who, marked))
      and not has_other_doer(marked[..at], who)
    if not is_sure { return none }
  }

  if may_hide_verb(marked) { none } else { marked }
}

// The search for second verbs stops short in "Sam plays hard and when we lose gets upset".
fn may_hide_verb(sentence: [Word]) -> Bool {
  any at in 1..sentence.size {
    lexicon.conjunctions.has(sentence[at - 1].key)
      and possible_second_verbs.opens_phrase(sentence, at)
      and sentence[at..].any(word => word.sense == :plain and is_singular_verb(word.key))
  }
}

fn is_singular_verb(key: Str) -> Bool {
  verbs.auxiliary(key)?.singular == key or (verbs.has_s_ending(key) and classes.is_known_verb(key))
}

// It agrees with a pronoun that means this player, whatever the coach answers.
fn is_verb_of(sense: Sense, who: Who, sentence: [Word]) -> Bool {
  :verb(subject, _) = sense else return false
  sentence.any(word => word.start == subject and word.senses() == [Sense.pronoun(who, :subject)])
}

// Something else seems to have a verb, and could have the next too, as in "Sam makes sure everyone
// plays and has fun".
fn has_other_doer(start: [Word], who: Who) -> Bool {
  for at in classes.skip_adverbs(start, 1) + 1..start.size {
    word = start[at]
    next = start.get(classes.skip_adverbs(start, at + 1)) else continue
    if is_verb_of(word.sense, who, start) or is_verb_of(next.sense, who, start) { continue }
    if could_end_subject(word) and doers.could_have_subject(next.key) { return true }
  }

  false
}

fn could_end_subject(word: Word) -> Bool {
  word.is_spoken()
    and not classes.is_adverb(word.key)
    and not lexicon.adjectives.has(word.key)
    and not lexicon.determiners.has(word.key)
    and not lexicon.prepositions.has(word.key)
    and not lexicon.conjunctions.has(word.key)
}

// The name is plainly the subject of the next word, past any adverbs.
fn has_plain_verb(sentence: [Word]) -> Bool {
  at = classes.skip_adverbs(sentence, 1)
  is_spoken(sentence, at)
    and not classes.is_hyphenated(sentence, at)
    and sentence[1..at + 1].all(word => not could_be_more_name(word) and not word.is_on_purpose)
    and is_verb_of_name(sentence[at].key, key_at(sentence, at + 1))
}

// The squad needn't have the surname of "Maya Jones" or "Maya Kelly".
fn could_be_more_name(word: Word) -> Bool {
  word.could_be_name() or (word.is_capitalized() and not retelling.is_all_capitals(word.text))
}

// A comma or an "'s" may have been left out, as in "Maya will you come" and "Maya passes are
// crisp".
fn is_verb_of_name(key: Str, next: Str) -> Bool {
  if key is "be" | "better" or verbs.auxiliary(key)?.plural == key { return false }
  if lexicon.modals.has(key) or verbs.auxiliary(key) is not none {
    return next == "it" or not lexicon.subject_pronouns.has(next)
  }

  if verbs.auxiliary(next) is not none { return false }
  if classes.is_past(key) or lexicon.same_in_the_past.has(key) { return true }
  if not verbs.has_s_ending(key) or (key == "thanks" and next is "for" | "so" | "again" | "a") {
    return false
  }

  classes.is_known_verb(key) or not seems_noun(key, next)
}

// Whether an unfamiliar word that ends in "s" is a noun, as in "Maya highlights include".
fn seems_noun(key: Str, next: Str) -> Bool {
  classes.is_function_word(key)
    or key is "congratulations" | "congrats" | "kudos" | "yes"
    or lexicon.groups.has(key)
    or lexicon.never_verbs.has(key)
    or lexicon.never_verbs.has(verbs.conjugate(key).plural)
    or next is ":" | "of"
    or lexicon.modals.has(next)
    or lexicon.verbs.has(next)
    or classes.is_past(next)
}
