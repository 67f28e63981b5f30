// Finds a pronoun's first verb. A word that the page doesn't know may be that verb, or an adverb
// before it, as in "They zigzag" and "They kinda run". So it's asked about, and the search goes on.

import ./classes { is_name, is_spoken, skip_adverbs, skip_aside, skip_fillers }
import ./is_or_has
import ./lexicon
import ./pronouns { Pronouns }
import ./tenses
import ./verbs { Verb }
import ./verdicts { Verdict, is_settled, settle }
import ./words { Sense, Word, key_at }

// The positions of the words after the pronoun, apart from adverbs, up to one that's a known verb.
pub fn places(sentence: [Word], subject: Int, set: Pronouns) -> List<Int> {
  var found = List<Int>(), from = start_of_search(sentence, subject)
  loop {
    at = classes.last_part(sentence, skip_fillers(sentence, from))
    if is_small_verb(sentence, at - 1) { return found + [at - 1] }
    if is_small_verb(sentence, at) or is_known(sentence, at, set) { return found + [at] }

    if not is_passed(sentence, at) {
      is_word = is_spoken(sentence, at) and not is_name(sentence, at)
      if not is_word or classes.is_function_word(sentence[at].key) { return found }
      found.push(at)
    }

    from = at + 1
  }
}

fn start_of_search(sentence: [Word], subject: Int) -> Int {
  var at = skip_adverbs(sentence, subject + 1)
  if key_at(sentence, at) is "herself" | "himself" | "themselves" | "themself" { at += 1 }
  skip_aside(sentence, at)
}

// It comes before the verb, if there is one.
fn is_passed(sentence: [Word], at: Int) -> Bool {
  key = key_at(sentence, at)
  if is_name(sentence, at) or key is "best" | "fast" | "last" { return false }

  // "Both" is passed in "She both defends and attacks", but not in "Her dad and she both run".
  if key == "both" { return key_at(sentence, at - 2) != "and" }
  classes.could_be_adverb(key)
    or key is "down" | "out" | "up"
    or (classes.is_function_word(key) and classes.is_hyphenated(sentence, at - 2))
    or starts_two_word_verb(sentence, at)
}

// As in "They even the score" and "They up the pace".
fn is_small_verb(sentence: [Word], at: Int) -> Bool {
  key_at(sentence, at) is "better" | "down" | "even" | "forward" | "near" | "still" | "up" | "will"
    and not is_name(sentence, at)
    and classes.starts_object(sentence, at + 1)
    and not classes.could_be_adverb(sentence[at + 1].key)
    and skip_fillers(sentence, at + 1) == at + 1
}

// Marks the words at the places that were found. `subject` is the `start` of their pronoun.
pub fn mark(edit marked: List<Word>, sentence: [Word], subject: Int, found: [Int], set: Pronouns) {
  proved require marked.size == sentence.size
  proved require every at, word in sentence { marked[at].key == word.key }
  claim marked.size == sentence.size
  claim every at, word in old marked { is_settled(word, marked[at]) }

  for at in found {
    // A verb that disagrees on purpose, as in "I suggest that she practice", follows no pronoun.
    if sentence[at].is_on_purpose { continue }

    if at == found[0] and is_known(sentence, at, set) {
      mark_known(edit marked[at], sentence, at, subject, set)
    } else if guess(sentence, at, found, set) is some(verdict) {
      settle(edit marked[at], subject, verdict)
    }
  }
}

// It may be an earlier pronoun's verb instead, as "smiles" is in "She is faster than he, works
// hard, smiles and sings".
fn mark_known(edit word: Word, sentence: [Word], at: Int, subject: Int, set: Pronouns) {
  proved require 0 <= at < sentence.size and word.key == sentence[at].key
  claim is_settled(old word, word)

  earlier = word.senses().filter(sense => sense is :verb(_, _))
  word = word.unread()
  if word.key == "'s" {
    senses = is_or_has.plurals_at(sentence, at)
      .map(plural => Sense.verb(subject, Verb { singular: "'s", plural }))
    (word.sense, word.other_senses) = (senses[0], senses[1..].list())
  } else if lexicon.same_in_the_past.has(word.key) {
    if set == :they and tenses.verdict_on_first_verb(sentence) is some(verdict) {
      settle(edit word, subject, verdict)
    }
  } else if forms_at(sentence, at, set) is some(forms) {
    word.sense = :verb(subject, forms)
  }

  word.other_senses += earlier
}

// None for a verb that's the same after any subject, such as "can" or "ran".
fn forms_at(sentence: [Word], at: Int, set: Pronouns) -> Verb? {
  key = sentence[at].key
  if key is "'re" | "'ve" { return Verb { singular: "'s", plural: key } }
  if key == "were" and set != :they and sentence[..at].any(word => word.key is "if" | "wish") {
    return none
  }

  if never_changes(key) { none } else { verbs.conjugate(key) }
}

// Whether the page knows that the word is a verb, when it comes directly after these pronouns.
fn is_known(sentence: [Word], at: Int, set: Pronouns) -> Bool {
  key = key_at(sentence, at)
  if key is "'s" | "'re" | "'ve" | "'ll" | "'d" { return true }
  if not is_spoken(sentence, at) or is_name(sentence, at) { return false }
  if is_small_verb(sentence, at) or starts_two_word_verb(sentence, at) { return false }
  if never_changes(key) { return true }
  if (key, key_at(sentence, at + 1)) is ("time", "and" | "after") { return false }

  forms = verbs.conjugate(key)
  is_hyphenated = classes.is_hyphenated(sentence, at - 2)
  if is_two_word_verb(key_at(sentence, if is_hyphenated { at - 2 } else { at - 1 }), key) {
    return true
  }

  // After "she", a rare word with no "s" is likelier to lead to the verb than to disagree.
  not is_hyphenated
    and (verbs.auxiliary(key) is not none
      or classes.is_known_verb(key)
      or lexicon.same_in_the_past.has(forms.plural)
      or (lexicon.first_verbs.has(forms.plural) and (set == :they or key == forms.singular)))
}

fn never_changes(key: Str) -> Bool { lexicon.modals.has(key) or classes.is_past(key) }

fn starts_two_word_verb(sentence: [Word], at: Int) -> Bool {
  is_two_word_verb(key_at(sentence, at), key_at(sentence, at + 1))
}

fn is_two_word_verb(first: Str, second: Str) -> Bool {
  lexicon.two_word_verbs.any(
    pair => pair.0 == first and second.strip_prefix(pair.1) is some("" | "s" | "es" | "d" | "ed")
  )
}

// How likely it is that the word at one of the places is the verb, if the page can't be sure. None
// only if it's known not to be a verb that agrees.
fn guess(sentence: [Word], at: Int, all: [Int], set: Pronouns) -> Verdict? {
  claim result != :yes

  key = sentence[at].key
  if not could_be_present_verb(sentence, at, set) {
    // "They zigzags" is a slip, but not "They anyways run".
    return if set == :they and all == [at] and verbs.has_s_ending(key) { :likely } else { none }
  }

  last = all[all.size - 1]
  likeliest = if is_seldom_noun(sentence[last].key) {
    last
  } else {
    all.first_where(each => could_be_present_verb(sentence, each, set)) else at
  }

  if at == likeliest and not lexicon.same_in_the_past.has(key) { :likely } else { :unlikely }
}

// It has the form that agrees, and isn't known to be another kind of word.
fn could_be_present_verb(sentence: [Word], at: Int, set: Pronouns) -> Bool {
  key = sentence[at].key
  is_other_kind = never_changes(key)
    or classes.is_ing_form(key)
    or lexicon.adjectives.has(key)
    or lexicon.never_verbs.has(verbs.conjugate(key).plural)
  classes.has_agreeing_form(sentence, at, set)
    and (is_small_verb(sentence, at) or key is "best" | "last" or not is_other_kind)
}

fn is_seldom_noun(key: Str) -> Bool {
  never_changes(key)
    or verbs.auxiliary(key) is not none
    or lexicon.verbs.has(verbs.conjugate(key).plural)
}
