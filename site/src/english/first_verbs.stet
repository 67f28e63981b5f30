// Finds a pronoun's first verb. A word that the page doesn't know may be that verb, or an adverb
// before it, as in "They zigzag" and "They kinda run". So it's asked about, and the search goes on.

import ./classes { is_name, is_spoken, skip_adverbs }
import ./lexicon
import ./possible_verbs
import ./pronouns { Pronouns }
import ./second_verbs { Verdict }
import ./verbs
import ./words { Word, key_at }

// The positions of the words after the pronoun, apart from adverbs, up to one that's a known verb.
pub fn places(sentence: [Word], subject: Int, set: Pronouns) -> List<Int> {
  var found = List<Int>(), from = start_of_search(sentence, subject)
  loop {
    at = classes.last_part(sentence, skip_fillers(sentence, from))
    if is_small_verb(sentence, at - 1) { return found + [at - 1] }
    if is_small_verb(sentence, at) or is_known(sentence, at, set) { return found + [at] }

    if not is_passed(sentence, at) {
      is_word = is_spoken(sentence, at) and not is_name(sentence, at)
      if not is_word or classes.is_function_word(sentence[at].key) { return found }
      found.push(at)
    }

    from = at + 1
  }
}

fn start_of_search(sentence: [Word], subject: Int) -> Int {
  var at = skip_adverbs(sentence, subject + 1)
  if key_at(sentence, at) is "herself" | "himself" | "themselves" | "themself" { at += 1 }
  skip_aside(sentence, at)
}

// It comes before the verb, if there is one.
fn is_passed(sentence: [Word], at: Int) -> Bool {
  key = key_at(sentence, at)
  if is_name(sentence, at) or key is "best" | "fast" | "last" { return false }

  // "Both" is passed in "She both defends and attacks", but not in "Her dad and she both run".
  if key == "both" { return key_at(sentence, at - 2) != "and" }
  classes.could_be_adverb(key)
    or key is "down" | "out" | "up"
    or (classes.is_function_word(key) and classes.is_hyphenated(sentence, at - 2))
    or starts_two_word_verb(sentence, at)
}

// As in "They even the score" and "They up the pace".
fn is_small_verb(sentence: [Word], at: Int) -> Bool {
  key_at(sentence, at) is "better" | "down" | "even" | "forward" | "near" | "still" | "up" | "will"
    and not is_name(sentence, at)
    and classes.starts_object(sentence, at + 1)
    and not classes.could_be_adverb(sentence[at + 1].key)
    and skip_fillers(sentence, at + 1) == at + 1
}

// Whether the page knows that the word is a verb, when it comes directly after these pronouns.
pub fn is_known(sentence: [Word], at: Int, set: Pronouns) -> Bool {
  key = key_at(sentence, at)
  if key is "'s" | "'re" | "'ve" | "'ll" | "'d" { return true }
  if not is_spoken(sentence, at) or is_name(sentence, at) { return false }
  if is_small_verb(sentence, at) or starts_two_word_verb(sentence, at) { return false }
  if never_changes(key) { return true }
  if (key, key_at(sentence, at + 1)) is ("time", "and" | "after") { return false }

  forms = verbs.conjugate(key)
  is_hyphenated = classes.is_hyphenated(sentence, at - 2)
  if is_two_word_verb(key_at(sentence, if is_hyphenated { at - 2 } else { at - 1 }), key) {
    return true
  }

  // After "she", a rare word with no "s" is likelier to lead to the verb than to disagree.
  not is_hyphenated
    and (verbs.auxiliary(key) is not none
      or classes.is_known_verb(key)
      or lexicon.same_in_the_past.has(forms.plural)
      or (lexicon.first_verbs.has(forms.plural) and (set == :they or key == forms.singular)))
}

pub fn never_changes(key: Str) -> Bool { lexicon.modals.has(key) or classes.is_past(key) }

fn starts_two_word_verb(sentence: [Word], at: Int) -> Bool {
  is_two_word_verb(key_at(sentence, at), key_at(sentence, at + 1))
}

fn is_two_word_verb(first: Str, second: Str) -> Bool {
  lexicon.two_word_verbs.any(
    pair => pair.0 == first and second.strip_prefix(pair.1) is some("" | "s" | "es" | "d" | "ed")
  )
}

// How likely it is that the word at one of the places is the verb, if the page can't be sure. None
// only if it's known not to be a verb that agrees.
pub fn guess(sentence: [Word], at: Int, all: [Int], set: Pronouns) -> Verdict? {
  claim result != :yes

  key = sentence[at].key
  if not could_agree(sentence, at, set) {
    // "They zigzags" is a slip, but not "They anyways run".
    return if set == :they and all == [at] and verbs.has_s_ending(key) { :likely } else { none }
  }

  last = all[all.size - 1]
  likeliest = if is_seldom_noun(sentence[last].key) {
    last
  } else {
    all.first_where(each => could_agree(sentence, each, set)) else at
  }

  if at == likeliest and not lexicon.same_in_the_past.has(key) { :likely } else { :unlikely }
}

fn could_agree(sentence: [Word], at: Int, set: Pronouns) -> Bool {
  key = sentence[at].key
  is_other_kind = never_changes(key)
    or classes.is_ing_form(key)
    or lexicon.adjectives.has(key)
    or lexicon.never_verbs.has(verbs.conjugate(key).plural)
  possible_verbs.could_agree(sentence, at, set)
    and (is_small_verb(sentence, at) or key is "best" | "last" or not is_other_kind)
}

fn is_seldom_noun(key: Str) -> Bool {
  never_changes(key)
    or verbs.auxiliary(key) is not none
    or lexicon.verbs.has(verbs.conjugate(key).plural)
}

// How likely it is that a first verb such as "put" is in the present. The coach is only spared the
// question if another of the sentence's verbs shows its tense, and none shows the other.
pub fn present_tense(sentence: [Word]) -> Verdict? {
  is_past = any at in 0..sentence.size { shows_past(sentence, at) }
  is_present = any at in 1..sentence.size {
    sentence[at].key is "are" | "have" | "'re" | "'ve" | "always" | "never"
      and (sentence[at - 1].key == "they" or lexicon.conjunctions.has(sentence[at - 1].key))
  }

  match second_verbs.present_tense(sentence) {
    none => if is_past { none } else { :unlikely }
    some(:yes) if is_past => :unlikely
    some(:yes) if not is_present => :likely
    some(verdict) => verdict
  }
}

// As in "last week" and "and never complained", but not "a seasoned pro".
fn shows_past(sentence: [Word], at: Int) -> Bool {
  key = sentence[at].key
  leads_verb = lexicon.subject_pronouns.has(key)
    or lexicon.conjunctions.has(key)
    or key is "that" | "who" | "which"
    or is_name(sentence, at)
  key is "was" | "were" | "ago"
    or (key == "last" and classes.starts_time(sentence, at) and key_at(sentence, at - 1) != "the")
    or (leads_verb and classes.is_past(key_at(sentence, skip_adverbs(sentence, at + 1))))
}

// The position of the past participle that an "'s" leads to, if there could be one.
pub fn participle_after(sentence: [Word], apostrophe: Int) -> Int? {
  var at = skip_aside(sentence, skip_adverbs(sentence, apostrophe + 1))
  loop {
    at = classes.last_part(sentence, skip_fillers(sentence, at))
    key = key_at(sentence, at)
    if classes.could_be_participle(key) or key == "gotta" { return at }
    if not (classes.could_be_adverb(key) or possible_verbs.is_unfamiliar(sentence, at)) {
      return none
    }

    at += 1
  }
}

// Steps over adverbs, and what else there is in "She this year has", "She 100% is" and "She *is*".
fn skip_fillers(sentence: [Word], from: Int) -> Int {
  var at = skip_adverbs(sentence, from)
  loop {
    key = key_at(sentence, at)
    opens_quote = key is "\"" | "“" and not sentence[at - 1].space.is_empty()
    if classes.starts_time(sentence, at) or key_at(sentence, at + 1) == "%" {
      at = skip_adverbs(sentence, at + 2)
    } else if opens_quote or key is "*" | "." | "…" {
      at = skip_adverbs(sentence, at + 1)
    } else {
      return at
    }
  }
}

// Steps over the aside in "She, more than anyone, deserves it."
fn skip_aside(sentence: [Word], at: Int) -> Int {
  closer = match key_at(sentence, at) {
    "," => ","
    "(" => ")"
    "—" => "—"
    else => return at
  }

  length = sentence[at + 1..].find_where(word => word.key == closer) else return at
  at + length + 2
}
