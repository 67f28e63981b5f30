// What kind of word a word could be, judged by itself or by its nearest neighbors.

import ./lexicon
import ./pronouns
import ./verbs
import ./words { Word, key_at }

pub fn is_adverb(key: Str) -> Bool {
  lexicon.adverbs.has(key)
    or (key.size > 3 and key.ends_with("ly") and not lexicon.not_adverbs.has(key))
}

pub fn could_be_adverb(key: Str) -> Bool {
  is_adverb(key) or lexicon.manners.has(key) or lexicon.occasional_adverbs.has(key)
}

pub fn is_past(key: Str) -> Bool {
  lexicon.irregular_pasts.has(key)
    or (key.size > 3
      and key.ends_with("ed")
      and not key.ends_with("eed")
      and not lexicon.not_pasts.has(key))
}

// "Smiling", but not "swing".
pub fn is_ing_form(key: Str) -> Bool {
  front = key.strip_suffix("ing") else return false
  front.bytes.any(letter => letter is 'a' | 'e' | 'i' | 'o' | 'u' | 'y')
}

pub fn is_known_verb(key: Str) -> Bool {
  base = verbs.conjugate(key).plural
  lexicon.verbs.has(base) or lexicon.verbs_or_nouns.has(base)
}

// One of the small words that hold a sentence together, which is never a verb or a noun.
pub fn is_function_word(key: Str) -> Bool {
  lexicon.determiners.has(key)
    or lexicon.object_pronouns.has(key)
    or lexicon.subject_pronouns.has(key)
    or lexicon.prepositions.has(key)
    or lexicon.conjunctions.has(key)
    or lexicon.subordinators.has(key)
    or key is "all" | "both" | "than" | "hers" | "theirs"
}

// Whether it's in the lexicon. An ending is no help with "Kelly" or "Ahmed".
pub fn is_listed(key: Str) -> Bool {
  is_function_word(key)
    or is_known_verb(key)
    or verbs.auxiliary(key) is not none
    or pronouns.pronoun_of(key) is not none
    or lexicon.other_words.has(key)
    or lexicon.other_words.has(verbs.conjugate(key).plural)
}

pub fn is_name(words: [Word], at: Int) -> Bool { words.get(at)?.sense is some(:name(_, _)) }

// False for punctuation, and past either end of the sentence.
pub fn is_spoken(words: [Word], at: Int) -> Bool {
  words.get(at) is some(word) and word.is_spoken()
}

pub fn starts_object(words: [Word], at: Int) -> Bool {
  key = key_at(words, at)
  lexicon.determiners.has(key)
    or lexicon.object_pronouns.has(key)
    or is_name(words, at)
    or key is "both" | "many" | "most"
}

// Whether a hyphen ties this word to the one after it.
pub fn is_hyphenated(words: [Word], at: Int) -> Bool {
  key_at(words, at + 1) == "-"
    and words[at].space.is_empty()
    and words[at + 1].space.is_empty()
    and is_spoken(words, at + 2)
}

// The position of "fived" in "high-fived", from anywhere before it in that word.
pub fn last_part(words: [Word], from: Int) -> Int {
  var at = if is_hyphenated(words, from - 1) { from + 1 } else { from }
  while is_hyphenated(words, at) { at += 2 }
  at
}

pub fn starts_adverb_pair(words: [Word], at: Int) -> Bool {
  (key, next) = (key_at(words, at), key_at(words, at + 1))
  lexicon.adverb_pairs.any(pair => pair.0 == key and pair.1 == next)
}

// As in "this season" and "every week".
pub fn starts_time(words: [Word], at: Int) -> Bool {
  key = key_at(words, at)
  (lexicon.time_openers.has(key) or key is "last" | "next")
    and lexicon.times.has(key_at(words, at + 1))
}

// The position of the first word from `from` on that isn't an adverb.
pub fn skip_adverbs(words: [Word], from: Int) -> Int {
  var at = from
  loop {
    (key, next) = (key_at(words, at), key_at(words, at + 1))
    if starts_adverb_pair(words, at) {
      at += 2
    } else if is_adverb(key) and not is_name(words, at) {
      at += if next == "," and key_at(words, at + 2) == key { 2 } else { 1 }
    } else {
      return at
    }
  }
}

// Steps over adverbs, and what else there is in "She this year has", "She 100% is" and "She *is*".
pub fn skip_fillers(words: [Word], from: Int) -> Int {
  var at = skip_adverbs(words, from)
  loop {
    key = key_at(words, at)
    opens_quote = key is "\"" | "“" and not words[at - 1].space.is_empty()
    if starts_time(words, at) or key_at(words, at + 1) == "%" {
      at = skip_adverbs(words, at + 2)
    } else if opens_quote or key is "*" | "." | "…" {
      at = skip_adverbs(words, at + 1)
    } else {
      return at
    }
  }
}

// Steps over the aside in "She, more than anyone, deserves it."
pub fn skip_aside(words: [Word], at: Int) -> Int {
  closer = match key_at(words, at) {
    "," => ","
    "(" => ")"
    "—" => "—"
    else => return at
  }

  length = words[at + 1..].find_where(word => word.key == closer) else return at
  at + length + 2
}

// The regular past of a verb in the lexicon, such as "improved", "worked" or "stepped".
pub fn is_known_past(key: Str) -> Bool {
  front = key.strip_suffix("ed") else return false
  shorter = front.first_chars(max(front.char_count() - 1, 0))
  is_known_verb(front)
    or is_known_verb("{front}e")
    or is_known_verb(shorter)
    or is_known_verb("{shorter}y")
}

// The same for "improving", "working" or "stepping".
pub fn is_known_ing_form(key: Str) -> Bool {
  front = key.strip_suffix("ing") else return false
  is_known_past("{front}ed")
}

pub fn is_participle(key: Str) -> Bool {
  is_past(key) or lexicon.irregular_participles.has(key) or lexicon.same_in_the_past.has(key)
}

// The same, or one with a prefix, such as "outdone". It also takes "outspoken" for one.
pub fn could_be_participle(key: Str) -> Bool {
  is_participle(key)
    or lexicon.verb_prefixes.any(
      prefix => key.strip_prefix(prefix) is some(rest) and is_participle(rest)
    )
}

// A word that follows a verb and not a noun, as in "passes well" and "tracks back".
pub fn describes_verb(key: Str) -> Bool {
  is_adverb(key) or lexicon.manners.has(key) or key is "up" | "back" | "down"
}

// A word that isn't listed as a verb or as anything else, and whose ending is no clue.
pub fn is_unfamiliar(words: [Word], at: Int) -> Bool {
  key = key_at(words, at)
  is_spoken(words, at)
    and not is_name(words, at)
    and not verbs.has_s_ending(key)
    and verbs.auxiliary(key) is none
    and not is_known_verb(key)
    and not is_never_present_verb(key)
}

pub fn is_never_present_verb(key: Str) -> Bool {
  is_function_word(key)
    or pronouns.pronoun_of(key) is not none
    or is_adverb(key)
    or is_past(key)
    or is_ing_form(key)
    or lexicon.modals.has(key)
    or lexicon.manners.has(key)
    or lexicon.adjectives.has(key)
    or lexicon.never_verbs.has(key)
    or lexicon.never_verbs.has(verbs.conjugate(key).plural)
}

// Whether the word has the form that a verb would have after these pronouns.
pub fn has_agreeing_form(sentence: [Word], at: Int, set: pronouns.Pronouns) -> Bool {
  key = key_at(sentence, at)
  is_spoken(sentence, at)
    and not words.starts_with_digit(key)
    and verbs.conjugate(key).after(set) == key
}
