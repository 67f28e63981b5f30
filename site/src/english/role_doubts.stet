// A guess at the role of "her" or "his" decides which form is previewed, but not whether the coach
// is asked. Each keeps both its roles, except in the places that are listed here.

import ./classes { is_spoken }
import ./doers
import ./lexicon
import ./pronouns { Role }
import ./words { Sense, Who, Word, key_at }

// The pronouns have to have been read, since it matters who's doing a verb.
pub fn add_to(edit sentence: List<Word>) {
  missing = List.filled_by(sentence.size, at => missing_senses(sentence, at))
  for at, senses in missing { sentence[at].other_senses += senses }
}

fn missing_senses(sentence: [Word], at: Int) -> List<Sense> {
  word = sentence[at]
  if word.key is not "her" | "his" { return [] }

  senses = word.senses()
  var missing = List<Sense>()
  for sense in senses {
    :pronoun(who, role) = sense else continue
    if is_certain(sentence, at, who, role) { continue }

    for each in [Role.possessive, if word.key == "her" { :object } else { :standalone }] {
      if not senses.has(:pronoun(who, each)) { missing.push(:pronoun(who, each)) }
    }
  }

  missing
}

fn is_certain(sentence: [Word], at: Int, who: Who, role: Role) -> Bool {
  if ends_phrase(sentence, at) { return role is :object | :standalone }
  if role != :possessive { return false }
  if sentence[at].key == "his" { return not is_last_adverb(sentence, at + 1) }
  starts_phrase(sentence, at) or doers.follows_verb_of(sentence, at, who)
}

// As in "The credit is his alone", but not "That goal was his first".
fn is_last_adverb(sentence: [Word], at: Int) -> Bool {
  key = sentence[at].key
  classes.is_adverb(key) and key != "first" and ends_phrase(sentence, at)
}

// The sentence ends or pauses here, or goes on with a word that can't follow "his".
fn ends_phrase(sentence: [Word], at: Int) -> Bool {
  rest = sentence[at + 1..]
  if not rest.any(word => word.is_spoken()) { return true }

  // As in "her to-do list" and "her A game".
  if classes.is_hyphenated(sentence, at + 1) or rest[0].text == "A" { return false }
  match rest[0].key {
    "." | "!" | "?" | "," | ";" | ":" | "…" | "—" | "–" | ")" => true
    "-" => not is_spoken(rest, 1) or not rest[0].space.is_empty()
    // As in "her and her sister's teamwork".
    "and" | "or" => not rest.first_items(4).any(word => word.key is "'s" | "'")
    else => lexicon.never_after_possessives.has(rest[0].key)
  }
}

// It starts the sentence, or directly follows a comma, a form of "be" or a conjunction.
fn starts_phrase(sentence: [Word], at: Int) -> Bool {
  before = key_at(sentence, at - 1)
  not sentence[..at].any(word => word.is_spoken())
    or before is "," | "that"
    or lexicon.forms_of_be.has(before)
    or (before == "'s" and key_at(sentence, at - 2) != "let")
    or lexicon.sure_conjunctions.has(before)
}
