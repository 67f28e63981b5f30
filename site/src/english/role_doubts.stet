// A guess at the role of "her" or "his" decides which form is previewed, but not whether the coach
// is asked. Each keeps both its roles, except in the places that are listed here.

import ./classes { is_spoken }
import ./doers
import ./lexicon
import ./person { Person }
import ./pronouns { Role, form_of }
import ./retelling { doubts, offers, styled_like }
import ./sentences
import ./words { Sense, Who, Word, has_sense, is_well_read, key_at }

// The pronouns have to have been read, since it matters who's doing a verb.
pub fn added_to(sentence: [Word]) -> List<Word> {
  claim result.size == sentence.size
  claim every at, word in result { is_doubted(word, sentence, at) }

  List.filled_by(sentence.size, at => doubted(sentence, at))
}

// It's the word at `at`, with its likeliest sense and every other that it had. A "her" has both
// roles for anyone whom it could mean, unless it's in one of the places.
spec fn is_doubted(word: Word, sentence: [Word], at: Int) -> Bool {
  before = sentence[at]
  Word { ..word, other_senses: before.other_senses } == before
    and (word.key is "her" | "his" or word == before)
    and (if is_well_read(before) { is_well_read(word) })
    and (every sense in before.other_senses { word.other_senses.has(sense) })
    and every sense: Sense {
      if word.key == "her" and has_sense(before, sense) and sense is :pronoun(who, role) {
        may_go_unasked(sentence, at, who, role)
          or (has_sense(word, :pronoun(who, :object))
            and has_sense(word, :pronoun(who, :possessive)))
      }
    }
}

spec fn may_go_unasked(sentence: [Word], at: Int, who: Who, role: Role) -> Bool {
  if role == :possessive {
    starts_phrase(sentence, at) or doers.follows_verb_of(sentence, at, who)
  } else {
    ends_phrase(sentence, at)
  }
}

// Outside those places, a "her" that may mean the player is asked about for any he or they, with
// both forms on offer.
pub proof fn her_is_asked_about(
  sentence: [Word],
  at: Int,
  role: Role,
  word: Word,
  passage: [Word],
  from: Who,
  to: Person,
) {
  require 0 <= at < sentence.size, sentence[at].key == "her", not sentence[at].text.contains("’")
  require has_sense(sentence[at], :pronoun(from, role)),
    not may_go_unasked(sentence, at, from, role)
  require is_doubted(word, sentence, at), passage.has(word), to.pronouns != :she

  claim every each in [Role.object, Role.possessive] {
    offers(doubts(passage, from, to), word, styled_like(form_of(to.pronouns, each), word.text))
  }

  // The two forms are spelled differently, so neither can be written unasked.
  spec (him, his) = (Sense.pronoun(from, :object), Sense.pronoun(from, :possessive))
  prove has_sense(word, him) and has_sense(word, his)
  prove words.key_of(styled_like(form_of(to.pronouns, :object), word.text))
    == form_of(to.pronouns, :object)
  prove words.key_of(styled_like(form_of(to.pronouns, :possessive), word.text))
    == form_of(to.pronouns, :possessive)
  prove retelling.text_as(word, him, passage, from, to)
    != retelling.text_as(word, his, passage, from, to)
}

fn doubted(sentence: [Word], at: Int) -> Word {
  claim is_doubted(result, sentence, at)

  var word = sentence[at]
  if word.key is not "her" | "his" { return word }

  other_role: Role = if word.key == "her" { :object } else { :standalone }
  senses = word.senses()
  for next, sense in senses {
    invariant every done in senses[..next] {
      if done is :pronoun(who, role) and not is_certain(sentence, at, who, role) {
        has_sense(word, :pronoun(who, :possessive)) and has_sense(word, :pronoun(who, other_role))
      }
    }

    :pronoun(who, role) = sense else continue
    if is_certain(sentence, at, who, role) { continue }

    add_sense(edit word, :pronoun(who, :possessive))
    add_sense(edit word, :pronoun(who, other_role))
  }

  word
}

fn add_sense(edit word: Word, sense: Sense) {
  if word.sense != sense and not word.other_senses.has(sense) { word.other_senses.push(sense) }
}

fn is_certain(sentence: [Word], at: Int, who: Who, role: Role) -> Bool {
  if ends_phrase(sentence, at) { return role is :object | :standalone }
  if role != :possessive { return false }
  if sentence[at].key == "his" { return not is_last_adverb(sentence, at + 1) }
  starts_phrase(sentence, at) or doers.follows_verb_of(sentence, at, who)
}

// As in "The credit is his alone", but not "That goal was his first".
fn is_last_adverb(sentence: [Word], at: Int) -> Bool {
  key = sentence[at].key
  classes.is_adverb(key) and key != "first" and ends_phrase(sentence, at)
}

// The sentence ends or pauses here, or goes on with a word that can't follow "his".
fn ends_phrase(sentence: [Word], at: Int) -> Bool {
  rest = sentence[at + 1..]
  if not rest.any(word => word.is_spoken()) { return true }

  // As in "her to-do list" and "her A game".
  if classes.is_hyphenated(sentence, at + 1) or rest[0].text == "A" { return false }
  match rest[0].key {
    "." | "!" | "?" | "," | ";" | ":" | "…" | "—" | "–" | ")" => true
    "-" => not is_spoken(rest, 1) or not rest[0].space.is_empty()
    // As in "her and her sister's teamwork".
    "and" | "or" => not rest.first_items(4).any(word => word.key is "'s" | "'")
    else => lexicon.never_after_possessives.has(rest[0].key)
  }
}

// It starts the sentence, or directly follows a comma, a form of "be" or a conjunction.
fn starts_phrase(sentence: [Word], at: Int) -> Bool {
  before = key_at(sentence, at - 1)
  not sentence[sentences.body_start(sentence)..at].any(word => word.is_spoken())
    or before is "," | "that"
    or lexicon.forms_of_be.has(before)
    or (before == "'s" and key_at(sentence, at - 2) != "let")
    or lexicon.sure_conjunctions.has(before)
}
