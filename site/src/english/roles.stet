// Guesses at the two pronouns that have two roles. "Her" becomes either "them" or "their", and
// "his" becomes either "their" or "theirs". role_doubts.stet says when a guess may go unasked.

import ./classes { is_name, is_spoken }
import ./lexicon
import ./pronouns { Role }
import ./verbs
import ./words { Word, key_at }

// The roles that the pronoun at `at` could have, with the likeliest first.
pub fn roles_at(sentence: [Word], at: Int, usual: Role) -> List<Role> {
  match sentence[at].key {
    "her" => roles_of_her(sentence, at)
    "his" if not could_follow_possessive(sentence, at + 1) => [:standalone]
    else => [usual]
  }
}

fn could_follow_possessive(sentence: [Word], at: Int) -> Bool {
  key = key_at(sentence, at)
  if key is "\"" | "“" | "#" { return not sentence[at - 1].space.is_empty() }
  if not is_spoken(sentence, at) { return false }
  if classes.is_hyphenated(sentence, at) or lexicon.after_possessives.has(key) { return true }
  not (classes.is_function_word(key) or lexicon.modals.has(key) or verbs.auxiliary(key) is not none)
}

fn roles_of_her(sentence: [Word], at: Int) -> List<Role> {
  (before, key) = (key_at(sentence, at - 1), key_at(sentence, at + 1))

  // An object never comes first.
  if not is_spoken(sentence, at - 1) { return [:possessive] }
  if key == "all" and takes_all(before, key_at(sentence, at + 2)) { return [:possessive] }
  if not could_follow_possessive(sentence, at + 1) or is_name(sentence, at + 1) { return [:object] }
  if classes.is_hyphenated(sentence, at + 1) { return [:possessive] }

  has_noun_next = could_follow_possessive(sentence, at + 2)
  if follows_crowd(sentence, at) {
    return if has_noun_next { [:object, :possessive] } else { [:object] }
  }

  if key is "every" | "next" | "last" { return roles_before_time(key_at(sentence, at + 2)) }
  if key is "back" | "forward" | "outside" | "inside" | "past" | "will" {
    return if lexicon.prepositions.has(before) { [:possessive] } else { [:object, :possessive] }
  }

  if key is not "first" | "very" and classes.describes_verb(key) {
    is_adjective = has_noun_next and not lexicon.adverbs.has(key)
    if is_adjective and lexicon.prepositions.has(before) and lexicon.manners.has(key) {
      return [:possessive]
    }

    return if is_adjective { [:possessive, :object] } else { [:object] }
  }

  if seems_object(sentence, at) { return [:object, :possessive] }
  if takes(lexicon.verbs_with_complements, before) {
    return roles_before_complement(key, has_noun_next)
  }

  if takes(lexicon.verbs_of_giving, before) and key is not "first" | "best" | "all" | "own" {
    is_gift = key is "confidence" | "luck" | "time" | "space" | "room" | "credit" | "courage"
    return if is_gift { [:object, :possessive] } else { [:possessive, :object] }
  }

  // "Those with her improved", but "her determined, fearless play".
  could_describe = lexicon.complements.has(key) or (key.ends_with("ed") and classes.is_past(key))
  if could_describe and not has_noun_next { [:possessive, :object] } else { [:possessive] }
}

// What follows may be nothing of hers: "coaching her taught me", "saw her Saturday", "made her
// captain".
fn seems_object(sentence: [Word], at: Int) -> Bool {
  (before, key) = (key_at(sentence, at - 1), key_at(sentence, at + 1))
  is_verb = (classes.is_past(key) or (verbs.has_s_ending(key) and classes.is_ing_form(before)))
    and classes.starts_object(sentence, at + 2)
    and not lexicon.time_openers.has(key_at(sentence, at + 2))
  is_title =
    (lexicon.positions.has(key) or key is "mvp" | "player") and lexicon.verbs_of_naming.has(before)
  is_verb or is_title or lexicon.days.has(key)
}

fn takes(kind: Set<Text>, verb: Str) -> Bool { kind.has(verbs.conjugate(verb).plural) }

// As in "She makes everyone around her braver."
pub fn follows_crowd(sentence: [Word], at: Int) -> Bool {
  crowd = key_at(sentence, at - 2)
  key_at(sentence, at - 1) is "around" | "near" | "beside" | "behind"
    and (lexicon.groups.has(crowd) or crowd == "those")
}

// "She gives her all", but not "I gave her all the corners".
fn takes_all(verb: Str, next: Str) -> Bool {
  (verb is "give" | "gives" | "gave" | "given" | "giving")
    and (next is not "the" | "of" | "my" | "our")
}

// "See her next season", but "her next goal".
fn roles_before_time(noun: Str) -> List<Role> {
  if lexicon.times.has(noun) { [:object, :possessive] } else { [:possessive] }
}

fn roles_before_complement(key: Str, has_noun_next: Bool) -> List<Role> {
  if lexicon.complements.has(key) {
    return if has_noun_next { [:possessive, :object] } else { [:object] }
  }

  if lexicon.verbs.has(key) or key is "be" | "do" | "play" | "make" { return [:object] }
  if key is "head" | "mark" | "balance" | "pace" { return [:possessive] }
  if lexicon.verbs_or_nouns.has(key) { return [:object, :possessive] }
  if key.ends_with("ing") { [:possessive, :object] } else { [:possessive] }
}
