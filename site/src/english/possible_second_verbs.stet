// Finds every word that could be a pronoun's second verb. Each of these is either changed or asked
// about, so a word is only left out here for something that's known of it, and never on a guess.

import ./classes { has_agreeing_form, is_name, is_spoken }
import ./lexicon
import ./pronouns { Pronouns }
import ./sentences
import ./verbs
import ./words { Word, key_at }

// A loose joint can lead to a second verb, as in "She's quick so gets there first", but seldom
// does.
pub type Joint = firm | loose

pub fn joint_at(sentence: [Word], at: Int, subject: Int) -> Joint? {
  (before, key) = (key_at(sentence, at - 1), key_at(sentence, at))
  if lexicon.conjunctions.has(key) { return :firm }
  match key {
    "," if ends_opening_clause(sentence, at, subject) => none
    "," | "&" => :firm
    "so" | "plus" | "though" | "although" | "than" => :loose
    "as" if before == "well" => :loose
    "-" if not classes.is_hyphenated(sentence, at - 1) => :loose
    ";" | ":" | "—" | "–" | "(" | ")" | "/" | "+" | "…" => :loose
    else => none
  }
}

// In "When they get the ball, watch out!", what follows the last comma has to be the main clause.
fn ends_opening_clause(sentence: [Word], comma: Int, subject: Int) -> Bool {
  subject == sentences.body_start(sentence) + 1
    and sentence[subject - 1].key is "when" | "whenever" | "if"
    and sentence[comma + 1..].all(
      word => (word.is_spoken() or word.key is "." | "!")
        and not lexicon.conjunctions.has(word.key)
        and not lexicon.subject_pronouns.has(word.key)
    )
}

// The word at `at` follows a joint that's at `first` or later, and could be the subject's verb.
pub spec fn is_found(sentence: [Word], at: Int, first: Int, subject: Int, set: Pronouns) -> Bool {
  any joint in first..sentence.size {
    joint_at(sentence, joint, subject) is not none and after(sentence, joint, set).has(at)
  }
}

// The positions of the words after a joint, past any adverbs, that could agree with these pronouns.
// One unfamiliar word is passed as well, since it may be an adverb, and so is an opening phrase.
pub fn after(sentence: [Word], joint: Int, set: Pronouns) -> List<Int> {
  claim every at in result {
    0 <= at < sentence.size and pronouns.pronoun_of(sentence[at].key) is none
  }

  var found = List<Int>(), at = joint + 1, has_passed_unfamiliar = false
  loop {
    while classes.is_hyphenated(sentence, at) { at += 2 }
    if has_agreeing_form(sentence, at, set) and not is_other_kind(sentence, at) { found.push(at) }
    if opens_phrase(sentence, at) { found += after_phrase(sentence, at, set) }

    key = key_at(sentence, at)
    if classes.starts_adverb_pair(sentence, at) {
      at += 2
    } else if classes.could_be_adverb(key) or key is "\"" | "“" | "'" | "‘" {
      at += 1
    } else if classes.is_unfamiliar(sentence, at) and not has_passed_unfamiliar {
      has_passed_unfamiliar = true
      at += 1
    } else {
      return found
    }
  }
}

// As in "…and after practice helps out" and "…and this season has grown".
pub fn opens_phrase(sentence: [Word], at: Int) -> Bool {
  if classes.starts_adverb_pair(sentence, at) { return false }
  key = key_at(sentence, at)
  lexicon.prepositions.has(key)
    or key is "when" | "whenever" | "if" | "while" | "because"
    or classes.starts_time(sentence, at)
}

// There's no telling where the phrase ends, so this gives each word that could come after it.
fn after_phrase(sentence: [Word], opener: Int, set: Pronouns) -> List<Int> {
  claim every at in result {
    0 <= at < sentence.size and pronouns.pronoun_of(sentence[at].key) is none
  }

  var found = List<Int>()
  for at in max(opener + 1, 1)..sentence.size {
    key = sentence[at].key
    if key is "," | "i" | "we" | "she" | "he" | "they" or lexicon.conjunctions.has(key) { break }
    is_inside =
      at == opener + 1 or classes.is_hyphenated(sentence, at) or leads_noun(sentence[at - 1].key)
    if is_inside { continue }
    if has_agreeing_form(sentence, at, set) and not is_other_kind(sentence, at) { found.push(at) }
  }

  found
}

fn leads_noun(key: Str) -> Bool {
  key is "a" | "an" | "the" | "my" | "your" | "our" | "their" | "every" | "'s"
    or key is "at" | "for" | "from" | "in" | "into" | "of" | "on" | "to" | "with"
    or lexicon.adjectives.has(key)
}

// Whether the word is known to be something other than a verb in the present tense.
fn is_other_kind(sentence: [Word], at: Int) -> Bool {
  if is_name(sentence, at) or classes.starts_adverb_pair(sentence, at) { return true }
  match sentence[at].key {
    "like" => false
    "back" | "better" | "down" | "forward" | "near" | "up" => not is_spoken(sentence, at + 1)
    "even" | "still" | "will" => not classes.starts_object(sentence, at + 1)
    "thanks" => key_at(sentence, at + 1) is "to" | "for"
    else =>
      classes.is_never_present_verb(sentence[at].key) or is_in_list_of_adjectives(sentence, at)
  }
}

// "Calm" is an adjective in "They are brave and calm", but not in "They are brave and calm us
// down".
fn is_in_list_of_adjectives(sentence: [Word], at: Int) -> Bool {
  if not lexicon.verbs_or_adjectives.has(sentence[at].key) { return false }

  before = sentence[..at].last_where(is_list_item)?.key else ""
  next = sentence[at + 1..].first_where(is_list_item)?.key else "."
  is_adjective(before)
    and (next is "." | "!" or (is_adjective(next) and not is_list_item(sentence[at + 1])))
}

fn is_list_item(word: Word) -> Bool { word.key is not "," | "and" | "but" }

fn is_adjective(key: Str) -> Bool {
  lexicon.adjectives.has(key) or lexicon.verbs_or_adjectives.has(key)
}
