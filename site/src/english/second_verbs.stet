// Finds the later verbs that share a subject, as in "She runs hard, passes well and never quits."
//
// English often leaves these open: "passes" is a noun in "She makes runs and passes". Such a word
// gets the likelier sense, and keeps the other for the coach to choose.

import ./classes { is_name, is_spoken, skip_adverbs }
import ./lexicon
import ./pronouns { Pronouns }
import ./verbs
import ./words { Sense, Word, key_at }

// How likely a word is to be a verb that agrees with the pronoun.
pub type Verdict = no | unlikely | likely | yes

// What lies between a subject's latest verb and the word that's being judged.
data Stretch {
  last_verb: Int,
  has_infinitive: Bool,  // In "they love to run and pass", "pass" goes with "to".
  has_rival: Bool,       // Another subject could own the verb.
}

pub fn mark(edit sentence: List<Word>, subject: Int, main_verb: Int, set: Pronouns) {
  has_rival = is_in_inner_clause(sentence, subject)
  var stretch = Stretch { last_verb: main_verb, has_infinitive: false, has_rival }
  for at in main_verb..sentence.size {
    if key_at(sentence, at) is ";" | ":" or starts_new_clause(sentence, at) { return }
    note_word(edit stretch, sentence, at)
    if not is_joint(sentence, at) { continue }

    candidate = skip_adverbs(sentence, at + 1)
    verdict = judge(sentence, at, candidate, stretch, set)
    if verdict == :no { continue }
    settle(edit sentence[candidate], sentence[subject].start, verdict)
    if verdict == :yes { stretch.last_verb = candidate }
  }
}

pub fn settle(edit word: Word, subject: Int, verdict: Verdict) {
  as_verb = Sense.verb(subject, verbs.conjugate(word.key))
  (word.sense, word.other_senses) = match verdict {
    :yes => (as_verb, [])
    :likely => (as_verb, [:plain])
    :unlikely | :no => (:plain, [as_verb])
  }
}

// In "Maya runs when she can and never complains", it's Maya who never complains.
fn is_in_inner_clause(sentence: [Word], subject: Int) -> Bool {
  opener = key_at(sentence, subject - 1)
  (lexicon.subordinators.has(opener) or opener is "as" | "before" | "after" | "than")
    and any at in 0..subject {
      is_name(sentence, at) or sentence[at].key is "she" | "he" | "they"
    }
}

// "…and I love it" has a subject of its own.
fn starts_new_clause(sentence: [Word], at: Int) -> Bool {
  lexicon.conjunctions.has(sentence[at].key)
    and lexicon.subject_pronouns.has(key_at(sentence, at + 1))
}

fn note_word(edit stretch: Stretch, sentence: [Word], at: Int) {
  (key, next) = (key_at(sentence, at), key_at(sentence, at + 1))
  takes_infinitive = lexicon.modals.has(key)
    or key is "don't" | "doesn't"
    or (key == "to" and not classes.starts_object(sentence, at + 1))
    or (key is "help" | "make" | "let"
      and (lexicon.object_pronouns.has(next) or lexicon.groups.has(next)))
  if takes_infinitive { stretch.has_infinitive = true }

  opens_clause = lexicon.subordinators.has(key)
    or key is "i" | "we" | "you"
    or (lexicon.conjunctions.has(key) and is_name(sentence, at + 1))
    or (key == "," and lexicon.conjunctions.has(next) and classes.starts_object(sentence, at + 2))
  if opens_clause { stretch.has_rival = true }
}

// A conjunction or a comma, but not the comma that ends "When they get the ball, watch out!"
fn is_joint(sentence: [Word], at: Int) -> Bool {
  key = sentence[at].key
  if key != "," { return lexicon.conjunctions.has(key) or key == "&" }
  is_in_list(sentence, at) or not lexicon.subordinators.has(sentence[0].key)
}

fn is_in_list(sentence: [Word], joint: Int) -> Bool {
  sentence[joint..].any(word => lexicon.conjunctions.has(word.key) or word.key == "&")
}

fn judge(sentence: [Word], joint: Int, at: Int, stretch: Stretch, set: Pronouns) -> Verdict {
  if not could_agree(sentence, at, set) { return :no }

  key = sentence[at].key
  is_finite = verbs.auxiliary(key) is not none or key_at(sentence, at - 1) is "never" | "always"
  verdict = if is_finite { Verdict.yes } else { judge_by_neighbors(sentence, joint, at, stretch) }
  if verdict == :no { return :no }

  // "They had a great year, keep it up!" may be two sentences run together.
  if not is_in_list(sentence, joint) {
    return if set == :they { :unlikely } else { :likely }
  }

  if set == :they and stretch.has_infinitive {
    if not is_finite { return :unlikely }
    if verbs.auxiliary(key) is none { return :likely }
  }

  if not stretch.has_rival { return verdict }
  is_describing = sentence[..at].any(word => word.key is "who" | "which")
  if verdict == :unlikely or is_describing or is_after_name(sentence, joint) {
    :unlikely
  } else {
    :likely
  }
}

fn is_after_name(sentence: [Word], joint: Int) -> Bool {
  subject =
    sentence[..joint].find_last_where(word => word.key is "she" | "he" | "they") else return false
  is_in_inner_clause(sentence, subject) and any at in 0..subject { is_name(sentence, at) }
}

// Whether the word has the form that a verb would have after these pronouns.
fn could_agree(sentence: [Word], at: Int, set: Pronouns) -> Bool {
  if not is_spoken(sentence, at) or is_name(sentence, at) or classes.is_hyphenated(sentence, at) {
    return false
  }

  key = sentence[at].key
  if lexicon.modals.has(key) or classes.is_past(key) or classes.is_function_word(key) {
    return false
  }

  if (key, key_at(sentence, at + 1)) is ("thanks", "to" | "for") | ("thank", "you") { return false }
  if lexicon.same_in_the_past.has(key) and present_tense(sentence) == :no { return false }
  verbs.conjugate(key).after(set) == key
}

fn judge_by_neighbors(sentence: [Word], joint: Int, at: Int, stretch: Stretch) -> Verdict {
  (key, next) = (key_at(sentence, at), key_at(sentence, at + 1))

  // In "…and passes are crisp" and "…and lots of heart", the word is a noun.
  if verbs.auxiliary(next) is not none or next is "of" | "will" | "can" { return :no }
  if key.ends_with("ing") and not classes.is_known_verb(key) or lexicon.manners.has(key) {
    return :no
  }

  clues = Clues {
    follows_verb: stretch.last_verb == joint - 1,
    follows_noun: at == joint + 1 and could_be_noun(sentence, joint - 1),
    follows_are: sentence[stretch.last_verb].key is "are" | "were" | "'re",
    has_object: classes.starts_object(sentence, at + 1) and not lexicon.time_openers.has(next),
    is_described: classes.describes_verb(next),
    has_more: is_spoken(sentence, at + 1) and not classes.is_function_word(next),
  }

  if classes.is_known_verb(key) { judge_known(key, clues) } else { judge_unknown(key, next, clues) }
}

data Clues {
  follows_verb: Bool,  // She runs and passes.
  follows_noun: Bool,  // She makes runs and passes.
  follows_are: Bool,   // They are brave and calm.
  has_object: Bool,    // …and passes the ball.
  is_described: Bool,  // …and passes well.
  has_more: Bool,      // …and takes risks.
}

fn could_be_noun(sentence: [Word], at: Int) -> Bool {
  key = sentence[at].key
  not (is_name(sentence, at) or lexicon.object_pronouns.has(key) or classes.describes_verb(key))
}

fn judge_known(key: Str, clues: Clues) -> Verdict {
  if clues.follows_verb or clues.has_object { return :yes }
  if clues.follows_are and lexicon.verbs_or_adjectives.has(key) { return :no }
  if clues.is_described or not clues.follows_noun { return :yes }
  if lexicon.verbs.has(verbs.conjugate(key).plural) { return :yes }
  if clues.has_more { :likely } else { :unlikely }
}

fn judge_unknown(key: Str, next: Str, clues: Clues) -> Verdict {
  if clues.follows_verb { return :yes }
  if lexicon.groups.has(key) { return :no }
  if clues.has_object { return :likely }
  if clues.follows_are { return :no }

  is_s_form = verbs.has_s_ending(key)
  if is_s_form and not clues.follows_noun { return :likely }
  could_go_on = clues.has_more and (is_s_form or not clues.follows_noun or verbs.has_s_ending(next))
  if could_go_on { :unlikely } else { :no }
}

// How likely it is that a verb such as "put", whose past looks like its present, is in the present.
pub fn present_tense(sentence: [Word]) -> Verdict {
  keys = sentence.map(word => word.key)
  if keys.any(key => key is "is" | "are" | "have" | "'re" | "'ve" | "always" | "never") {
    return :yes
  }

  if keys.any(key => classes.is_past(key) or key is "was" | "were" | "last" | "ago") { return :no }
  is_habit = keys.any(key => key is "read" | "every" | "often" | "when" | "whenever")
  if is_habit { :likely } else { :unlikely }
}
