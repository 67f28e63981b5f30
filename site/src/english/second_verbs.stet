// Finds the later verbs that share a subject, as in "She runs hard, passes well and never quits."
//
// English often leaves these open: "passes" is a noun in "She makes runs and passes". Such a word
// gets the likelier sense, and keeps the other for the coach to choose.

import ./classes { is_name, is_spoken, skip_adverbs }
import ./lexicon
import ./possible_second_verbs
import ./pronouns { Pronouns }
import ./tenses
import ./verbs
import ./verdicts { Verdict, is_settled, settle }
import ./words { Sense, Word, has_sense, is_same_word, is_well_read, key_at }

// What lies between a subject's latest verb and the word that's being judged.
data Stretch {
  last_verb: Int,
  has_infinitive: Bool,  // In "they love to run and pass", "pass" goes with "to".
  has_rival: Bool,       // Another subject could own the verb.
  is_remote: Bool,       // The subject's own clause seems to be over, or has no usual order.
}

// `first_verb` is none if no verb follows the pronoun, as in "Not only is she quick".
pub fn mark(
  edit marked: List<Word>,
  sentence: [Word],
  subject: Int,
  first_verb: Int?,
  set: Pronouns,
) {
  require marked.size == sentence.size
  claim marked.size == sentence.size
  claim every at, word in old marked { is_settled(word, marked[at]) }

  // No guess drops a word that was found.
  claim every at, word in marked {
    if possible_second_verbs.is_found(sentence, at, first_verb else subject, subject, set) {
      has_sense(word, :verb(sentence[subject].start, verbs.conjugate(word.key)))
    }
  }

  first = first_verb else subject
  has_rival = is_in_inner_clause(sentence, subject)
  var stretch = Stretch {
    last_verb: first,
    has_infinitive: false,
    has_rival,
    is_remote: first_verb is none,
  }

  var judged = Map<Int, Verdict>()
  for at in first..sentence.size {
    invariant every done in first..at {
      if possible_second_verbs.joint_at(sentence, done, subject) is not none {
        every found in possible_second_verbs.after(sentence, done, set) { judged.has(found) }
      }
    }

    note_word(edit stretch, sentence, at)
    joint = possible_second_verbs.joint_at(sentence, at, subject) else continue
    for candidate in possible_second_verbs.after(sentence, at, set) {
      if joint == :firm and not stretch.is_remote and candidate == skip_adverbs(sentence, at + 1) {
        verdict = judge(sentence, at, candidate, stretch, set)
        judged[candidate] = verdict
        if verdict == :yes { stretch.last_verb = candidate }
      } else if not judged.has(candidate) {
        judged[candidate] = :unlikely
      }
    }
  }

  for at, verdict in judged { settle(edit marked[at], sentence[subject].start, verdict) }
}

// In "Maya runs when she can and never complains", it's Maya who never complains.
fn is_in_inner_clause(sentence: [Word], subject: Int) -> Bool {
  opener = key_at(sentence, subject - 1)
  (lexicon.subordinators.has(opener) or opener is "as" | "before" | "after" | "than")
    and any at in 0..subject {
      is_name(sentence, at) or sentence[at].key is "she" | "he" | "they"
    }
}

// "…and I love it" has a subject of its own.
fn starts_new_clause(sentence: [Word], at: Int) -> Bool {
  lexicon.conjunctions.has(sentence[at].key)
    and lexicon.subject_pronouns.has(key_at(sentence, at + 1))
}

fn note_word(edit stretch: Stretch, sentence: [Word], at: Int) {
  (key, next) = (key_at(sentence, at), key_at(sentence, at + 1))
  takes_infinitive = lexicon.modals.has(key)
    or key is "don't" | "doesn't"
    or (key == "to" and not classes.starts_object(sentence, at + 1))
    or (key is "help" | "make" | "let"
      and (lexicon.object_pronouns.has(next) or lexicon.groups.has(next)))
  if takes_infinitive { stretch.has_infinitive = true }

  opens_clause = lexicon.subordinators.has(key)
    or key is "i" | "we" | "you"
    or (lexicon.conjunctions.has(key) and is_name(sentence, at + 1))
    or (key == "," and lexicon.conjunctions.has(next) and classes.starts_object(sentence, at + 2))
  if opens_clause { stretch.has_rival = true }
  if key is ";" | ":" or starts_new_clause(sentence, at) { stretch.is_remote = true }
}

fn is_in_list(sentence: [Word], joint: Int) -> Bool {
  sentence[joint..].any(word => lexicon.conjunctions.has(word.key) or word.key == "&")
}

fn judge(sentence: [Word], joint: Int, at: Int, stretch: Stretch, set: Pronouns) -> Verdict {
  key = sentence[at].key
  if seems_other_kind(sentence, at) or could_lead_subject(sentence, at) { return :unlikely }

  // "Always" comes before a verb, except in "They are kind and always upbeat".
  is_finite = verbs.auxiliary(key) is not none
    or (key_at(sentence, at - 1) is "never" | "always"
      and (is_usual_verb(key) or not follows_are(sentence, stretch)))
  verdict = if is_finite { Verdict.yes } else { judge_by_neighbors(sentence, joint, at, stretch) }

  // "They had a great year, keep it up!" may be two sentences run together.
  if not is_in_list(sentence, joint) {
    return if set == :they or verdict == :unlikely { :unlikely } else { :likely }
  }

  if set == :they and stretch.has_infinitive {
    if not is_finite { return :unlikely }
    if verbs.auxiliary(key) is none { return :likely }
  }

  if not stretch.has_rival { return verdict }
  is_describing = sentence[..at].any(word => word.key is "who" | "which")
  if verdict == :unlikely or is_describing or is_after_name(sentence, joint) {
    :unlikely
  } else {
    :likely
  }
}

fn is_after_name(sentence: [Word], joint: Int) -> Bool {
  subject =
    sentence[..joint].find_last_where(word => word.key is "she" | "he" | "they") else return false
  is_in_inner_clause(sentence, subject) and any at in 0..subject { is_name(sentence, at) }
}

// As in "…and up the wing", "…and thank you" and "They tried hard and hit the post".
fn seems_other_kind(sentence: [Word], at: Int) -> Bool {
  key = sentence[at].key
  classes.is_function_word(key)
    or lexicon.modals.has(key)
    or (key, key_at(sentence, at + 1)) is ("thank", "you")
    or (lexicon.same_in_the_past.has(key) and tenses.hint_in(sentence) == :past)
}

// As in "…and so is Leo" and "…and now is the time".
fn could_lead_subject(sentence: [Word], at: Int) -> Bool {
  forms = verbs.auxiliary(sentence[at].key) else return false
  match key_at(sentence, at - 1) {
    "so" | "neither" | "nor" => true
    "now" => forms.singular == "is" and classes.starts_object(sentence, at + 1)
    else => false
  }
}

fn follows_are(sentence: [Word], stretch: Stretch) -> Bool {
  sentence[stretch.last_verb].key is "are" | "were" | "'re"
}

fn is_usual_verb(key: Str) -> Bool {
  classes.is_known_verb(key) and not lexicon.verbs_or_adjectives.has(key)
}

fn judge_by_neighbors(sentence: [Word], joint: Int, at: Int, stretch: Stretch) -> Verdict {
  (key, next) = (key_at(sentence, at), key_at(sentence, at + 1))

  // The word is a noun in "…and passes are crisp" and "…and bags of heart", but not in "…and thinks
  // of others".
  if verbs.auxiliary(next) is not none or next is "of" | "will" | "can" {
    return if lexicon.verbs.has(verbs.conjugate(key).plural) { :likely } else { :unlikely }
  }

  clues = Clues {
    follows_verb: stretch.last_verb == joint - 1,
    follows_noun: at == joint + 1 and could_be_noun(sentence, joint - 1),
    follows_plural: verbs.has_s_ending(key_at(sentence, joint - 1)),
    follows_are: follows_are(sentence, stretch),
    has_object: classes.starts_object(sentence, at + 1) and not lexicon.time_openers.has(next),
    is_described: classes.describes_verb(next),
    has_more: is_spoken(sentence, at + 1) and not classes.is_function_word(next),
  }

  if classes.is_known_verb(key) { judge_known(key, clues) } else { judge_unknown(key, next, clues) }
}

data Clues {
  follows_verb: Bool,    // She runs and passes.
  follows_noun: Bool,    // She makes runs and passes.
  follows_plural: Bool,  // She collects cones and pinnies.
  follows_are: Bool,     // They are brave and calm.
  has_object: Bool,      // …and passes the ball.
  is_described: Bool,    // …and passes well.
  has_more: Bool,        // …and takes risks.
}

fn could_be_noun(sentence: [Word], at: Int) -> Bool {
  key = sentence[at].key
  not (is_name(sentence, at) or lexicon.object_pronouns.has(key) or classes.describes_verb(key))
}

fn judge_known(key: Str, clues: Clues) -> Verdict {
  if clues.follows_verb or clues.has_object { return :yes }
  if clues.follows_are and lexicon.verbs_or_adjectives.has(key) { return :unlikely }
  if clues.is_described or not clues.follows_noun { return :yes }
  if lexicon.verbs.has(verbs.conjugate(key).plural) { return :yes }
  if clues.has_more { :likely } else { :unlikely }
}

fn judge_unknown(key: Str, next: Str, clues: Clues) -> Verdict {
  if clues.follows_verb and not clues.follows_are {
    return if clues.has_more and not clues.is_described { :likely } else { :yes }
  }

  if clues.has_object { return :likely }
  if clues.follows_are or lexicon.groups.has(key) { return :unlikely }
  if clues.is_described { return :likely }

  stands_out =
    not clues.follows_noun or (not clues.follows_plural and lexicon.prepositions.has(next))
  if verbs.has_s_ending(key) and stands_out { :likely } else { :unlikely }
}
