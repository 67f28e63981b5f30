// Who is doing a verb. In "She keeps her head up", an object would have been "herself".
//
// It knows only a few plain shapes of sentence, since a miss costs the coach just a question.

import ./classes { is_name, is_spoken }
import ./lexicon
import ./sentences
import ./verbs
import ./words { Who, Word, key_at }

// Whether the word at `at` directly follows a verb that `who` is doing, or that and its
// preposition.
pub fn follows_verb_of(sentence: [Word], at: Int, who: Who) -> Bool {
  is_done_by(sentence, at - 1, who)
    or is_second_verb_of(sentence, at - 1, who)
    or (has_preposition(sentence, at - 2) and is_done_by(sentence, at - 2, who))
}

// "Her" can be the doer herself in "She checks behind her first" and "She brings with her real
// joy".
fn has_preposition(sentence: [Word], verb: Int) -> Bool {
  match key_at(sentence, verb + 1) {
    "around" | "behind" | "beside" | "near" => false
    "with" => not lexicon.verbs_of_carrying.has(key_at(sentence, verb))
    else => lexicon.prepositions.has(key_at(sentence, verb + 1))
  }
}

// Goes back from verb to verb, as in "She should really try to keep".
fn is_done_by(sentence: [Word], last: Int, who: Who) -> Bool {
  if not is_spoken(sentence, last) { return false }

  var verb = last
  loop {
    (key, lead) = (key_at(sentence, verb), before_adverbs(sentence, verb))
    if is_subject(sentence, lead, who) { return could_have_subject(key) }

    if key_at(sentence, lead) == "to" and could_be_infinitive(key) {
      if not lexicon.verbs_of_trying.has(key_at(sentence, lead - 1)) { return false }
      verb = lead - 1
    } else if sentence.get(lead) is some(helper) and is_helper_of(helper, key) {
      verb = lead
    } else {
      return false
    }
  }
}

// As in "She works hard and keeps", where nobody else has had a verb.
fn is_second_verb_of(sentence: [Word], verb: Int, who: Who) -> Bool {
  (key, joint) = (key_at(sentence, verb), before_adverbs(sentence, verb))
  subject = sentences.body_start(sentence)
  first = classes.skip_adverbs(sentence, subject + 1)
  key_at(sentence, joint) is "and" | "but" | "or"
    and (verbs.has_s_ending(key) or classes.is_past(key))
    and first < joint
    and is_subject(sentence, subject, who)
    and could_have_subject(sentence[first].key)
    and sentence[first + 1..joint].all(
      word => word.is_spoken()
        and not could_have_subject(word.key)
        and not lexicon.sure_conjunctions.has(word.key)
    )
}

fn before_adverbs(sentence: [Word], at: Int) -> Int {
  var before = at - 1
  while classes.is_adverb(key_at(sentence, before)) and not is_name(sentence, before) {
    before -= 1
  }

  before
}

// The word can mean nobody but `who`, and the next verb is its own.
fn is_subject(sentence: [Word], at: Int, who: Who) -> Bool {
  word = sentence.get(at) else return false
  (before, next) = (key_at(sentence, at - 1), key_at(sentence, at + 1))
  if not word.other_senses.is_empty() { return false }
  match word.sense {
    // It isn't in "Coaching Maya taught her patience".
    :name(id, form) =>
      who == :player(id) and not form.is_family() and next != "'s" and opens_clause(sentence, at)
    // Nor in "Players taller than she caused her trouble" and "The coach she had let her rest".
    :pronoun(meant, :subject) => meant == who
      and word.key == "she"
      and (opens_clause(sentence, at)
        or (before is not "than" | "as" and next is not "has" | "had" | "does" | "did"))
    else => false
  }
}

// A lone "and" may only join two people.
fn opens_clause(sentence: [Word], at: Int) -> Bool {
  before = key_at(sentence, at - 1)
  if lexicon.conjunctions.has(before) { return not is_spoken(sentence, at - 2) }
  not is_spoken(sentence, at - 1) or lexicon.sure_conjunctions.has(before)
}

// Whether it has the form of a verb that directly follows "she".
pub fn could_have_subject(key: Str) -> Bool {
  not (classes.is_function_word(key) or classes.is_adverb(key))
    and (verbs.has_s_ending(key)
      or classes.is_past(key)
      or verbs.auxiliary(key) is not none
      or lexicon.same_in_the_past.has(key)
      or lexicon.modals.has(key)
      or key == "'s")
}

fn could_be_infinitive(key: Str) -> Bool {
  not (verbs.has_s_ending(key) or classes.is_function_word(key) or classes.is_adverb(key))
}

// As in "should keep", "has kept" and "is keeping", but not "was given" or "is amazing".
fn is_helper_of(helper: Word, key: Str) -> Bool {
  if not helper.other_senses.is_empty() and helper.key != "'s" { return false }

  // The plural tells whether an "'s" is likelier "is" or "has". It's her verb either way.
  form = match helper.sense {
    :verb(_, forms) => forms.plural
    else => verbs.auxiliary(helper.key)?.plural else helper.key
  }

  if lexicon.forms_of_be.has(form) { return classes.is_known_ing_form(key) }
  match form {
    "have" | "haven't" | "'ve" | "had" | "hadn't" => classes.is_participle(key)
    "do" | "don't" | "did" | "didn't" => could_be_infinitive(key) and classes.is_known_verb(key)
    else => lexicon.modals.has(form) and could_be_infinitive(key)
  }
}
