// The two forms of a verb that depend on its subject, as in "she tries" and "they try".

import ./pronouns { Pronouns }
import ./sentences
import ./words

pub data Verb { singular: Text, plural: Text }

pub fn Verb.after(self, subject: Pronouns) -> Str {
  // "They" takes the plural form even when it means one child.
  claim if subject == :they { result == @plural } else { result == @singular }

  match subject {
    :she | :he => @singular
    :they => @plural
  }
}

const irregular_forms: List<(Text, Text)> = [
  ("is", "are"),
  ("isn't", "aren't"),
  ("was", "were"),
  ("wasn't", "weren't"),
  ("has", "have"),
  ("hasn't", "haven't"),
  ("does", "do"),
  ("doesn't", "don't"),
]

// Two forms that count as one word. The build checks each, so no proof has to go through the list.
type Forms = (Text, Text) where stem(it.0) == stem(it.1) and is_ordinary(it.0) and is_ordinary(it.1)

// These break the rules of spelling below. Of two spellings, the first is the one that's written.
const odd_forms: List<Forms> = [
  ("aches", "ache"),
  ("focuses", "focus"),
  ("refocuses", "refocus"),
  ("tiptoes", "tiptoe"),
  ("toes", "toe"),
  ("unties", "untie"),
  ("solos", "solo"),
  ("skis", "ski"),
  ("demos", "demo"),
  ("radios", "radio"),
  ("videos", "video"),
  ("stomachs", "stomach"),
  ("quizzes", "quiz"),
  ("whizzes", "whiz"),
  ("buses", "bus"),
  ("busses", "bus"),
  ("gases", "gas"),
  ("gasses", "gas"),
  ("focusses", "focus"),
  ("biases", "bias"),
  ("caucuses", "caucus"),
  ("choruses", "chorus"),
]

fn look_up(forms: [(Text, Text)], key: Str) -> Verb? {
  (singular, plural) = try forms.first_where(pair => pair.0 == key or pair.1 == key)
  Verb { singular, plural }
}

// A form of "be", "have" or "do" that changes with its subject.
pub fn auxiliary(key: Str) -> Verb? { look_up(irregular_forms, key) }

// Whichever of the two a sentence has, it counts as the same sentence.
pub spec fn count_alike(one: Str, other: Str) -> Bool {
  one == other or (stem(one) == stem(other) and is_ordinary(one) and is_ordinary(other))
}

fn is_ordinary(key: Str) -> Bool {
  sentences.is_plain_word(key) and words.is_spoken_key(key) and pronouns.pronoun_of(key) is none
}

const are_irregular_forms_alike = irregular_forms.all(
  pair => stem(pair.0) == stem(pair.1) and is_ordinary(pair.0) and is_ordinary(pair.1)
)

// Gives both forms of a verb in the present tense, from either of them.
pub fn conjugate(key: Str) -> Verb {
  claim result.singular == key or result.plural == key
  claim count_alike(result.singular, result.plural)

  prove are_irregular_forms_alike
  if auxiliary(key) is some(verb) { return verb }
  if odd_forms.first_where(pair => pair.0 == key or pair.1 == key) is some((singular, plural)) {
    return Verb { singular, plural }
  }

  verb = if has_s_ending(key) {
    Verb { singular: key, plural: without_s(key) }
  } else {
    Verb { singular: with_s(key), plural: key }
  }

  // Spelling alone would make "his" of "hi" and "has" of "ha". Such a word has no other form.
  if could_be_regular(verb.singular) and could_be_regular(verb.plural) {
    verb
  } else {
    Verb { singular: key, plural: key }
  }
}

// Only a name is made of several words, as "de la Cruz" and "Smith-Jones" are.
const name_joints = ascii_set(" -.")

fn could_be_regular(key: Str) -> Bool {
  is_ordinary(key) and auxiliary(key) is none and key.bytes.find_in(name_joints) is none
}

// Whether it ends as "runs" and "goals" do, and not as "pass" and "focus" do.
pub fn has_s_ending(key: Str) -> Bool {
  key.size > 2 and key.ends_with("s") and not key.ends_with("ss") and not key.ends_with("us")
}

fn takes_es(key: Str) -> Bool {
  ["s", "sh", "ch", "x", "zz", "tz", "o"].any(ending => key.ends_with(ending))
    and not key.ends_with("oo")
}

fn with_s(key: Str) -> Text {
  claim if key.size > 1 { regular_stem(result) == regular_stem(key) }

  if takes_es(key) { return "{key}es" }
  front = key.strip_suffix("y") else return "{key}s"
  if front.bytes.last() is some('a' | 'e' | 'o' | 'u') { "{key}s" } else { "{front}ies" }
}

fn without_s(key: Str) -> Text {
  claim if result.size > 1 { regular_stem(result) == regular_stem(key) }

  if key.size > 4 and key.strip_suffix("ies") is some(front) { return "{front}y" }
  if key.strip_suffix("es") is some(front) and takes_es(front) {
    // "Passes" loses two letters, but "loses" only one.
    if front.ends_with("ss") or not front.ends_with("s") { return front }
  }

  key.trim_suffix("s")
}

const ending_letters = ascii_set("es")

// What both forms of a verb have in common. It's for comparing, and often isn't a word.
pub fn stem(key: Str) -> Text { auxiliary(key)?.plural else regular_stem(key) }

fn regular_stem(key: Str) -> Text {
  front = key.trim_end_chars(ending_letters)
  if front.size < 2 { return key.first_bytes(2) }

  // Only these two double their "z". A wider rule would change stems that answers are saved under.
  if front is "quiz" | "whiz" { return "{front}z" }
  if front.strip_suffix("i") is some(start) { "{start}y" } else { front }
}
