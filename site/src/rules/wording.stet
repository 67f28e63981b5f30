// What's left of a sentence when it doesn't matter whom it's about. Two sentences count as the same
// when they have the same wording.
//
// Each word is judged alone. So however the grammar reads a sentence, and even if it guesses wrong,
// changing a name or a pronoun can't change the wording.

import ../english/leading_names
import ../english/person { Person }
import ../english/pronouns
import ../english/retelling
import ../english/verbs
import ../english/words { NameForm, Who, Word, are_alike, is_well_read }

// The stems of everyone's names.
pub type Names { stems: Set<Text> }

pub fn Names.new(people: [Person]) -> Names {
  // A plural has its surname's stem, unless it's spelled like a verb, as that of "Ha" is.
  forms = NameForm.all.filter(form => form != :plural)
  spellings = people.flat_map(person => forms.map(form => person.called(form)))
  Names { stems: Set.of(spellings.map(name => verbs.stem(words.key_of(name)))) }
}

// None for a name, a pronoun or punctuation.
pub fn gist(word: Word, names: Names) -> Text? {
  if word.is_person() { return none }
  gist_of_key(word.key, names)
}

// The "'s" of "Maya's" is left out, since "her" has none. So is a name that was read as a word.
fn gist_of_key(key: Str, names: Names) -> Text? {
  if not words.is_spoken_key(key) and key is not "'ll" | "'d" { return none }
  stem = verbs.stem(key)
  if names.stems.has(stem) { none } else { stem }
}

pub fn wording_of(sentence: [Word], names: Names) -> List<Text> {
  claim result == without_people(sentence).filter_map(key => gist_of_key(key, names))
  claim result == sentence.filter_map(word => gist(word, names))

  var wording = List<Text>()
  for at, word in sentence {
    invariant wording == without_people(sentence[..at]).filter_map(key => gist_of_key(key, names))
    invariant wording == sentence[..at].filter_map(word => gist(word, names))

    if gist(word, names) is some(found) { wording.push(found) }
  }

  wording
}

spec fn without_people(sentence: [Word]) -> [Text] {
  sentence
    .filter(word => not word.could_be_name() and pronouns.pronoun_of(word.key) is none)
    .map(word => word.key)
}

// If two sentences are spelled alike once their names and pronouns are struck out, they're the
// same.
pub proof fn people_never_matter(one: [Word], other: [Word], names: Names) {
  require without_people(one) == without_people(other)
  claim wording_of(one, names) == wording_of(other, names)
}

// So are two whose other words differ only in verb endings, whatever their punctuation.
pub proof fn verb_endings_never_matter(one: [Word], other: [Word], names: Names) {
  spec (ours, theirs) = (said_in(one), said_in(other))

  require ours.size == theirs.size, every at, key in ours { verbs.count_alike(key, theirs[at]) }

  claim wording_of(one, names) == wording_of(other, names)
}

spec fn said_in(sentence: [Word]) -> [Text] {
  without_people(sentence).filter(key => words.is_spoken_key(key) or key is "'ll" | "'d")
}

// A borrowed sentence has the wording of its source, whoever it's for. `read_text` claims that its
// words are well read, and `choose` that they stay so whatever the coach answers.
pub proof fn adapting_keeps_wording(passage: [Word], from: Who, to: Person, names: Names) {
  require every word in passage { is_well_read(word) }
  require retelling.adapted(passage, from, to) returns _

  spec adapted = retelling.adapted(passage, from, to)
  claim wording_of(adapted, names) == wording_of(passage, names)

  prove every at, word in passage { gist(word, names) == gist(adapted[at], names) }
}

// It has that wording too with a pronoun in place of its first name.
pub proof fn shortening_keeps_wording(before: [Word], after: [Word], who: Who, names: Names) {
  require leading_names.is_shortened(before, after, who)
  require every word in before { is_well_read(word) }

  claim wording_of(after, names) == wording_of(before, names)

  prove every at, word in before { gist(word, names) == gist(after[at], names) }
}
