// Text as a list of words, each of which can say what it means in its sentence.

import json { Json }
import unicode
import ./pronouns { Role }
import ./verbs { Verb }

// A pronoun is `unclaimed` when nobody nearby could be the one that it means. `several` is a plural
// "they" that no word nearby stands for, and that may include the player.
pub type Who = player(Int) | outsider | several | unclaimed

// As in "Maximilian", "Maximilian Weber", "Max", "Max Weber", "Weber" and "the Webers".
pub type NameForm = first | full | nickname | familiar | surname | plural
pub NameForm is Json

// Whether it could mean anyone in the family.
pub fn NameForm.is_family(self) -> Bool { self is :surname | :plural }

pub type Sense =
  | plain
  | name(player: Int, form: NameForm)
  | pronoun(who: Who, role: Role)
  | verb(subject: Int, forms: Verb)  // `subject` is the `start` of the pronoun that it agrees with.

// A mark of punctuation is a word too, and so is the "'s" of "she's".
pub data Word {
  start: Int,
  text: Text,
  space: Text = "",  // The white space that follows it.
  key: Text,
  sense: Sense = :plain,
  other_senses: List<Sense> = [],  // What else it could mean, when the sentence leaves that open.
  is_on_purpose: Bool = false,     // The coach has said that it's there on purpose.
}

// Picks out one word of a text, for as long as that word stays as it is.
pub data Mark { start: Int, key: Text }
pub Mark is Json

// The last period of "T.J." is in the word or not, depending on what follows, so it doesn't count.
pub fn Mark.is_on(self, word: Word) -> Bool {
  @start == word.start and @key.trim_suffix(".") == word.key.trim_suffix(".")
}

pub fn Word.senses(self) -> List<Sense> { [@sense] + @other_senses }

// The two are the same apart from their senses.
pub spec fn is_same_word(one: Word, other: Word) -> Bool {
  Word { ..one, sense: other.sense, other_senses: other.other_senses } == other
}

pub spec fn has_sense(word: Word, sense: Sense) -> Bool {
  word.sense == sense or word.other_senses.has(sense)
}

// It's only taken for a pronoun if it's spelled as one, and for a verb whose forms count as it
// does.
pub spec fn is_well_read(word: Word) -> Bool {
  could_mean(word.key, word.sense)
    and every sense in word.other_senses { could_mean(word.key, sense) }
}

spec fn could_mean(key: Str, sense: Sense) -> Bool {
  match sense {
    :plain | :name(_, _) => true
    :pronoun(_, _) => pronouns.pronoun_of(key) is not none
    :verb(_, forms) => (verbs.count_alike(key, forms.singular)
        and verbs.count_alike(key, forms.plural))
      or (is_verb_ending(key) and is_verb_ending(forms.singular) and is_verb_ending(forms.plural))
  }
}

spec fn is_verb_ending(key: Str) -> Bool { key is "'s" | "'re" | "'ve" }

// The same word with no sense, so that retelling leaves it alone.
pub fn Word.unread(self) -> Word { Word { ..self, sense: :plain, other_senses: [] } }

pub fn Word.end(self) -> Int { @start + @text.size }

pub fn Word.could_be_name(self) -> Bool {
  @sense is :name(_, _) or @other_senses.any(sense => sense is :name(_, _))
}

// Whether it's a pronoun, or could be a name.
pub fn Word.is_person(self) -> Bool { @could_be_name() or pronouns.pronoun_of(@key) is not none }

// Both are names or pronouns, or else they're one word or two forms of one verb.
pub spec fn are_alike(one: Word, other: Word) -> Bool {
  one.is_person() == other.is_person()
    and (one.is_person()
      or verbs.count_alike(one.key, other.key)
      or (is_verb_ending(one.key) and is_verb_ending(other.key)))
}

pub fn Word.is_spoken(self) -> Bool { is_spoken_key(@key) }

// False for punctuation, and for an ending such as "'s".
pub fn is_spoken_key(key: Str) -> Bool { key.chars.any(is_word_char) and not key.starts_with("'") }

// As "7" and "5th" do.
pub fn starts_with_digit(key: Str) -> Bool { key.bytes.first() is some(first) and first.is_digit() }

pub fn Word.is_capitalized(self) -> Bool { starts_upper(@text) }

pub fn starts_upper(text: Str) -> Bool {
  var rest = text
  rest.next_char() is some(first) and unicode.is_upper(first)
}

// The key at a position that may be past either end.
pub fn key_at(words: [Word], at: Int) -> Str { words.get(at)?.key else "" }

// A word's spelling without its capitals, accents or curly apostrophes.
pub fn key_of(text: Str) -> Text {
  if text.bytes.all(byte => byte < 128) { return text.lower_ascii() }

  var key = ""
  for c in unicode.nfd(unicode.lower(text)).chars {
    if unicode.mark_category(c) is none {
      key.push_char(if c == '’' { '\'' } else { c })
    }
  }

  key
}

fn is_word_char(c: Char) -> Bool {
  unicode.is_letter(c) or c.is_digit() or unicode.mark_category(c) is not none
}

pub fn is_blank(c: Char) -> Bool { c.is_space() or c == '\u{a0}' }

// The size of the word that `text` starts with, which is 0 if it starts with a space.
fn first_word_size(text: Str, follows_word: Bool) -> Int {
  var size = unicode.split_prefix_where(text, is_word_char).0.size
  if size == 0 {
    ending = apostrophe_and_letters(text)
    if follows_word and is_contraction(ending) { return ending.size }
    return if text.first_chars(1).chars.all(is_blank) { 0 } else { text.first_chars(1).size }
  }

  // An apostrophe stays inside "don't" and "O'Neil".
  inner = apostrophe_and_letters(text[size..])
  if is_contraction(inner) { size } else { size + inner.size }
}

fn apostrophe_and_letters(text: Str) -> Str {
  rest = text.strip_prefix("'") else text.strip_prefix("’") else return ""
  (letters, after) = unicode.split_prefix_where(rest, is_word_char)
  if letters.is_empty() { "" } else { text[..text.size - after.size] }
}

fn is_contraction(ending: Str) -> Bool {
  key_of(ending) is "'s" | "'re" | "'ve" | "'ll" | "'d" | "'m"
}

// Nothing is lost: space at the very start follows an empty word.
pub fn split(text: Str) -> List<Word> {
  claim every word in result { word.sense == :plain and word.other_senses.is_empty() }

  var words = List<Word>(), start = 0
  while start < text.size {
    follows_word = words.last() is some(last) and last.space.is_empty()
    spelling = text[start..start + first_word_size(text[start..], follows_word)]
    space = unicode.split_prefix_where(text[start + spelling.size..], is_blank).0
    words.push(Word { start, text: spelling, space, key: key_of(spelling) })
    start += spelling.size + space.size
  }

  words
}

pub spec fn spelled(words: [Word]) -> [u8] {
  words.flat_map(word => word.text.bytes + word.space.bytes)
}

pub fn joined(words: [Word]) -> Text {
  claim result == spelled(words)

  var text = ""
  for word in words { text.add("{word.text}{word.space}") }
  text
}
