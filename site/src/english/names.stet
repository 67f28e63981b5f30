// Finds the players' names among a note's words.

import ./lexicon
import ./person { Person }
import ./words { NameForm, Sense, Word, is_well_read, key_at }

// One way of writing a name, which may be several words, as "Anne-Marie" and "T.J." are.
data Spelling { keys: List<Text>, is_capitalized: Bool, player: Int, form: NameForm }

// How likely it is that words which are spelled as a name are one. Unless that's sure, they get
// both senses, so that the coach is asked before they're replaced or left behind.
type Odds = sure | likely | unlikely

data Match { spelling: Spelling, odds: Odds }

// Everyone who might be named in a note.
pub type Cast { pub readonly people: List<Person>, by_first_key: Map<Text, List<Spelling>> }

pub fn Cast.new(people: [Person]) -> Cast {
  spellings = people.flat_map(spellings_of).sorted_by(spelling => -spelling.keys.size)
  Cast { people: people.list(), by_first_key: spellings.group_by(spelling => spelling.keys[0]) }
}

pub fn Cast.person(self, id: Int) -> Person? { @people.first_where(person => person.id == id) }

fn spellings_of(person: Person) -> List<Spelling> {
  var spellings = List<Spelling>()
  for form in NameForm.all {
    name = person.called(form)
    keys = words.split(name).map(word => word.key)
    if keys.is_empty() or spellings.any(other => other.keys == keys) { continue }
    spellings.push(Spelling {
      keys,
      is_capitalized: words.starts_upper(name),
      player: person.id,
      form,
    })
  }

  spellings
}

// The owner only settles which of two namesakes a name means. Where all that matters is which words
// are names, pass this, which is no player's id.
pub const nobody = 0

// The words of a text in the owner's note, with its names marked.
pub fn Cast.words_in(self, text: Str, owner: Int) -> List<Word> {
  @mark_names(words.split(text), owner)
}

// Makes each name one word. A name that two players share is taken to be the note's owner. In
// anyone else's note it could be either.
pub fn Cast.mark_names(self, all: [Word], owner: Int) -> List<Word> {
  claim every word in result { all.has(word) or is_well_read(word) }

  var marked = List<Word>(), at = 0
  while at < all.size {
    found = @match_at(all, at, owner) else {
      marked.push(all[at])
      at += 1
      continue
    }

    end = name_end(all, at, found.spelling)
    marked.push(merged(all[at..end], @senses_of(found, owner)))
    at = end
  }

  marked
}

fn Cast.match_at(self, all: [Word], at: Int, owner: Int) -> Match? {
  candidates = try @by_first_key.get(all[at].key)
  candidates
    .filter(spelling => is_spelled_at(all, at, spelling))
    .filter_map(spelling => {
      odds = try odds_of(all, at, spelling)
      is_doubted = odds == :sure and could_be_date_or_coach(all, at, spelling.form)
      Match { spelling, odds: if is_doubted { :likely } else { odds } }
    })
    .min_by(
      found => (
        found.odds == :unlikely,
        -found.spelling.keys.size,
        found.spelling.form.is_family(),
        found.spelling.player != owner,
      )
    )
}

// The likeliest comes first.
fn Cast.senses_of(self, found: Match, owner: Int) -> List<Sense> {
  best = found.spelling
  namesakes = if best.player == owner { [best] } else { @spelled_like(best) }
  names = namesakes.map(spelling => Sense.name(spelling.player, spelling.form))
  match found.odds {
    :sure => names
    :likely => names + [:plain]
    :unlikely => [Sense.plain] + names
  }
}

fn Cast.spelled_like(self, spelling: Spelling) -> List<Spelling> {
  @by_first_key[spelling.keys[0]].filter(
    other => other.keys == spelling.keys and other.form.is_family() == spelling.form.is_family()
  )
}

fn is_spelled_at(all: [Word], at: Int, spelling: Spelling) -> Bool {
  found = all.slice(at, at + spelling.keys.size) else return false
  found.map(word => word.key) == spelling.keys and not found[..found.size - 1].any(ends_line)
}

fn ends_line(word: Word) -> Bool { word.space.has('\n') }

// Tells Grace from "with grace", Hope from "Hope you rest" and May from "in May". Only a word that
// has no capital is ever ruled out.
fn odds_of(all: [Word], at: Int, spelling: Spelling) -> Odds? {
  (key, before, after) = (key_at(all, at), key_at(all, at - 1), key_at(all, at + 1))
  if spelling.form.is_family() {
    if spelling.keys.size == 1 and not all[at].is_capitalized() { return none }
    title = if before == "." { key_at(all, at - 2) } else { before }
    return if lexicon.before_surnames.has(title) { :sure } else { :unlikely }
  }

  if spelling.keys.size > 1 { return :sure }
  if key.size > 1 and not lexicon.everyday_names.has(key) {
    // No list has every name that's also a word, so "leo" is treated as "long" has to be.
    return if spelling.is_capitalized and not all[at].is_capitalized() { :likely } else { :sure }
  }

  if not all[at].is_capitalized() { return none }
  if lexicon.calendar_names.has(key) {
    if lexicon.before_dates.has(before) { return :unlikely }
    if lexicon.before_dates_or_names.has(before) { return :likely }
  }

  starts_sentence = before is "" | "." | "!" | "?" or ends_line(all[at - 1])
  takes_object = lexicon.determiners.has(after)
    or lexicon.subject_pronouns.has(after)
    or after is "to" | "him" | "them" | "hers" | "theirs"
  if not (starts_sentence and takes_object) or ends_line(all[at]) { return :sure }
  if lexicon.opening_words.has(key) or key.size == 1 { :unlikely } else { :likely }
}

// Whether a word that's been read as a possible name stands where a date or the coach's name would.
pub fn is_date_or_coach(passage: [Word], at: Int) -> Bool {
  passage[at].senses()
    .any(sense => sense is :name(_, form) and could_be_date_or_coach(passage, at, form))
}

// As in "June 5", "Summer 2027" and "Coach Park".
fn could_be_date_or_coach(all: [Word], at: Int, form: NameForm) -> Bool {
  key = all[at].key
  is_time_of_year = lexicon.times_of_year.has(key) or lexicon.short_months.has(key)
  (is_time_of_year and form is not :full | :familiar and has_number_beside(all, at))
    or (form.is_family() and key_at(all, at - 1) == "coach" and not ends_line(all[at - 1]))
}

// There may be a joint between, as in "June the 5th" and "5-June".
fn has_number_beside(all: [Word], at: Int) -> Bool {
  next = key_at(all, at + 1)
  has_joint =
    next is "the" | "," | "-" | "/" or (next == "." and lexicon.short_months.has(all[at].key))
  after = at + (if has_joint { 2 } else { 1 })
  before = at - (if key_at(all, at - 1) is "of" | "-" | "/" { 2 } else { 1 })
  (is_number(key_at(all, after)) and not all[at..after].any(ends_line))
    or (is_number(key_at(all, before)) and not all[before..at].any(ends_line))
}

fn is_number(key: Str) -> Bool {
  words.starts_with_digit(key) or lexicon.spelled_numbers.has(key)
}

// The last period of "T.J." is left outside the name when it also ends the sentence.
fn name_end(all: [Word], at: Int, spelling: Spelling) -> Int {
  end = at + spelling.keys.size
  if spelling.keys.size == 1 or all[end - 1].key != "." { return end }
  goes_on = all.get(end) is some(next) and not next.is_capitalized() and not ends_line(all[end - 1])
  if goes_on { end } else { end - 1 }
}

fn merged(parts: [Word], senses: [Sense]) -> Word {
  space = parts[parts.size - 1].space
  whole = words.joined(parts)
  text = whole.trim_suffix(space)
  Word {
    start: parts[0].start,
    text,
    space,
    key: words.key_of(text),
    sense: senses[0],
    other_senses: senses[1..].list(),
  }
}
