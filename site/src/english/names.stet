// Finds the players' names among a note's words.

import ./lexicon
import ./person { Person }
import ./words { NameForm, Word, key_at }

// One way of writing a name, which may be several words, as "Anne-Marie" and "T.J." are.
data Spelling { keys: List<Text>, player: Int, form: NameForm }

// Everyone who might be named in a note.
pub type Cast { pub readonly people: List<Person>, by_first_key: Map<Text, List<Spelling>> }

pub fn Cast.new(people: [Person]) -> Cast {
  spellings = people.flat_map(spellings_of).sorted_by(spelling => -spelling.keys.size)
  Cast { people: people.list(), by_first_key: spellings.group_by(spelling => spelling.keys[0]) }
}

pub fn Cast.person(self, id: Int) -> Person? { @people.first_where(person => person.id == id) }

fn spellings_of(person: Person) -> List<Spelling> {
  var spellings = List<Spelling>()
  for form in NameForm.all {
    keys = words.split(person.called(form)).map(word => word.key)
    if keys.is_empty() or spellings.any(other => other.keys == keys) { continue }
    spellings.push(Spelling { keys, player: person.id, form })
  }

  spellings
}

// Makes each name one word. A name that two players share is taken to be the note's owner.
pub fn Cast.mark_names(self, all: [Word], owner: Int) -> List<Word> {
  claim every word in result {
    all.has(word) or (word.sense is :name(_, _) and word.other_senses.is_empty())
  }

  var marked = List<Word>(), at = 0
  while at < all.size {
    spelling = @spelling_at(all, at, owner) else {
      marked.push(all[at])
      at += 1
      continue
    }

    end = name_end(all, at, spelling)
    marked.push(merged(all[at..end], spelling))
    at = end
  }

  marked
}

fn Cast.spelling_at(self, all: [Word], at: Int, owner: Int) -> Spelling? {
  candidates = try @by_first_key.get(all[at].key)
  candidates
    .filter(spelling => is_spelled_at(all, at, spelling) and is_meant(all, at, spelling))
    .min_by(spelling => (-spelling.keys.size, spelling.form == :surname, spelling.player != owner))
}

fn is_spelled_at(all: [Word], at: Int, spelling: Spelling) -> Bool {
  found = all.slice(at, at + spelling.keys.size) else return false
  found.map(word => word.key) == spelling.keys and not found[..found.size - 1].any(ends_line)
}

fn ends_line(word: Word) -> Bool { word.space.has('\n') }

// Tells Grace from "with grace", Hope from "Hope you rest" and May from "in May".
fn is_meant(all: [Word], at: Int, spelling: Spelling) -> Bool {
  (key, before, after) = (key_at(all, at), key_at(all, at - 1), key_at(all, at + 1))
  if spelling.form == :surname {
    title = if before == "." { key_at(all, at - 2) } else { before }
    is_name_like = all[at].is_capitalized() or spelling.keys.size > 1  // As "de la Cruz" is.
    return is_name_like and lexicon.before_surnames.has(title)
  }

  if spelling.keys.size > 1 or (key.size > 1 and not lexicon.everyday_names.has(key)) {
    return true
  }

  if not all[at].is_capitalized() { return false }
  if lexicon.months.has(key) and lexicon.before_months.has(before) { return false }

  starts_sentence = before is "" | "." | "!" | "?" or ends_line(all[at - 1])
  takes_object = lexicon.determiners.has(after)
    or lexicon.subject_pronouns.has(after)
    or after is "to" | "him" | "them" | "hers" | "theirs"
  not (starts_sentence and takes_object)
}

// The last period of "T.J." is left outside the name when it also ends the sentence.
fn name_end(all: [Word], at: Int, spelling: Spelling) -> Int {
  end = at + spelling.keys.size
  if spelling.keys.size == 1 or all[end - 1].key != "." { return end }
  goes_on = all.get(end) is some(next) and not next.is_capitalized() and not ends_line(all[end - 1])
  if goes_on { end } else { end - 1 }
}

fn merged(parts: [Word], spelling: Spelling) -> Word {
  space = parts[parts.size - 1].space
  whole = words.joined(parts)
  text = whole.trim_suffix(space)
  sense = words.Sense.name(spelling.player, spelling.form)
  Word { start: parts[0].start, text, space, key: words.key_of(text), sense }
}
