// Reads a list of players as a coach might paste it, such as `7. Maximilian "Max" Weber, he/him`.

import unicode
import ../english/person { Person }
import ../english/pronouns { Pronouns }

const separators = ascii_set(",;()")
const quotes: List<Text> = ["\"", "“", "”"]

// Pronouns are never guessed from a name, so a player who's listed without any gets "they".
pub fn read_roster(text: Str) -> List<Person> {
  var people = List<Person>()
  for line in text.lines() {
    first_on_line = people.size
    for field in line.split_in(separators) {
      var parts = field.words().list().filter(has_letter)
      stated = pronouns_in(parts.last() else continue, is_alone: parts.size == 1)
      if stated is not none { _ = parts.pop() }
      if person_named(parts, people.size) is some(person) { people.push(person) }
      if stated is some(set) and people.size > first_on_line {
        people[people.size - 1].pronouns = set
      }
    }
  }

  people
}

pub fn has_letter(text: Str) -> Bool { text.chars.any(unicode.is_letter) }

// "Lily He" has a surname, and "Lily he" and "Lily, He" have pronouns.
fn pronouns_in(part: Str, is_alone: Bool) -> Pronouns? {
  if part == "He" and not is_alone { return none }
  Pronouns.from_name(part.cut('/').0.lower_ascii())
}

fn person_named(parts: [Str], id: Int) -> Person? {
  names = parts.filter(part => not is_quoted(part))
  name = try names.first()
  var nickname = Text(parts.first_where(is_quoted) else "")
  for quote in quotes { nickname = nickname.replace(quote, "") }
  Person {
    id,
    name,
    surname: names[1..].map(part => Text(part)).join(" "),
    nickname,
    pronouns: :they,
  }
}

fn is_quoted(part: Str) -> Bool { quotes.any(quote => part.starts_with(quote)) }
