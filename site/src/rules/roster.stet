// Reads a list of players as a coach might paste it, such as `7. Maximilian "Max" Weber, he/him`.

import unicode
import ../english/person { Person }
import ../english/pronouns { Pronouns }

const separators = ascii_set(",;()")
const numbering = ascii_set("0123456789.#-")
const quotes: List<Text> = ["\"", "“", "”"]

// Pronouns are never guessed from a name, so a player who's listed without any gets "they".
pub fn read_roster(text: Str) -> List<Person> {
  var people = List<Person>()
  for line in text.lines() {
    first_on_line = people.size
    for field in evenly_spaced(line).replace(" / ", "/").split_in(separators) {
      var parts = field.words().list().filter(has_letter).map(without_trimmings)
      if people.size > first_on_line and parts is [only] and is_later_form(only) { continue }

      stated = pronouns_in(parts.last() else continue, is_alone: parts.size == 1)
      if stated is not none { _ = parts.pop() }
      if person_named(parts, people.size) is some(person) { people.push(person) }
      if stated is some(set) and people.size > first_on_line {
        people[people.size - 1].pronouns = set
      }
    }
  }

  people
}

pub fn has_letter(text: Str) -> Bool { text.chars.any(unicode.is_letter) }

// A list that's copied from a web page often has no-break spaces.
fn evenly_spaced(line: Str) -> Text { unicode.words(line).map(word => Text(word)).join(" ") }

// As in "7.Maya" and "Okafor:".
fn without_trimmings(part: Str) -> Str { part.trim_start_chars(numbering).trim_suffix(":") }

// The "her" of "she, her".
fn is_later_form(part: Str) -> Bool {
  pronouns.pronoun_of(part.trim_suffix(".").lower_ascii()) is some((_, role)) and role != :subject
}

// "Lily He" has a surname, and "Lily he" and "Lily, He" have pronouns.
fn pronouns_in(part: Str, is_alone: Bool) -> Pronouns? {
  if part == "He" and not is_alone { return none }
  Pronouns.from_name(part.cut('/').0.trim_suffix(".").lower_ascii())
}

fn person_named(parts: [Str], id: Int) -> Person? {
  (start, end) = quotation_in(parts)
  names = parts[..start].list() + parts[end..].list()
  name = try names.first()
  var nickname = parts[start..end].map(part => Text(part)).join(" ")
  for quote in quotes { nickname = nickname.replace(quote, "") }
  Person {
    id,
    name,
    surname: names[1..].map(part => Text(part)).join(" "),
    nickname,
    pronouns: :they,
  }
}

// The parts that are in quotes. A quote that's never closed takes just one.
fn quotation_in(parts: [Str]) -> (Int, Int) {
  start = parts.find_where(part => quotes.any(quote => part.starts_with(quote))) else return (0, 0)
  more = parts[start..].find_where(part => quotes.any(quote => part.ends_with(quote))) else 0
  (start, start + more + 1)
}
