// Where one sentence ends and the next begins.

import ./pronouns
import ./words { Word, key_at }

// Every word is in exactly one sentence. A line break always ends one.
pub fn split(words: [Word]) -> List<List<Word>> {
  claim result.flat_map(sentence => sentence) == words

  var sentences = List<List<Word>>(), start = 0
  for at in 0..words.size {
    invariant 0 <= start <= at and (at < words.size or start == at)
    invariant sentences.flat_map(sentence => sentence) == words[..start]

    if at == words.size - 1 or ends_after(words, at) {
      sentences.push(words[start..at + 1].list())
      start = at + 1
    }
  }

  sentences
}

fn ends_after(words: [Word], at: Int) -> Bool {
  if words[at].space.has('\n') { return true }
  if words[at].space.is_empty() { return is_run_on(words, at) }

  var stop = at
  while key_at(words, stop) is "\"" | "”" | "'" | ")" { stop -= 1 }
  goes_on = is_continued_by(
    words[at + 1],
    after_period: key_at(words, stop) == "." and key_at(words, stop - 1) != ".",
  )
  match key_at(words, stop) {
    "." if is_abbreviation(key_at(words, stop - 1)) => false
    "." if key_at(words, stop - 1) is "." | "etc" | "jr" => not goes_on
    "…" => not goes_on
    // This keeps a quotation in its sentence, as in: She shouts "Mine!" and wins it.
    "." | "!" | "?" => stop == at or not goes_on
    else => false
  }
}

// A name always has a capital, so that says nothing. A pronoun is treated as a name is, or else
// swapping one for the other could cut a sentence in two.
fn is_continued_by(next: Word, after_period: Bool) -> Bool {
  is_person = next.sense is :name(_, _) or pronouns.pronoun_of(next.key) is not none
  if is_person { not after_period } else { not next.is_capitalized() }
}

// A space was forgotten, as in "She scored.We won."
fn is_run_on(words: [Word], at: Int) -> Bool {
  before = key_at(words, at - 1)
  words[at].key is "." | "!" | "?"
    and before.size > 1
    and not is_abbreviation(before)
    and words[at + 1].is_capitalized()
}

// A lone "g" or "e" is the end of "e.g." or "i.e."
fn is_abbreviation(key: Str) -> Bool {
  key is "mr" | "mrs" | "ms" | "mx" | "dr" | "st" | "vs" | "g" | "e"
}
