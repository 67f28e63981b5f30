// Where one sentence ends and the next begins.

import ./lexicon
import ./words { Word, are_alike }

// All that matters about a word here. Names and pronouns are all one kind, or else swapping one for
// another could cut a sentence in two.
type Kind =
  | person
  | closer
  | period
  | stop
  | ellipsis
  | abbreviation
  | tail
  | month
  | no
  | preposition
  | letter(Text)  // Or any other key of one byte.
  | word

type Initial = capital | small | digit | other
data Cue { kind: Kind, initial: Initial, has_space: Bool, ends_line: Bool }

// Every word is in exactly one sentence. A line break always ends one.
pub fn split(words: [Word]) -> List<List<Word>> {
  claim result.flat_map(sentence => sentence) == words
  claim result.map(sentence => Int(sentence.size)) == sizes(words.map(cue_of))

  all_sizes = sizes(words.map(cue_of))
  var sentences = List<List<Word>>(), start = 0
  for at, size in all_sizes {
    // The sentences so far are the words so far.
    invariant start == all_sizes[..at].sum() and 0 <= start <= words.size
    invariant sentences.flat_map(sentence => sentence) == words[..start]

    sentences.push(words[start..start + size].list())
    start += size
  }

  sentences
}

// Passages that differ only in names, pronouns and verb endings are cut in the same places.
pub proof fn people_never_move_an_end(one: [Word], other: [Word]) {
  require one.size == other.size
  require every at, word in one {
    are_alike(word, other[at])
      and word.space == other[at].space
      and (word.is_person() or word.is_capitalized() == other[at].is_capitalized())
  }

  claim split(one).map(sentence => Int(sentence.size))
    == split(other).map(sentence => Int(sentence.size))
}

fn cue_of(word: Word) -> Cue {
  kind = if word.is_person() { Kind.person } else { kind_of(word.key) }
  Cue {
    kind,
    // A name always has a capital, so that says nothing.
    initial: if kind == :person { :other } else { initial_of(word) },
    has_space: not word.space.is_empty(),
    ends_line: word.space.has('\n'),
  }
}

fn initial_of(word: Word) -> Initial {
  if word.is_capitalized() { return :capital }
  if words.starts_with_digit(word.key) { return :digit }
  if word.is_spoken() { :small } else { :other }
}

fn kind_of(key: Str) -> Kind {
  match key {
    "\"" | "”" | "'" | ")" => :closer
    "." => :period
    "!" | "?" => :stop
    "…" => :ellipsis
    "etc" | "jr" => :tail
    "no" => :no
    "after" | "around" | "at" | "before" | "by" | "from" | "in" | "on" | "since" => :preposition
    _ if is_abbreviation(key) => :abbreviation
    _ if lexicon.short_months.has(key) => :month
    else => if key.size > 1 { :word } else { :letter(key) }
  }
}

// A lone "g" or "e" is the end of "e.g." or "i.e."
fn is_abbreviation(key: Str) -> Bool {
  key is "mr" | "mrs" | "ms" | "mx" | "dr" | "st" | "vs" | "ps" | "pps" | "g" | "e"
}

// False for punctuation, a number, an abbreviation or anything else that affects where a sentence
// ends.
pub fn is_plain_word(key: Str) -> Bool {
  kind_of(key) == :word and not words.starts_with_digit(key)
}

// The position of the first word after a "P.S.", which is 0 if the sentence doesn't start with one.
pub fn body_start(sentence: [Word]) -> Int {
  size = sentence.find_where(word => word.key is not "" | "." | "p" | "s" | "ps" | "pps") else 0
  if sentence[..size].any(word => word.key is "s" | "ps" | "pps") { size } else { 0 }
}

// Whether two sentences seem to be one, as "When we meet at 8 a.m." and "she is ready." do. They're
// only cut there because a name in the pronoun's place would be.
pub fn seem_one(first: [Word], second: [Word]) -> Bool {
  last = first.last() else return false
  last.key == "."
    and not last.space.has('\n')
    and is_short_form(first[..first.size - 1].map(cue_of), :small)
    and second.first() is some(next)
    and initial_of(next) == :small
}

// How many words each sentence has.
fn sizes(cues: [Cue]) -> List<Int> {
  claim result.sum() == cues.size and every size in result { size > 0 }

  var found = List<Int>(), start = 0
  for at in 0..cues.size {
    invariant 0 <= start <= at and (at < cues.size or start == at) and found.sum() == start

    // What came before a sentence has no say, since it may be lent by itself.
    if at == cues.size - 1 or ends_after(cues[start..], at - start) {
      found.push(at + 1 - start)
      start = at + 1
    }
  }

  found
}

fn kind_at(cues: [Cue], at: Int) -> Kind? { cues.get(at)?.kind }

fn ends_after(cues: [Cue], at: Int) -> Bool {
  if cues[at].ends_line { return true }
  if not cues[at].has_space { return is_run_on(cues, at) }

  var last = at
  while kind_at(cues, last) == :closer { last -= 1 }
  (mark, before, next) = (kind_at(cues, last), kind_at(cues, last - 1), cues[at + 1])
  goes_on = if next.kind == :person {
    mark != :period or before == :period
  } else {
    next.initial != :capital
  }

  match mark else return false {
    :period if before == :abbreviation => false
    :period if before is some(:period | :tail) => not goes_on
    :period if last == at and stays_open(cues[..at], next) => false
    :ellipsis => not goes_on
    // This keeps a quotation in its sentence, as in: She shouts "Mine!" and wins it.
    :period | :stop => last == at or not goes_on
    else => false
  }
}

// Whether the sentence goes on, when a period comes between its start and the next word.
fn stays_open(start: [Cue], next: Cue) -> Bool {
  if is_postscript(start) { return true }
  if not is_short_form(start, next.initial) { return false }
  if next.kind == :person { is_opening_phrase(start) } else { next.initial is :small | :digit }
}

// Whether they end as "a.m", "U.S", "No" or "Oct" does. A small "no" is only one before a number.
fn is_short_form(cues: [Cue], next: Initial) -> Bool {
  last = cues.last() else return false
  match last.kind {
    :month => true
    :no => last.initial == :capital or next == :digit
    :letter(_) => last.initial is :capital | :small and follows_dot(cues, cues.size - 1)
    else => false
  }
}

fn follows_dot(cues: [Cue], at: Int) -> Bool {
  cues.get(at - 1) is some(before) and before.kind == :period and not before.has_space
}

// Whether they end as "P.S" or "P.P.S" does, and not as "G.P.S" does.
fn is_postscript(cues: [Cue]) -> Bool {
  var at = cues.size - 1
  if kind_at(cues, at) != :letter("s") { return false }
  while follows_dot(cues, at) and kind_at(cues, at - 2) == :letter("p") { at -= 2 }
  at < cues.size - 1 and not follows_dot(cues, at)
}

// "At 8 a.m." and "In the U.S." are too short to be sentences.
fn is_opening_phrase(cues: [Cue]) -> Bool {
  cues[0].kind == :preposition
    and cues.all(cue => cue.kind != :person)
    and cues.count(cue => cue.kind == :word and cue.initial is :capital | :small) <= 1
}

// A space was forgotten, as in "She scored.We won."
fn is_run_on(cues: [Cue], at: Int) -> Bool {
  cues[at].kind is :period | :stop
    and kind_at(cues, at - 1) is some(before)
    and before is not :period | :stop | :abbreviation | :letter(_)
    and (cues[at + 1].initial == :capital or cues[at + 1].kind == :person)
}
