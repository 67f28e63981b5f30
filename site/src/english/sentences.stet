// Where one sentence ends and the next begins.

import ./words { Word, are_alike }

// All that matters about a word here. Names and pronouns are all one kind, or else swapping one for
// another could cut a sentence in two.
type Kind = person | closer | period | stop | ellipsis | abbreviation | tail | letter | word
data Cue { kind: Kind, is_capitalized: Bool, has_space: Bool, ends_line: Bool }

// Every word is in exactly one sentence. A line break always ends one.
pub fn split(words: [Word]) -> List<List<Word>> {
  claim result.flat_map(sentence => sentence) == words
  claim result.map(sentence => Int(sentence.size)) == sizes(words.map(cue_of))

  all_sizes = sizes(words.map(cue_of))
  var sentences = List<List<Word>>(), start = 0
  for at, size in all_sizes {
    // The sentences so far are the words so far.
    invariant start == all_sizes[..at].sum() and 0 <= start <= words.size
    invariant sentences.flat_map(sentence => sentence) == words[..start]

    sentences.push(words[start..start + size].list())
    start += size
  }

  sentences
}

// Passages that differ only in names, pronouns and verb endings are cut in the same places.
pub proof fn people_never_move_an_end(one: [Word], other: [Word]) {
  require one.size == other.size
  require every at, word in one {
    are_alike(word, other[at])
      and word.space == other[at].space
      and (word.is_person() or word.is_capitalized() == other[at].is_capitalized())
  }

  claim split(one).map(sentence => Int(sentence.size))
    == split(other).map(sentence => Int(sentence.size))
}

fn cue_of(word: Word) -> Cue {
  kind = if word.is_person() { Kind.person } else { kind_of(word.key) }
  Cue {
    kind,
    // A name always has a capital, so that says nothing.
    is_capitalized: kind != :person and word.is_capitalized(),
    has_space: not word.space.is_empty(),
    ends_line: word.space.has('\n'),
  }
}

fn kind_of(key: Str) -> Kind {
  match key {
    "\"" | "”" | "'" | ")" => :closer
    "." => :period
    "!" | "?" => :stop
    "…" => :ellipsis
    "etc" | "jr" => :tail
    _ if is_abbreviation(key) => :abbreviation
    else => if key.size > 1 { :word } else { :letter }
  }
}

// A lone "g" or "e" is the end of "e.g." or "i.e."
fn is_abbreviation(key: Str) -> Bool {
  key is "mr" | "mrs" | "ms" | "mx" | "dr" | "st" | "vs" | "g" | "e"
}

// False for punctuation, a single letter or an abbreviation, which all affect where a sentence
// ends.
pub fn is_plain_word(key: Str) -> Bool { kind_of(key) == :word }

// How many words each sentence has.
fn sizes(cues: [Cue]) -> List<Int> {
  claim result.sum() == cues.size and every size in result { size > 0 }

  var found = List<Int>(), start = 0
  for at in 0..cues.size {
    invariant 0 <= start <= at and (at < cues.size or start == at) and found.sum() == start

    // What came before a sentence has no say, since it may be lent by itself.
    if at == cues.size - 1 or ends_after(cues[start..], at - start) {
      found.push(at + 1 - start)
      start = at + 1
    }
  }

  found
}

fn kind_at(cues: [Cue], at: Int) -> Kind? { cues.get(at)?.kind }

fn ends_after(cues: [Cue], at: Int) -> Bool {
  if cues[at].ends_line { return true }
  if not cues[at].has_space { return is_run_on(cues, at) }

  var last = at
  while kind_at(cues, last) == :closer { last -= 1 }
  (mark, before, next) = (kind_at(cues, last), kind_at(cues, last - 1), cues[at + 1])
  goes_on = if next.kind == :person {
    mark != :period or before == :period
  } else {
    not next.is_capitalized
  }

  match mark else return false {
    :period if before == :abbreviation => false
    :period if before is some(:period | :tail) => not goes_on
    :ellipsis => not goes_on
    // This keeps a quotation in its sentence, as in: She shouts "Mine!" and wins it.
    :period | :stop => last == at or not goes_on
    else => false
  }
}

// A space was forgotten, as in "She scored.We won."
fn is_run_on(cues: [Cue], at: Int) -> Bool {
  cues[at].kind is :period | :stop
    and kind_at(cues, at - 1) is some(:person | :word | :tail | :closer | :ellipsis)
    and (cues[at + 1].is_capitalized or cues[at + 1].kind == :person)
}
