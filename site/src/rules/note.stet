// A note is plain text, together with marks on the words that are there on purpose. The marks move
// with their words as the text is edited.

import json { Json }
import ../english/names { Cast }
import ../english/person { Person }
import ../english/pronouns { Role }
import ../english/reading
import ../english/retelling
import ../english/words { Mark, Who, Word, has_sense, spelled }

pub data Note { text: Text = "", on_purpose: List<Mark> = [] }
pub Note is Json { on_purpose as "deliberate" }  // Saves and backups have it under this name.

pub fn Note.sentences(self, owner: Person, cast: Cast) -> List<List<Word>> {
  reading.read_text(@text, owner, cast, @on_purpose)
}

// Puts another note in place of the bytes from `start` to `end`.
pub fn Note.spliced(self, start: Int, end: Int, part: Note) -> Note {
  require 0 <= start <= end <= @text.size and @text.is_boundary(start) and @text.is_boundary(end)
  claim result.text == "{@text[..start]}{part.text}{@text[end..]}"

  // The marks outside those bytes stay with their text, the part's come with it, and no others do.
  spec shift = start + part.text.size - end
  claim every mark in @on_purpose {
    (if mark.start < start { is_carried(mark, 0, result) })
      and (if mark.start >= end { is_carried(mark, shift, result) })
  }

  claim every mark in part.on_purpose { is_carried(mark, start, result) }
  claim every mark in result.on_purpose {
    (any own in @on_purpose {
      (own.start < start and mark == own) or (own.start >= end and is_moved(own, shift, mark))
    }) or any brought in part.on_purpose { is_moved(brought, start, mark) }
  }

  growth = part.text.size - (end - start)
  before = @on_purpose.filter(mark => mark.start < start)
  inside = part.on_purpose.map(mark => moved(mark, start))
  after = @on_purpose.filter(mark => mark.start >= end).map(mark => moved(mark, growth))
  Note { text: "{@text[..start]}{part.text}{@text[end..]}", on_purpose: before + inside + after }
}

spec fn is_moved(before: Mark, by: Int, after: Mark) -> Bool {
  after.start == before.start + by and after.key == before.key
}

pub spec fn is_carried(mark: Mark, by: Int, into: Note) -> Bool {
  any after in into.on_purpose { is_moved(mark, by, after) }
}

fn moved(mark: Mark, by: Int) -> Mark { Mark { ..mark, start: mark.start + by } }

// The note after an edit that left this text, with the caret at the end of what was put in.
pub fn Note.typed(self, text: Str, caret: Int) -> Note {
  claim result.text == text

  // Typing adds no mark.
  claim every mark in result.on_purpose {
    any own in @on_purpose { mark == own or is_moved(own, text.size - @text.size, mark) }
  }

  tail = @text.common_suffix(text.last_bytes(max(text.size - caret, 0))).size
  head = same_start(@text[..@text.size - tail], text[..text.size - tail])
  @spliced(head, @text.size - tail, Note { text: text[head..text.size - tail] })
}

// When the coach types in place of the bytes from `start` to `end`, every other mark is kept.
pub proof fn typing_keeps_marks(note: Note, start: Int, end: Int, put_in: Str, text: Str) {
  require 0 <= start <= end <= note.text.size
    and note.text.is_boundary(start)
    and note.text.is_boundary(end)
  require text == "{note.text[..start]}{put_in}{note.text[end..]}"

  require note.typed(text, start + put_in.size) returns _

  spec after = note.typed(text, start + put_in.size)
  claim every mark in note.on_purpose {
    (if mark.start < start { is_carried(mark, 0, after) })
      and (if mark.start >= end { is_carried(mark, text.size - note.text.size, after) })
  }
}

// The size of `common_prefix`, whose own claims don't say that it's the longest.
fn same_start(one: Str, other: Str) -> Int {
  claim 0 <= result <= min(one.size, other.size) and one.bytes[..result] == other.bytes[..result]
  claim every size in result + 1..=min(one.size, other.size) {
    one.bytes[..size] != other.bytes[..size]
      or not one.is_boundary(size)
      or not other.is_boundary(size)
  }

  var size = 0
  while size < min(one.size, other.size) and one[size] == other[size] { size += 1 }
  while not (one.is_boundary(size) and other.is_boundary(size)) { size -= 1 }
  size
}

pub fn Note.append(edit self, part: Note) { self = @spliced(@text.size, @text.size, part) }

// The mark that a word of a passage has, once the passage is written out.
pub spec fn marks(mark: Mark, passage: [Word], at: Int) -> Bool {
  mark.start == spelled(passage[..at]).size and mark.key == passage[at].key
}

pub fn Note.written(passage: [Word]) -> Note {
  claim result.text == spelled(passage)
  claim every at, word in passage {
    if word.is_on_purpose {
      any mark in result.on_purpose { marks(mark, passage, at) }
    }
  }

  claim every mark in result.on_purpose {
    any at, word in passage { word.is_on_purpose and marks(mark, passage, at) }
  }

  var note = Note {}
  for word in passage {
    if word.is_on_purpose {
      note.on_purpose.push(Mark { start: note.text.size, key: word.key })
    }

    note.text.add("{word.text}{word.space}")
  }

  note
}
