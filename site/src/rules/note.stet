// A note is plain text, together with marks on the words that are there on purpose. The marks move
// with their words as the text is edited.

import json { Json }
import ../english/names { Cast }
import ../english/person { Person }
import ../english/pronouns { Role }
import ../english/reading
import ../english/retelling
import ../english/words { Mark, Who, Word, has_sense, spelled }

pub data Note { text: Text = "", on_purpose: List<Mark> = [] }
pub Note is Json { on_purpose as "deliberate" }  // Saves and backups have it under this name.

pub fn Note.sentences(self, owner: Person, cast: Cast) -> List<List<Word>> {
  reading.read_text(@text, owner, cast, @on_purpose)
}

// Puts another note in place of the bytes from `start` to `end`.
pub fn Note.spliced(self, start: Int, end: Int, part: Note) -> Note {
  require 0 <= start <= end <= @text.size and @text.is_boundary(start) and @text.is_boundary(end)
  claim result.text == "{@text[..start]}{part.text}{@text[end..]}"

  // The marks outside those bytes stay with their text, the part's come with it, and no others do.
  spec shift = start + part.text.size - end
  claim every mark in @on_purpose {
    (if mark.start < start { is_carried(mark, 0, result) })
      and (if mark.start >= end { is_carried(mark, shift, result) })
  }

  claim every mark in part.on_purpose { is_carried(mark, start, result) }
  claim every mark in result.on_purpose {
    (any own in @on_purpose {
      (own.start < start and mark == own) or (own.start >= end and is_moved(own, shift, mark))
    }) or any brought in part.on_purpose { is_moved(brought, start, mark) }
  }

  growth = part.text.size - (end - start)
  before = @on_purpose.filter(mark => mark.start < start)
  inside = part.on_purpose.map(mark => moved(mark, start))
  after = @on_purpose.filter(mark => mark.start >= end).map(mark => moved(mark, growth))
  Note { text: "{@text[..start]}{part.text}{@text[end..]}", on_purpose: before + inside + after }
}

spec fn is_moved(before: Mark, by: Int, after: Mark) -> Bool {
  after.start == before.start + by and after.key == before.key
}

pub spec fn is_carried(mark: Mark, by: Int, into: Note) -> Bool {
  any after in into.on_purpose { is_moved(mark, by, after) }
}

fn moved(mark: Mark, by: Int) -> Mark { Mark { ..mark, start: mark.start + by } }

// The note after an edit that left this text, with the caret at the end of what was put in.
pub fn Note.typed(self, text: Str, caret: Int) -> Note {
  claim result.text == text

  // Typing adds no mark.
  claim every mark in result.on_purpose {
    any own in @on_purpose { mark == own or is_moved(own, text.size - @text.size, mark) }
  }

  tail = @text.common_suffix(text.last_bytes(max(text.size - caret, 0))).size
  head = same_start(@text[..@text.size - tail], text[..text.size - tail])
  @spliced(head, @text.size - tail, Note { text: text[head..text.size - tail] })
}

// When the coach types in place of the bytes from `start` to `end`, every other mark is kept.
pub proof fn typing_keeps_marks(note: Note, start: Int, end: Int, put_in: Str, text: Str) {
  require 0 <= start <= end <= note.text.size
    and note.text.is_boundary(start)
    and note.text.is_boundary(end)
  require text == "{note.text[..start]}{put_in}{note.text[end..]}"

  require note.typed(text, start + put_in.size) returns _

  spec after = note.typed(text, start + put_in.size)
  claim every mark in note.on_purpose {
    (if mark.start < start { is_carried(mark, 0, after) })
      and (if mark.start >= end { is_carried(mark, text.size - note.text.size, after) })
  }
}

// The size of `common_prefix`, whose own claims don't say that it's the longest.
fn same_start(one: Str, other: Str) -> Int {
  claim 0 <= result <= min(one.size, other.size) and one.bytes[..result] == other.bytes[..result]
  claim every size in result + 1..=min(one.size, other.size) {
    one.bytes[..size] != other.bytes[..size]
      or not one.is_boundary(size)
      or not other.is_boundary(size)
  }

  var size = 0
  while size < min(one.size, other.size) and one[size] == other[size] { size += 1 }
  while not (one.is_boundary(size) and other.is_boundary(size)) { size -= 1 }
  size
}

pub fn Note.append(edit self, part: Note) { self = @spliced(@text.size, @text.size, part) }

// The mark that a word of a passage has, once the passage is written out.
pub spec fn marks(mark: Mark, passage: [Word], at: Int) -> Bool {
  mark.start == spelled(passage[..at]).size and mark.key == passage[at].key
}

pub fn Note.written(passage: [Word]) -> Note {
  claim result.text == spelled(passage)
  claim every at, word in passage {
    if word.is_on_purpose {
      any mark in result.on_purpose { marks(mark, passage, at) }
    }
  }

  claim every mark in result.on_purpose {
    any at, word in passage { word.is_on_purpose and marks(mark, passage, at) }
  }

  var note = Note {}
  for word in passage {
    if word.is_on_purpose {
      note.on_purpose.push(Mark { start: note.text.size, key: word.key })
    }

    note.text.add("{word.text}{word.space}")
  }

  note
}

// Writes a passage for the owner's note, with all that was about `from` now about `to`. `kept` has
// the starts of the words that the coach's answers have put on purpose.
pub fn Note.retold(
  passage: [Word],
  from: Who,
  to: Person,
  owner: Person,
  kept: [Int] = [],
) -> Note {
  spec adapted = retelling.adapted(passage, from, to)
  claim result.text == spelled(adapted)

  // A mention that's on purpose stays so, unless it has just become the owner's.
  claim every at, word in passage {
    if (word.is_on_purpose or kept.has(word.start))
        and not (to.id == owner.id and retelling.is_about(word, from, passage)) {
      any mark in result.on_purpose { marks(mark, adapted, at) }
    }
  }

  // A pronoun that's surely a teammate's can't be taken for the owner's afterward.
  claim every at, word in adapted {
    if is_teammates(word, from, owner) and pronouns.pronoun_of(word.key)?.0 == owner.pronouns {
      any mark in result.on_purpose { marks(mark, adapted, at) }
    }
  }

  // A "they" that the coach has kept as a plural isn't then taken for one that was left behind.
  claim every at, word in passage {
    if from != :several and word.sense is :pronoun(:several, _) and owner.pronouns != :they {
      any mark in result.on_purpose { marks(mark, adapted, at) }
    }
  }

  // No name is marked unless the coach has said so. Nor is a pronoun that fits nobody, or that
  // could be the owner's, since a mark would end the questions about it.
  claim every mark in result.on_purpose {
    any at, word in passage {
      marks(mark, adapted, at)
        and (word.is_on_purpose
          or kept.has(word.start)
          or is_somebody_elses(word, owner)
          or is_kept_as_plural(word, owner))
    }
  }

  var retold = retelling.adapted(passage, from, to)
  for at, word in passage {
    invariant every each in 0..passage.size {
      Word { ..retold[each], is_on_purpose: adapted[each].is_on_purpose } == adapted[each]
    }

    invariant every each in 0..at {
      retold[each].is_on_purpose
        == (not (to.id == owner.id and retelling.is_about(passage[each], from, passage))
          and (passage[each].is_on_purpose
            or kept.has(passage[each].start)
            or would_pass_for(adapted[each], owner, from)
            or is_kept_as_plural(passage[each], owner)))
    }

    is_changed = retelling.is_about(word, from, passage)
    if is_changed and to.id == owner.id {
      retold[at].is_on_purpose = false
    } else if kept.has(word.start)
        or would_pass_for(retold[at], owner, from)
        or is_kept_as_plural(word, owner) {
      retold[at].is_on_purpose = true
    }
  }

  prove every at in 0..=passage.size { spelled(retold[..at]) == spelled(adapted[..at]) }
  Note.written(retold)
}

spec fn is_somebody_elses(word: Word, owner: Person) -> Bool {
  word.sense is :pronoun(who, _)
    and who != :unclaimed
    and every role: Role { not has_sense(word, :pronoun(:player(owner.id), role)) }
}

spec fn is_teammates(word: Word, from: Who, owner: Person) -> Bool {
  word.sense is :pronoun(:player(id), _)
    and id != owner.id
    and from != :player(id)
    and every sense in word.other_senses { sense is :pronoun(:player(same), _) and same == id }
}

// It can't be the owner's, whose pronouns are "she" or "he", so it only got here by a question.
fn is_kept_as_plural(word: Word, owner: Person) -> Bool {
  word.sense is :pronoun(:several, _) and owner.pronouns != :they
}

// Leo's "his" would be mistaken for Ben's once it's in Ben's note, unless it's marked. A mere guess
// that it's Leo's isn't marked, so that it's asked about when it comes to matter.
fn would_pass_for(word: Word, owner: Person, from: Who) -> Bool {
  :pronoun(who, _) = word.sense else return false
  who != :unclaimed
    and who != :player(owner.id)
    and pronouns.pronoun_of(word.key)?.0 == owner.pronouns
    and not word.other_senses.any(
      sense => sense is :pronoun(other, _)
        and (other == :player(owner.id) or (other != who and other == from))
    )
}
