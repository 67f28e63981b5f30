// How to put a slip right, or to let it stand.

import ../english/names
import ../english/person { Person }
import ../english/pronouns
import ../english/referents
import ../english/words { Mark, Who, Word }
import ./note { Note }
import ./rewrite { Rewrite }
import ./slips { Slip }

// The rewrite is to take the place of the note's bytes from `start` to `end`.
pub data Mending { start: Int, end: Int, rewrite: Rewrite }

pub fn mending_of(slip: Slip, sentences: [List<Word>], owner: Person) -> Mending? {
  at = try sentences.find_where(sentence => sentence.any(word => word.start == slip.start))
  match slip.fault {
    :name(id) => {
      passage = mention_of(slip, id, sentences[at..])
      nearby = referents.last_sentence(sentences[..at]).list() + sentences[at]
      is_also_meant = nearby.any(word => word.is_on_purpose and is_name_of(word, id))
      retold(if is_also_meant { with_doubts(passage, id) } else { passage }, :player(id), owner)
    }
    :pronoun => retold(only_pronouns_like(slip, sentences[at]), :unclaimed, owner)
    :verb(right) | :noun(right) => replaced(slip, right, owner)
  }
}

fn retold(passage: [Word], from: Who, owner: Person) -> Mending {
  last = passage[passage.size - 1]
  rewrite = Rewrite { passage: passage.list(), from, to: owner, owner }
  Mending { start: passage[0].start, end: last.end() + last.space.size, rewrite }
}

fn replaced(slip: Slip, text: Str, owner: Person) -> Mending {
  word = Word { start: slip.start, text, key: words.key_of(text) }
  Mending { ..retold([word], :unclaimed, owner), end: slip.start + slip.text.size }
}

// The first sentence, and those after it that go on about the teammate without naming them again.
// A mention that's on purpose is left out of the retelling, and the coach has just said that the
// slip's own word is a name. It's still asked about if it could be a date or the coach's.
fn mention_of(slip: Slip, id: Int, sentences: [List<Word>]) -> List<Word> {
  var end = 1
  while sentences.get(end) is some(sentence) and only_has_pronouns_of(sentence, id) { end += 1 }
  var passage = sentences[..end].flatten()
  for at in 0..passage.size {
    if passage[at].is_on_purpose {
      passage[at] = passage[at].unread()
    } else if passage[at].start == slip.start and not names.is_date_or_coach(passage, at) {
      passage[at].other_senses = []
    }
  }

  passage
}

fn only_has_pronouns_of(sentence: [Word], id: Int) -> Bool {
  sentence.any(word => word.sense is :pronoun(:player(meant), _) and meant == id)
    and not sentence.any(word => is_name_of(word, id))
}

fn is_name_of(word: Word, id: Int) -> Bool { word.sense is :name(named, _) and named == id }

// The teammate's pronouns may go with a mention that stays, and not with the one that's mended.
fn with_doubts(take passage: List<Word>, id: Int) -> List<Word> {
  for edit word in passage {
    if word.sense is :pronoun(:player(meant), role) and meant == id {
      word.other_senses.push(:pronoun(:outsider, role))
    }
  }

  passage
}

// Mending the "he" of "He scores and they cheer" leaves the "they".
fn only_pronouns_like(slip: Slip, sentence: [Word]) -> List<Word> {
  set = pronouns.pronoun_of(words.key_of(slip.text))?.0
  sentence.map(word => if word.sense is :pronoun(_, _) and pronouns.pronoun_of(word.key)?.0 != set {
    word.unread()
  } else {
    word
  })
}

// The note with a slip's word marked as being there on purpose.
pub fn marked_on_purpose(note: Note, slip: Slip) -> Note {
  claim result.text == note.text
  claim every mark: Mark {
    result.on_purpose.has(mark)
      == (note.on_purpose.has(mark)
        or (mark.start == slip.start and mark.key == words.key_of(slip.text)))
  }

  mark = Mark { start: slip.start, key: words.key_of(slip.text) }
  Note { ..note, on_purpose: note.on_purpose + [mark] }
}
