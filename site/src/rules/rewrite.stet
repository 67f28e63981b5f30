// A passage on its way into a note, which may still have doubts for the coach to settle.

import ../english/person { Person }
import ../english/retelling { Doubt }
import ../english/words { Sense, Who, Word }
import ./note { Note }

// What's about `from` is to be about `to`, in the note of `owner`.
pub data Rewrite {
  passage: List<Word>,
  from: Who,
  to: Person,
  owner: Person,
  answered: List<Int> = [],  // The starts of the words whose sense the coach has chosen.
}

pub fn Rewrite.note(self) -> Note {
  claim result.text == words.spelled(retelling.adapted(@passage, @from, @to))

  Note.retold(@passage, @from, @to, @owner)
}

pub fn Rewrite.doubts(self) -> List<Doubt> { retelling.doubts(@passage, @from, @to) }

// Every question has an answer. One answer can raise another question, about a pronoun's verb.
pub fn Rewrite.is_settled(self) -> Bool {
  claim result == every doubt in @doubts() { @answered.has(doubt.start) }

  @doubts().all(doubt => @answered.has(doubt.start))
}

pub fn Rewrite.choose(edit self, start: Int, sense: Sense) {
  // It answers no other question.
  claim every other in @answered { other == start or (old @answered).has(other) }

  if not @passage.any(word => word.start == start and word.senses().has(sense)) { return }
  retelling.choose(edit @passage, start, sense)
  @answered.push(start)
}

pub fn Rewrite.is_chosen(self, start: Int, sense: Sense) -> Bool {
  @answered.has(start) and @passage.any(word => word.start == start and word.sense == sense)
}

// The coach has said that this pronoun means more than one, or somebody who isn't on the squad.
pub fn Rewrite.is_answered_as_stranger(self, word: Word) -> Bool {
  @answered.has(word.start) and word.sense is :pronoun(:outsider | :several, _)
}

pub fn Rewrite.changes_words(self) -> Bool { @preview().any(word => word.is_changed) }

// A word as it will be written. `start` is where it was in the note that it came from.
pub data Preview { key start: Int, text: Text, space: Text, is_changed: Bool }

pub fn Rewrite.preview(self) -> List<Preview> {
  // The coach is shown the very words that will be written.
  spec written = retelling.adapted(@passage, @from, @to)
  claim result.size == written.size
  claim every at, word in result {
    word.text == written[at].text and word.space == written[at].space
  }

  retold = retelling.adapted(@passage, @from, @to)
  List.filled_by(retold.size, at => {
    word = retold[at]
    Preview {
      start: word.start,
      text: word.text,
      space: word.space,
      is_changed: word.text != @passage[at].text,
    }
  })
}
