// A passage on its way into a note, which may still have doubts for the coach to settle.

import ../english/names
import ../english/person { Person }
import ../english/retelling { Doubt }
import ../english/words { Sense, Who, Word }
import ./note { Note }

// What's about `from` is to be about `to`, in the note of `owner`.
pub data Rewrite {
  passage: List<Word>,
  from: Who,
  to: Person,
  owner: Person,
  answered: List<Int> = [],  // The starts of the words whose sense the coach has chosen.
}

pub fn Rewrite.note(self) -> Note {
  claim result.text == words.spelled(retelling.adapted(@passage, @from, @to))

  Note.retold(@passage, @from, @to, @owner, kept: @kept_on_purpose())
}

fn Rewrite.kept_on_purpose(self) -> List<Int> {
  // Only an answer marks a word, and never one that it changes.
  claim every start in result {
    @answered.has(start) and any word in @passage {
      word.start == start and not retelling.is_about(word, @from, @passage)
    }
  }

  @passage.filter_map(word => if @is_kept_on_purpose(word) { word.start } else { none })
}

// The coach has chosen to keep a date, the coach's name or somebody else's pronoun, which could be
// flagged without a mark.
pub fn Rewrite.is_kept_on_purpose(self, word: Word) -> Bool {
  if not @answered.has(word.start) or retelling.is_about(word, @from, @passage) { return false }
  if @passage.find(word) is some(at) and names.is_date_or_coach(@passage, at) { return true }
  :pronoun(who, _) = word.sense else return false

  // One choice stands for all who would keep the word, so it may still be the owner's.
  owner = Who.player(@owner.id)
  could_be_owners =
    owner != @from and word.senses().any(sense => sense is :pronoun(meant, _) and meant == owner)

  // One that goes with a name is left unmarked, so that it's mended along with that name.
  is_explained = @passage.any(other => other.sense is :name(id, _) and who == :player(id))
  who != :unclaimed and not could_be_owners and not is_explained
}

pub fn Rewrite.doubts(self) -> List<Doubt> { retelling.doubts(@passage, @from, @to) }

// Every question has an answer. One answer can raise another question, about a pronoun's verb.
pub fn Rewrite.is_settled(self) -> Bool {
  claim result == every doubt in @doubts() { @answered.has(doubt.start) }

  @doubts().all(doubt => @answered.has(doubt.start))
}

pub fn Rewrite.choose(edit self, start: Int, sense: Sense) {
  // It answers no other question.
  claim every other in @answered { other == start or (old @answered).has(other) }

  if not @passage.any(word => word.start == start and word.senses().has(sense)) { return }
  retelling.choose(edit @passage, start, sense)
  @answered.push(start)
}

pub fn Rewrite.is_chosen(self, start: Int, sense: Sense) -> Bool {
  @answered.has(start) and @passage.any(word => word.start == start and word.sense == sense)
}

// The coach has said that this pronoun means more than one, or somebody who isn't on the squad.
pub fn Rewrite.is_answered_as_stranger(self, word: Word) -> Bool {
  @answered.has(word.start) and word.sense is :pronoun(:outsider | :several, _)
}

pub fn Rewrite.changes_words(self) -> Bool { @preview().any(word => word.is_changed) }

// A word as it will be written. `start` is where it was in the note that it came from.
pub data Preview { key start: Int, text: Text, space: Text, is_changed: Bool }

pub fn Rewrite.preview(self) -> List<Preview> {
  // The coach is shown the very words that will be written.
  spec written = retelling.adapted(@passage, @from, @to)
  claim result.size == written.size
  claim every at, word in result {
    word.text == written[at].text and word.space == written[at].space
  }

  retold = retelling.adapted(@passage, @from, @to)
  List.filled_by(retold.size, at => {
    word = retold[at]
    Preview {
      start: word.start,
      text: word.text,
      space: word.space,
      is_changed: word.text != @passage[at].text,
    }
  })
}
