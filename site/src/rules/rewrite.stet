// A passage on its way into a note, which may still have doubts for the coach to settle.

import ../english/names
import ../english/person { Person }
import ../english/pronouns { Role }
import ../english/retelling { Doubt }
import ../english/words { Sense, Who, Word, has_sense, spelled }
import ./note { Note, marks }
import ./on_purpose

// What's about `from` is to be about `to`, in the note of `owner`.
pub data Rewrite {
  passage: List<Word>,
  from: Who,
  to: Person,
  owner: Person,
  answered: List<Int> = [],  // The starts of the words whose sense the coach has chosen.
}

// The passage as it's written into the owner's note.
pub fn Rewrite.note(self) -> Note {
  spec adapted = retelling.adapted(@passage, @from, @to)
  claim result.text == spelled(adapted)

  // A mention that's on purpose stays so, unless it has just become the owner's.
  claim every at, word in @passage {
    if (word.is_on_purpose or on_purpose.is_kept_by_answer(word, self))
        and not (@to.id == @owner.id and retelling.is_about(word, @from, @passage)) {
      any mark in result.on_purpose { marks(mark, adapted, at) }
    }
  }

  // A pronoun that's surely a teammate's can't be taken for the owner's afterward.
  claim every at, word in adapted {
    if is_teammates(word, @from, @owner) and pronouns.pronoun_of(word.key)?.0 == @owner.pronouns {
      any mark in result.on_purpose { marks(mark, adapted, at) }
    }
  }

  // A "they" that the coach has kept as a plural isn't then taken for one that was left behind.
  claim every at, word in @passage {
    if @from != :several and word.sense is :pronoun(:several, _) and @owner.pronouns != :they {
      any mark in result.on_purpose { marks(mark, adapted, at) }
    }
  }

  // No name is marked unless the coach has said so. Nor is a pronoun that fits nobody, or that
  // could be the owner's, since a mark would end the questions about it.
  claim every mark in result.on_purpose {
    any at, word in @passage {
      marks(mark, adapted, at)
        and (word.is_on_purpose
          or on_purpose.is_kept_by_answer(word, self)
          or is_somebody_elses(word, @owner)
          or (word.sense is :pronoun(:several, _) and @owner.pronouns != :they))
    }
  }

  var retold = retelling.adapted(@passage, @from, @to)
  for at, word in @passage {
    invariant every later in at..@passage.size { retold[later] == adapted[later] }
    invariant every done in 0..at {
      (before, after) = (@passage[done], adapted[done])
      (on_purpose.in_note(before, after, self) returns _)
        and retold[done] == Word { ..after, is_on_purpose: on_purpose.in_note(before, after, self) }
    }

    retold[at].is_on_purpose = on_purpose.in_note(word, retold[at], self)
  }

  prove every at in 0..=@passage.size { spelled(retold[..at]) == spelled(adapted[..at]) }
  Note.written(retold)
}

spec fn is_somebody_elses(word: Word, owner: Person) -> Bool {
  word.sense is :pronoun(who, _)
    and who != :unclaimed
    and every role: Role { not has_sense(word, :pronoun(:player(owner.id), role)) }
}

spec fn is_teammates(word: Word, from: Who, owner: Person) -> Bool {
  word.sense is :pronoun(:player(id), _)
    and id != owner.id
    and from != :player(id)
    and every sense in word.other_senses { sense is :pronoun(:player(same), _) and same == id }
}

pub fn Rewrite.doubts(self) -> List<Doubt> { retelling.doubts(@passage, @from, @to) }

// Every question has an answer. One answer can raise another question, about a pronoun's verb.
pub fn Rewrite.is_settled(self) -> Bool {
  claim result == every doubt in @doubts() { @answered.has(doubt.start) }

  @doubts().all(doubt => @answered.has(doubt.start))
}

pub fn Rewrite.choose(edit self, start: Int, sense: Sense) {
  // It answers no other question.
  claim every other in @answered { other == start or (old @answered).has(other) }

  if not @passage.any(word => word.start == start and word.senses().has(sense)) { return }
  retelling.choose(edit @passage, start, sense)
  @answered.push(start)
}

pub fn Rewrite.is_chosen(self, start: Int, sense: Sense) -> Bool {
  @answered.has(start) and @passage.any(word => word.start == start and word.sense == sense)
}

pub fn Rewrite.changes_words(self) -> Bool { @preview().any(word => word.is_changed) }

// A word as it will be written. `start` is where it was in the note that it came from.
pub data Preview { key start: Int, text: Text, space: Text, is_changed: Bool }

pub fn Rewrite.preview(self) -> List<Preview> {
  // The coach is shown the very words that will be written.
  spec written = retelling.adapted(@passage, @from, @to)
  claim result.size == written.size
  claim every at, word in result {
    word.text == written[at].text and word.space == written[at].space
  }

  retold = retelling.adapted(@passage, @from, @to)
  List.filled_by(retold.size, at => {
    word = retold[at]
    Preview {
      start: word.start,
      text: word.text,
      space: word.space,
      is_changed: word.text != @passage[at].text,
    }
  })
}
