// The mistakes that borrowing leaves behind.

import ../english/person { Person }
import ../english/pronouns
import ../english/retelling
import ../english/words { Who, Word }
import ./note { Note }

pub type Fault =
  | name(player: Int)  // A teammate's name, which the coach hasn't said is on purpose.
  | pronoun            // A pronoun that fits nobody nearby.
  | verb(right: Text)  // A verb that doesn't agree with its pronoun.

pub data Slip { key start: Int, text: Text, fault: Fault }

pub fn slips_in(sentence: [Word], owner: Person) -> List<Slip> {
  claim every word in sentence {
    if word.sense is :name(id, _) and id != owner.id and not word.is_deliberate {
      result.has(Slip { start: word.start, text: word.text, fault: :name(id) })
    }
  }

  // The player's own name is never a slip, and nor is a word that's there on purpose.
  claim every slip in result {
    slip.fault != :name(owner.id)
      and any word in sentence { word.start == slip.start and not word.is_deliberate }
  }

  sentence.filter_map(word => slip_at(word, sentence, owner))
}

fn slip_at(word: Word, sentence: [Word], owner: Person) -> Slip? {
  if word.is_deliberate { return none }
  fault = match word.sense {
    :name(id, _) if id != owner.id => Fault.name(id)
    :pronoun(:unclaimed, _) => Fault.pronoun
    :verb(_, _) => Fault.verb(try agreeing_form(word, sentence))
    else => return none
  }

  Slip { start: word.start, text: word.text, fault }
}

// None if the verb is already in that form.
fn agreeing_form(word: Word, sentence: [Word]) -> Text? {
  :verb(subject, forms) = word.sense else return none
  pronoun = try sentence.first_where(other => other.start == subject)
  right = forms.after((try pronouns.pronoun_of(pronoun.key)).0)
  if right == word.key { none } else { retelling.styled_like(right, word.text) }
}

// The note with a slip put right. A name takes its pronouns and their verbs along, as far as the
// next sentence that names that teammate, which has a slip of its own.
pub fn mended(sentences: [List<Word>], slip: Slip, owner: Person) -> Note {
  first = sentences.find_where(sentence => sentence.any(word => word.start == slip.start))
    else return Note.written(sentences.flatten())

  var note = Note.written(sentences[..first].flatten())
  end = if slip.fault is :name(id) { end_of_mention(sentences, first, id) } else { first + 1 }
  passage = sentences[first..end].flatten()
  note.append(match slip.fault {
    :name(id) => Note.retold(passage, :player(id), owner, owner)
    :pronoun => Note.retold(passage, :unclaimed, owner, owner)
    :verb(right) => Note.written(passage.map(word => if word.start == slip.start {
      Word { ..word, text: right }
    } else {
      word
    }))
  })

  note.append(Note.written(sentences[end..].flatten()))
  note
}

fn end_of_mention(sentences: [List<Word>], first: Int, id: Int) -> Int {
  var end = first + 1
  while sentences.get(end) is some(sentence) and only_has_pronouns_of(sentence, id) { end += 1 }
  end
}

fn only_has_pronouns_of(sentence: [Word], id: Int) -> Bool {
  sentence.any(word => word.sense is :pronoun(:player(meant), _) and meant == id)
    and not sentence.any(word => word.sense is :name(named, _) and named == id)
}

// The note with a slip's word marked as being there on purpose.
pub fn excused(note: Note, slip: Slip) -> Note {
  Note {
    ..note,
    deliberate: note.deliberate + [words.Mark { start: slip.start, key: words.key_of(slip.text) }],
  }
}
