// The text of an opening or a closing, with a blank for each word that depends on the child.
//
// Which words are blanks is settled when it's saved. So a child's version depends on that child
// alone, and not on whom it was written for or who else is on the squad.

import json { Json }
import unicode
import ../english/person { Person }
import ../english/pronouns { Pronouns }
import ../english/words { NameForm, Word }

// A pronoun, a verb or a word such as "daughter", as it's written for each set of pronouns.
pub data Forms { she: Text, he: Text, they: Text }
pub Forms is Json

pub fn Forms.of(self, set: Pronouns) -> Str {
  match set {
    :she => @she
    :he => @he
    :they => @they
  }
}

pub type Filling =
  | fixed(Text)  // One word, which is the same for everyone.
  | name(form: NameForm, is_shouted: Bool)
  | forms(Forms)
  | apostrophe(Text)  // That of "James' goal", which needs an "s" after "Maya".

pub Filling is Json

pub data Piece { filling: Filling, space: Text = "", is_on_purpose: Bool = false }
pub Piece is Json { is_on_purpose as "is_deliberate" }  // Saves and backups have this name.

pub fn Piece.is_blank(self) -> Bool { @filling is not :fixed(_) }

// A name can be several words, and it's kept as those, since a later reading may group them anew.
pub fn fixed_pieces(word: Word) -> List<Piece> {
  claim every piece in result { not piece.is_blank() }

  parts = if word.could_be_name() { words.split("{word.text}{word.space}") } else { [word] }
  parts.map(part => Piece {
    filling: :fixed(part.text),
    space: part.space,
    is_on_purpose: word.is_on_purpose and part.start == parts[0].start,
  })
}

pub data Template { pieces: List<Piece> = [] }
pub Template is Json

// One word for each piece, with no senses read.
pub fn Template.words_for(self, child: Person) -> List<Word> {
  claim result.size == @pieces.size
  claim every at, piece in @pieces {
    result[at].space == piece.space and is_filled(result[at].text, piece.filling, child)
  }

  var all = List<Word>()
  for at, piece in @pieces {
    text = @text_at(at, child)
    all.push(Word {
      start: if all.last() is some(last) { last.end() + last.space.size } else { 0 },
      key: words.key_of(text),
      text,
      space: piece.space,
      is_on_purpose: piece.is_on_purpose,
    })
  }

  all
}

// A blank has this child's name, or the form for their pronouns, and any other word is as written.
spec fn is_filled(text: Str, filling: Filling, child: Person) -> Bool {
  match filling {
    :fixed(written) => text == written
    :name(form, is_shouted) => {
      name = if is_shouted { unicode.upper(child.called(form)) } else { child.called(form) }
      text == name or "{text}." == name
    }
    :forms(forms) => (if child.pronouns == :she { text == forms.she })
      and (if child.pronouns == :he { text == forms.he })
      and (if child.pronouns == :they { text == forms.they })
    :apostrophe(mark) => text == mark or text == "{mark}s"
  }
}

fn Template.text_at(self, at: Int, child: Person) -> Text {
  require 0 <= at < @pieces.size
  claim is_filled(result, @pieces[at].filling, child)

  piece = @pieces[at]
  match piece.filling {
    :fixed(text) => text
    :forms(forms) => forms.of(child.pronouns)
    :name(form, is_shouted) => {
      name = if is_shouted { unicode.upper(child.called(form)) } else { child.called(form) }

      // "T.J." takes no second period.
      ends_sentence = piece.space.is_empty() and @pieces.get(at + 1)?.filling == :fixed(".")
      if ends_sentence { name.trim_suffix(".") } else { name }
    }
    :apostrophe(mark) => {
      follows_s = @pieces.get(at - 1)?.filling is some(:name(form, _))
        and words.key_of(child.called(form)).ends_with("s")
      if follows_s { mark } else { "{mark}s" }
    }
  }
}

pub fn Template.text_for(self, child: Person) -> Text {
  claim result == words.spelled(@words_for(child))

  words.joined(@words_for(child))
}
