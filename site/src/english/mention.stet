import ./names { Cast }
import ./person { Person }
import ./pronouns { Pronouns, Role }
import ./words { Word }

// A pronoun in the owner's note, and the words around it.
pub data Mention {
  sentence: [Word],
  at: Int,
  previous: [Word],
  set: Pronouns,
  role: Role,
  owner: read Person,
  cast: read Cast,
}

pub fn Mention.before(self) -> [Word] { @sentence[..@at] }

pub fn Mention.is_on_purpose(self) -> Bool { @sentence[@at].is_on_purpose }

pub fn Mention.continues_paragraph(self) -> Bool { @previous.last()?.space.has('\n') == false }
