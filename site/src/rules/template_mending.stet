// How to put a slip in an opening or a closing right for everyone, or to let it stand.

import ../english/names { Cast }
import ../english/person { Person }
import ../english/pronouns
import ../english/retelling
import ../english/words { Word }
import ./frames { Version }
import ./mending
import ./revision { Revision }
import ./slips { Slip }
import ./template { Filling, Piece, Template }
import ./template_reading { anyone }

pub fn mended(version: Version, slip: Slip, cast: Cast) -> Revision? {
  subject = match slip.fault {
    :name(id) => try cast.person(id)
    :pronoun => Person {
      ..version.child,
      pronouns: (try pronouns.pronoun_of(words.key_of(slip.text))).0,
    }
    :verb(right) | :noun(right) => return replaced(version, slip, right)
  }

  // The words that a note would have rewritten become blanks, and the rest stay as they are.
  owner = template_reading.stand_in(version.child)
  rewrite = (try mending.mending_of(slip, version.reading.sentences, owner)).rewrite
  var passage = unread(version), sources = version.reading.sources
  for edit word in passage {
    reread = rewrite.passage.first_where(other => other.start == word.start) else continue
    if sources[word.start].is_blank() { continue }
    word = reread
    sources[word.start].standing = :fresh
  }

  Revision(passage, sources, rewrite.from, subject)
}

fn unread(version: Version) -> List<Word> {
  version.reading.sentences.flatten().map(word => word.unread())
}

// A verb that follows somebody else's pronoun is the same for everyone.
fn replaced(version: Version, slip: Slip, right: Str) -> Revision? {
  all = version.reading.sentences.flatten()
  at = try all.find_where(word => word.start == slip.start)
  filling: Filling = match all[at].sense {
    :verb(_, verb) if retelling.is_about(all[at], :player(anyone), all) =>
      :forms(revision.verb_forms(verb, all[at]))
    :verb(_, _) => :fixed(right)
    else => :forms(try revision.noun_forms(all, at))
  }

  var sources = version.reading.sources
  sources[slip.start].pieces = [Piece { filling, space: all[at].space }]
  Revision(unread(version), sources, :player(anyone), version.child)
}

// The template with a slip's word marked as being there on purpose.
pub fn marked_on_purpose(version: Version, slip: Slip) -> Template {
  spec shown = version.template.words_for(version.child)
  claim result.pieces.size == version.template.pieces.size
  claim every at, piece in version.template.pieces {
    result.pieces[at]
      == Piece { ..piece, is_on_purpose: piece.is_on_purpose or shown[at].start == slip.start }
  }

  var marked = version.template
  for at, word in version.template.words_for(version.child) {
    if word.start == slip.start { marked.pieces[at].is_on_purpose = true }
  }

  marked
}
