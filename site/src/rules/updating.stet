// Brings every note, the opening and the closing into line when a player's name or pronouns are
// changed.

import ../english/names { Cast, nobody }
import ../english/person { Person }
import ../english/retelling
import ../english/words { Word }
import ./bookends { Bookends, End }
import ./kinds { Kind }
import ./on_purpose
import ./review { Review, Sentence }
import ./rewrite { Rewrite }
import ./squad { Squad }
import ./template { Piece, Template }
import ./template_reading { Reading, Source }
import ./wording { Names }

// A rewrite of each whole note that the change could affect.
pub fn rewrites_for(person: Person, review: Review) -> List<Rewrite> {
  before = review.cast.person(person.id) else return []
  if before == person { return [] }

  var rewrites = List<Rewrite>()
  for draft in review.drafts {
    owner = if draft.id() == person.id { person } else { draft.player.person }
    passage = affected(draft.words(), before, person)
    rewrite = Rewrite { passage, from: :player(person.id), to: person, owner }
    if rewrite.note() != draft.player.note or not rewrite.doubts().is_empty() {
      rewrites.push(rewrite)
    }
  }

  rewrites
}

// A new spelling of a name is no reason to touch anything else.
fn affected(take passage: List<Word>, before: Person, after: Person) -> List<Word> {
  if before.pronouns != after.pronouns { return passage }
  passage.map(word => if word.could_be_name() { word } else { word.unread() })
}

// A rewrite of what the opening or the closing says of one player. Its blanks need none.
pub data Update { key end: End, rewrite: Rewrite, sources: Map<Int, Source> }

pub fn updates_for(person: Person, bookends: Bookends, cast: Cast) -> List<Update> {
  before = cast.person(person.id) else return []
  if before == person { return [] }

  // Of a pronoun that's like its owner's, a reading keeps more of the people whom it could mean.
  owner = template_reading.unnamed(before.pronouns)
  End.all.map(end => {
    Reading { sentences, sources } = Reading(bookends.at(end).template, owner, cast)
    passage = affected(sentences.flatten(), before, person)
    Update {
      end,
      rewrite: Rewrite { passage, from: :player(person.id), to: person, owner },
      sources,
    }
  })
}

pub fn Update.template(self) -> Template {
  retold = retelling.adapted(@rewrite.passage, @rewrite.from, @rewrite.to)
  var pieces = List<Piece>()
  for at, word in @rewrite.passage { pieces += @pieces_of(word, retold[at]) }
  Template { pieces }
}

fn Update.pieces_of(self, word: Word, retold: Word) -> List<Piece> {
  // Editing a player changes no blank, and makes none.
  spec saved = @sources[word.start]
  claim if saved.is_blank() {
    result == saved.pieces
  } else {
    every piece in result { not piece.is_blank() }
  }

  source = @sources[word.start]
  gains_mark = on_purpose.is_added_in_bookend(word, @rewrite)
  if source.is_blank() or (retold.text == word.text and not gains_mark) { return source.pieces }
  template.fixed_pieces(Word { ..retold, is_on_purpose: word.is_on_purpose or gains_mark })
}

// Labels are kept by wording, and a wording leaves out any word that's spelled like a name. So when
// names have changed since `before`, each label has to follow its sentence to the new wording.
pub fn carry_labels(edit squad: Squad, before: Review) {
  spec after = Review(old squad)
  claim squad.players == (old squad).players

  // Each answer reaches its sentence, unless another sentence that's now the same had another.
  claim every draft in after.drafts {
    every sentence in draft.sentences {
      if answer_for(sentence, draft.id(), before, everyone_in(before, after)) is not none {
        squad.labels.get(sentence.outline.whole) is some(kind)
          and is_carried(sentence.outline.whole, kind, before, after)
      }
    }
  }

  // No other sentence gains an answer, or has its own changed.
  claim every whole: Text {
    squad.labels.get(whole) == (old squad).labels.get(whole)
      or (squad.labels.get(whole) is some(kind) and is_carried(whole, kind, before, after))
  }

  now = Review(squad)
  everyone = everyone_in(before, now)
  for draft in now.drafts {
    for sentence in draft.sentences {
      if answer_for(sentence, draft.id(), before, everyone) is some(kind) {
        squad.labels[sentence.outline.whole] = kind
      }
    }
  }
}

// The coach gave this answer for a sentence that now has this wording.
spec fn is_carried(whole: Text, kind: Kind, before: Review, after: Review) -> Bool {
  any draft in after.drafts {
    any sentence in draft.sentences {
      sentence.outline.whole == whole
        and answer_for(sentence, draft.id(), before, everyone_in(before, after)) == kind
    }
  }
}

// The players, under their old names and their new ones.
data Everyone { cast: Cast, names: Names }

fn everyone_in(before: Review, after: Review) -> Everyone {
  people = before.cast.people + after.cast.people
  Everyone { cast: Cast(people), names: Names(people) }
}

// A name's periods can move the ends of sentences, so they're matched by their words and not by
// their positions.
fn answer_for(sentence: Sentence, owner: Int, before: Review, everyone: Everyone) -> Kind? {
  spec answered = before.draft(owner)?.sentences else []
  claim (result is not none) == any earlier in answered {
    earlier.label is not none
      and without_names(earlier, everyone) == without_names(sentence, everyone)
  }

  claim result is none or any earlier in answered {
    earlier.label == result
      and without_names(earlier, everyone) == without_names(sentence, everyone)
  }

  draft = try before.draft(owner)
  wanted = without_names(sentence, everyone)
  draft.sentences.first_where(
    earlier => earlier.label is not none and without_names(earlier, everyone) == wanted
  )?.label
}

// Whose note it is makes no difference here, since every name is left out.
fn without_names(sentence: Sentence, everyone: Everyone) -> List<Text> {
  wording.wording_of(everyone.cast.words_in(sentence.text(), nobody), everyone.names)
}
