// Reads one child's version of an opening or a closing as a note is read, but without doubting what
// was settled when it was saved.
//
// Its owner is a stand-in for whoever gets it. So even in Leo's version, a blank for the name is
// told apart from a mention of Leo.

import ../english/agreement
import ../english/names { Cast }
import ../english/person { Person }
import ../english/pronouns
import ../english/referents
import ../english/role_doubts
import ../english/sentences
import ../english/words { Sense, Word }
import ./template { Piece, Template }

// No player has this id.
pub const anyone = 0

pub fn stand_in(child: Person) -> Person { Person { ..child, id: anyone } }

// The stand-in, as the page's questions show them.
pub fn unnamed(set: pronouns.Pronouns) -> Person {
  Person { id: anyone, name: "[player]", pronouns: set }
}

pub type Standing =
  | settled   // It means whoever gets it if it's a blank, and otherwise it doesn't.
  | fresh     // It has just been typed, and is read as it would be in the child's note.
  | doubtful  // The same, except that it may be a mention that has been moved.

// The pieces that make up one word.
pub data Source { pieces: List<Piece>, standing: Standing }

pub fn Source.is_blank(self) -> Bool { @pieces.any(piece => piece.is_blank()) }

// `sources` goes by each word's start.
pub data Reading { sentences: List<List<Word>>, sources: Map<Int, Source> }

// `standings` has one for each piece, or is empty if they're all settled.
pub fn Reading.new(
  template: Template,
  child: Person,
  cast: Cast,
  standings: [Standing] = [],
) -> Reading {
  unread = template.words_for(child)
  var named = List<Word>(), sources = Map<Int, Source>(), first = 0
  for word in cast.mark_names(masked(unread, template), child.id) {
    var end = first + 1
    while unread.get(end) is some(next) and next.start < word.end() { end += 1 }

    source = Source {
      pieces: template.pieces[first..end].list(),
      standing: standings.get(first) else :settled,
    }

    named.push(with_name_read(word, unread[first], source, child))
    sources[word.start] = source
    first = end
  }

  var done = List<List<Word>>()
  for sentence in sentences.split(named) {
    done.push(with_pronouns_read(sentence, referents.last_sentence(done), sources, child, cast))
  }

  Reading { sentences: done, sources }
}

// A blank mustn't be taken for part of a name. All that the words round it need to know is whether
// it's a pronoun.
fn masked(take all: List<Word>, template: Template) -> List<Word> {
  for at, piece in template.pieces {
    if not piece.is_blank() { continue }
    all[at].key = if pronouns.pronoun_of(all[at].key) is none { "\u{fffc}" } else { "theirs" }
  }

  all
}

// `unread` is the word's first piece.
fn with_name_read(word: Word, unread: Word, source: Source, child: Person) -> Word {
  if source.pieces[0].filling is :name(form, _) {
    return Word { ..unread, sense: :name(anyone, form) }
  }

  if source.pieces[0].is_blank() { return unread }

  senses = word.senses().flat_map(sense => name_senses(sense, source.standing, child))
  Word {
    ..word,
    sense: senses[0],
    other_senses: senses[1..].list(),
    is_on_purpose: unread.is_on_purpose,
  }
}

fn name_senses(sense: Sense, standing: Standing, child: Person) -> List<Sense> {
  match (sense, standing) {
    (:name(id, form), :fresh) if id == child.id => [:name(anyone, form)]
    (:name(id, form), :doubtful) if id == child.id => [:name(anyone, form), sense]
    else => [sense]
  }
}

fn with_pronouns_read(
  named: [Word],
  previous: [Word],
  sources: Map<Int, Source>,
  child: Person,
  cast: Cast,
) -> List<Word> {
  var sentence = agreement.with_verbs(named)

  // A pronoun that's on purpose is never read as the owner's, and nor must one that's fixed.
  for edit word in sentence {
    source = sources[word.start]
    is_fixed = source.standing == :settled and not source.is_blank()
    if is_fixed and pronouns.pronoun_of(word.key)?.0 == child.pronouns { word.is_on_purpose = true }
  }

  referents.mark_pronouns(edit sentence, previous, stand_in(child), cast)
  for at, word in named {
    sentence[at].is_on_purpose = word.is_on_purpose

    // A doubtful pronoun could always be somebody else's.
    if sentence[at].sense is :pronoun(_, role) and sources[word.start].standing == :doubtful {
      sentence[at].other_senses.push(:pronoun(:outsider, role))
    }
  }

  sentence = role_doubts.added_to(sentence)
  for edit word in sentence {
    if sources[word.start].is_blank() { settle_blank(edit word) }
  }

  sentence
}

// A blank is in no doubt.
fn settle_blank(edit word: Word) {
  match word.sense {
    :pronoun(_, role) => (word.sense, word.other_senses) = (:pronoun(:player(anyone), role), [])
    :plain | :verb(_, _) => (word.sense, word.other_senses) = (:plain, [])
    :name(_, _) => {}
  }
}
