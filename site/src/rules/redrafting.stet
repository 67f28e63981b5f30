// Turns what the coach has typed for one child into an opening or a closing for everyone.
//
// One child's version doesn't show all that was saved: in Leo's, a mention of Leo looks like the
// blank for a name. So the new text is compared with that version, and what's the same is kept.

import diff
import unicode
import ../english/classes
import ../english/names { Cast }
import ../english/person { Person }
import ../english/pronouns
import ../english/sentences
import ../english/verbs
import ../english/words { Word }
import ./revision { Revision }
import ./template { Piece, Template, fixed_pieces }
import ./template_reading { Source }

pub fn redraft(saved: Template, text: Str, child: Person, cast: Cast) -> Revision {
  shown = Shown { words: saved.words_for(child), pieces: saved.pieces }
  before = sentences_in(words.joined(shown.words), child, cast)
  after = sentences_in(unicode.trim(text), child, cast)
  twins = twins_of(before, after)
  var gone = List<List<Word>>(), come = List<List<Word>>()
  for at, sentence in before {
    if not twins.has(at) { gone.push(sentence) }
  }

  for at, sentence in after {
    if twins[at] is none { come.push(sentence) }
  }

  changed = Changes(gone, come)
  lost = changed.lost_mentions(shown, child)
  var sources = List<Source>()
  for at, sentence in after {
    if twins[at] is some(twin) {
      sources.push(shown.kept(before[twin], sentence[sentence.size - 1].space))
    } else {
      sources += sentence.map(word => changed.source_of(word, shown, lost, child))
    }
  }

  draft = Template { pieces: sources.flat_map(source => source.pieces) }
  standings = sources.flat_map(source => source.pieces.map(_ => source.standing))
  Revision.typed(draft, standings, child, cast)
}

fn sentences_in(text: Str, child: Person, cast: Cast) -> List<List<Word>> {
  sentences.split(cast.words_in(text, child.id))
}

// The saved pieces, and the word that each is in the child's version.
data Shown { words: List<Word>, pieces: List<Piece> }

fn Shown.piece_at(self, start: Int) -> Piece? {
  @pieces[try @words.find_where(word => word.start == start)]
}

// A sentence's pieces as they were saved, with another space after them.
fn Shown.kept(self, sentence: [Word], space: Str) -> Source {
  first = @words.partition_point(word => word.start < sentence[0].start)
  end = @words.partition_point(word => word.start < sentence[sentence.size - 1].end())
  var pieces = @pieces[first..end].list()
  if edit pieces.last() is some(last) { last.space = space }
  Source { pieces, standing: :settled }
}

// For each sentence that was left alone or only moved, where it was before.
fn twins_of(before: [List<Word>], after: [List<Word>]) -> List<Int?> {
  (old_texts, new_texts) = (before.map(text_of), after.map(text_of))
  var twins = List<Int?>.filled(after.size, none)
  for change in diff.items(old_texts, new_texts) {
    if change is :same(was, now) { twins[now] = was }
  }

  for now, text in new_texts {
    for was, earlier in old_texts {
      if twins[now] is none and earlier == text and not twins.has(was) { twins[now] = was }
    }
  }

  twins
}

fn text_of(sentence: [Word]) -> Text { unicode.trim(words.joined(sentence)) }

// What a word of a changed sentence was before. It's steady if enough of its sentence is the same
// that it still means what it did.
data Origin { word: Word, is_steady: Bool }

// The words of the sentences that have gone, and the origins of new words by their starts.
data Changes { gone: List<Word>, origins: Map<Int, Origin> }

fn Changes.new(before: [List<Word>], after: [List<Word>]) -> Changes {
  (gone, come) = (before.flatten(), after.flatten())
  (old_homes, new_homes) = (homes_of(before), homes_of(after))
  var pairs = Map<Int, Int>(), kept_counts = Map<(Int, Int), Int>()
  for change in diff.items(gone.map(word => word.key), come.map(word => word.key)) {
    :same(was, now) = change else continue
    pairs[now] = was
    if says_something(come[now]) {
      kept_counts.get_or_insert((old_homes[was], new_homes[now]), 0) += 1
    }
  }

  var origins = Map<Int, Origin>()
  for now, was in pairs {
    (old_home, new_home) = (old_homes[was], new_homes[now])
    shorter = min(before[old_home].count(says_something), after[new_home].count(says_something))
    is_half_kept = 2 * (kept_counts.get((old_home, new_home)) else 0) >= shorter

    // It's the word before that tells "my daughter" from "your daughter".
    has_neighbor =
      pairs.get(now - 1) == was - 1 or (come[now].is_person() and pairs.get(now + 1) == was + 1)
    origins[come[now].start] = Origin { word: gone[was], is_steady: is_half_kept and has_neighbor }
  }

  Changes { gone, origins }
}

// The sentence that each word is in.
fn homes_of(all: [List<Word>]) -> List<Int> {
  List.filled_by(all.size, at => List.filled(all[at].size, at)).flatten()
}

fn says_something(word: Word) -> Bool {
  word.is_spoken()
    and not word.is_person()
    and not classes.is_function_word(word.key)
    and verbs.auxiliary(word.key) is none
}

type Likeness = name | pronoun

// How a word could be taken for the child's own.
fn likeness(word: Word, child: Person) -> Likeness? {
  if word.senses().any(sense => sense is :name(id, _) and id == child.id) { return :name }
  if pronouns.pronoun_of(word.key)?.0 == child.pronouns { :pronoun } else { none }
}

// The mentions that look like the child, and that are no longer surely where they were.
fn Changes.lost_mentions(self, shown: Shown, child: Person) -> List<Likeness> {
  @gone
    .filter(word => shown.piece_at(word.start)?.is_blank() == false)
    .filter(word => not @origins.any((_, origin) => origin.is_steady and origin.word == word))
    .filter_map(word => likeness(word, child))
}

fn Changes.source_of(self, word: Word, shown: Shown, lost: [Likeness], child: Person) -> Source {
  like = likeness(word, child)
  origin: read Origin? = @origins.get(word.start)
  piece = shown.piece_at(origin?.word.start else -1)
  marked = fixed_pieces(Word { ..word, is_on_purpose: piece?.is_on_purpose == true })

  if origin?.is_steady == true and piece is some(saved) {
    if keeps_its_blank(saved, word) and origin?.word.text == word.text {
      return Source { pieces: [Piece { ..saved, space: word.space }], standing: :settled }
    }

    is_mention = like is not none and not saved.is_blank()
    return Source { pieces: marked, standing: if is_mention { :settled } else { :fresh } }
  }

  match like {
    some(kind) if lost.has(kind) => Source { pieces: fixed_pieces(word), standing: :doubtful }
    none if word.is_person() => Source { pieces: marked, standing: :fresh }
    else => Source { pieces: fixed_pieces(word), standing: :fresh }
  }
}

// A name keeps its form, and "child" stays "daughter" for a she. A pronoun or a verb is read again,
// since a change elsewhere can alter it, as in "thank her" and "thank her parents".
fn keeps_its_blank(piece: Piece, word: Word) -> Bool {
  match piece.filling {
    :name(_, _) => true
    :forms(forms) => forms.she != forms.he and pronouns.pronoun_of(word.key) is none
    :fixed(_) | :apostrophe(_) => false
  }
}
