// Reads every note and compares each with the others. All that the page shows comes from here.

import ../english/names { Cast }
import ../english/words { Word }
import ./kinds { Kind }
import ./note { Note }
import ./overlap { Outline, Pair, Passages }
import ./slips { Slip }
import ./squad { Player, Squad }
import ./wording { Names }

// `label` is what the coach has said that it is.
pub data Sentence { words: List<Word>, outline: Outline, guess: Kind, label: Kind? }

pub fn Sentence.kind(self) -> Kind { @label else @guess }

pub fn Sentence.text(self) -> Text { words.joined(@words).trim() }

// False for a blank line or a row of dashes.
pub fn Sentence.is_spoken(self) -> Bool { @words.any(word => word.is_spoken()) }

// The coach has said that it's a compliment.
pub fn Sentence.is_confirmed_compliment(self) -> Bool {
  @label is some(label) and label.is_compliment() and @is_spoken()
}

// The page guesses that it's a compliment, and the coach hasn't said.
pub fn Sentence.is_unconfirmed_compliment(self) -> Bool {
  @label is none and @guess.is_compliment()
}

// The same two, for something to work on.
pub fn Sentence.is_confirmed_advice(self) -> Bool {
  @label is some(label) and label.is_advice() and @is_spoken()
}

pub fn Sentence.is_unconfirmed_advice(self) -> Bool { @label is none and @guess.is_advice() }

// One player's note, once it has been read.
pub data Draft { player: Player, sentences: List<Sentence>, passages: Passages, slips: List<Slip> }

pub fn Draft.id(self) -> Int { @player.id() }
pub fn Draft.words(self) -> List<Word> { @sentences.flat_map(sentence => sentence.words) }
pub fn Draft.is_blank(self) -> Bool { @player.note.text.is_blank() }

pub fn Draft.sentence_at(self, start: Int) -> read Sentence? {
  @sentences.last_where(sentence => sentence.words[0].start <= start)
}

pub data Review { cast: Cast, names: Names, drafts: List<Draft>, pairs: List<Pair> }

// Each sentence has the label that the coach gave to its wording, and no other.
pub spec fn has_labels(draft: Draft, labels: Map<Text, Kind>) -> Bool {
  every sentence in draft.sentences { sentence.label == labels.get(sentence.outline.whole) }
}

// The draft has the sentences of its player's note, each with its own wording and guess, and the
// passages of those that are spoken.
pub spec fn is_read(draft: Draft, cast: Cast, names: Names) -> Bool {
  spoken = draft.sentences.filter(sentence => sentence.is_spoken())
  draft.sentences.map(sentence => sentence.words)
      == draft.player.note.sentences(draft.player.person, cast)
    and (every sentence in draft.sentences {
      sentence.outline == Outline(wording.wording_of(sentence.words, names))
        and sentence.guess == kinds.kind_of(sentence.words)
    })
    and draft.passages == Passages(spoken.map(sentence => sentence.outline))
}

// The draft has the slips of each of its sentences, and so every teammate's name that isn't marked.
pub spec fn has_all_slips(draft: Draft) -> Bool {
  owner = draft.player.person
  draft.slips == draft.sentences.flat_map(sentence => slips.slips_in(sentence.words, owner))
    and every sentence in draft.sentences {
      every word in sentence.words {
        if word.sense is :name(id, _) and id != owner.id and not word.is_on_purpose {
          draft.slips.has(Slip { start: word.start, text: word.text, fault: :name(id) })
        }
      }
    }
}

// How much of one note is in the other.
pub spec fn share_of(one: Draft, other: Draft) -> Int {
  overlap.percent_shared(one.sentences.map(sentence => sentence.outline), other.passages)
}

pub spec fn is_pair_of(pair: Pair, first: Draft, second: Draft) -> Bool {
  pair.first == first.id()
    and pair.second == second.id()
    and pair.are_siblings
      == (first.id() != second.id() and first.player.family == second.player.family)
    and pair.percent == max(share_of(first, second), share_of(second, first))
}

// Each pair has the figures of two of the notes, and no two that share a word are left out.
pub spec fn are_pairs_of(pairs: [Pair], drafts: [Draft]) -> Bool {
  (every pair in pairs { is_among(pair, drafts) }) and every at in 0..drafts.size {
    every later in at + 1..drafts.size { is_listed(pairs, drafts[at], drafts[later]) }
  }
}

spec fn is_among(pair: Pair, drafts: [Draft]) -> Bool {
  pair.percent > 0 and any at in 0..drafts.size {
    any later in at + 1..drafts.size { is_pair_of(pair, drafts[at], drafts[later]) }
  }
}

spec fn is_listed(pairs: [Pair], first: Draft, second: Draft) -> Bool {
  if share_of(first, second) > 0 or share_of(second, first) > 0 {
    any pair in pairs { is_pair_of(pair, first, second) }
  }
}

pub fn Review.new(squad: Squad) -> Review {
  claim result.cast == squad.cast() and result.names == Names(result.cast.people)
  claim result.drafts.map(draft => draft.player) == squad.players
  claim every draft in result.drafts { has_labels(draft, squad.labels) }
  claim every draft in result.drafts {
    is_read(draft, result.cast, result.names) and has_all_slips(draft)
  }

  claim are_pairs_of(result.pairs, result.drafts)

  cast = squad.cast()
  names = Names(cast.people)
  drafts = squad.players.map(player => read_draft(player, cast, names, squad.labels))
  Review { cast, names, pairs: pairs_of(drafts), drafts }
}

// The same review, with one player's note read afresh. That's much quicker than a new one. A word
// that ends at `typing_at` isn't a slip yet, since "He" may be on its way to "Her".
pub fn Review.rereading(
  self,
  player: Player,
  labels: Map<Text, Kind>,
  typing_at: Int? = none,
) -> Review {
  claim if every draft in @drafts { has_labels(draft, labels) } {
    every draft in result.drafts { has_labels(draft, labels) }
  }

  at = @drafts.find_where(draft => draft.id() == player.id()) else return self
  var drafts = copy @drafts
  drafts[at] = read_draft(player, @cast, @names, labels)
  pairs = pairs_of(drafts)
  drafts[at].slips.retain(slip => slip.start + slip.text.size != typing_at)
  Review { cast: @cast, names: @names, pairs, drafts }
}

// The squad without one player's note, so that it stays the same while that note is typed in.
pub fn blanked(take whole: Squad, id: Int?) -> Squad {
  if id is some(found) { whole.write(found, Note {}) }
  whole
}

// What the page shows is what a new review would, apart from a slip in the word that's being typed.
pub proof fn rereading_is_fresh(whole: Squad, player: Player, typing_at: Int?) {
  require whole.players.has(player)
  require Review(whole) returns _, Review(blanked(whole, player.id())) returns _
  require Review(blanked(whole, player.id()))
    .rereading(player, whole.labels, typing_at: typing_at) returns _

  spec shown =
    Review(blanked(whole, player.id())).rereading(player, whole.labels, typing_at: typing_at)
  spec fresh = Review(whole)
  claim shown.cast == fresh.cast and shown.names == fresh.names and shown.pairs == fresh.pairs
  claim shown.drafts.size == fresh.drafts.size
  claim every at, draft in fresh.drafts {
    finished = draft.slips.filter(slip => slip.start + slip.text.size != typing_at)
    shown.drafts[at]
      == if draft.id() == player.id() { Draft { ..draft, slips: finished } } else { draft }
  }

  spec others = blanked(whole, player.id())
  spec before = Review(others)
  prove others.players.size == whole.players.size
  prove identical(others.players.map(each => each.person), whole.players.map(each => each.person))
  prove identical(others.cast(), whole.cast())
  prove identical(before.cast, fresh.cast) and identical(before.names, fresh.names)
  prove before.drafts.size == fresh.drafts.size
  prove every at in 0..fresh.drafts.size { before.drafts[at].id() == whole.players[at].id() }
  prove every at in 0..fresh.drafts.size {
    if whole.players[at].id() != player.id() { identical(before.drafts[at], fresh.drafts[at]) }
  }

  if before.drafts.find_where(draft => draft.id() == player.id()) is some(at) {
    prove identical(whole.players[at], player)
    prove identical(
      before.drafts.with_item_at(at, read_draft(player, before.cast, before.names, whole.labels)),
      fresh.drafts,
    )
  }
}

fn read_draft(player: Player, cast: Cast, names: Names, labels: Map<Text, Kind>) -> Draft {
  claim result.player == player and is_read(result, cast, names)
  claim has_labels(result, labels)
  claim has_all_slips(result)

  sentences = player.note.sentences(player.person, cast).map(sentence => {
    outline = Outline(wording.wording_of(sentence, names))
    Sentence {
      words: sentence,
      guess: kinds.kind_of(sentence),
      label: labels.get(outline.whole),
      outline,
    }
  })

  passages = Passages(sentences.filter_map(sentence => if sentence.is_spoken() {
    sentence.outline
  } else {
    none
  }))

  found = sentences.flat_map(sentence => slips.slips_in(sentence.words, player.person))
  prove every sentence in sentences {
    every slip in slips.slips_in(sentence.words, player.person) { found.has(slip) }
  }

  Draft { player, sentences, passages, slips: found }
}

// Every two notes that share something. Those that are too alike come first, siblings foremost.
fn pairs_of(drafts: [Draft]) -> List<Pair> {
  claim are_pairs_of(result, drafts)
  claim every later in 1..result.size {
    (one, next) = (result[later - 1], result[later])
    urgency(one) > urgency(next) or (urgency(one) == urgency(next) and one.percent >= next.percent)
  }

  outlines = drafts.map(draft => draft.sentences.map(sentence => sentence.outline))
  var pairs = List<Pair>()
  for at, first in drafts {
    for later in at + 1..drafts.size {
      invariant every pair in pairs { is_among(pair, drafts) }
      invariant every one in 0..at {
        every other in one + 1..drafts.size { is_listed(pairs, drafts[one], drafts[other]) }
      }

      invariant every other in at + 1..later { is_listed(pairs, first, drafts[other]) }

      second = drafts[later]
      percent = max(
        overlap.percent_shared(outlines[at], second.passages),
        overlap.percent_shared(outlines[later], first.passages),
      )
      are_siblings = squad.are_siblings(first.player, second.player)
      if percent > 0 {
        pairs.push(Pair { first: first.id(), second: second.id(), are_siblings, percent })
      }
    }
  }

  pairs.sorted_by(
    pair => (
      not pair.is_too_alike(),
      not (pair.is_too_alike() and pair.are_siblings),
      -pair.percent,
    )
  )
}

spec fn urgency(pair: Pair) -> Int {
  if not pair.is_too_alike() { 0 } else if pair.are_siblings { 2 } else { 1 }
}

pub fn Review.draft(self, id: Int) -> read Draft? { @drafts.first_where(draft => draft.id() == id) }

// The other players whose notes have the same sentence.
pub fn Review.also_in(self, sentence: Sentence, owner: Int) -> List<Int> {
  claim every id: Int {
    result.has(id)
      == (id != owner and any draft in @drafts {
        draft.id() == id and draft.passages.has_sentence(sentence.outline)
      })
  }

  @others_where(owner, draft => draft.passages.has_sentence(sentence.outline))
}

// The other players whose notes have the same sentence, or over half of it.
pub fn Review.mostly_in(self, sentence: Sentence, owner: Int) -> List<Int> {
  claim every id: Int {
    result.has(id)
      == (id != owner
        and any draft in @drafts { draft.id() == id and has_most_of(draft, sentence.outline) })
  }

  outline = sentence.outline
  @others_where(
    owner,
    draft => draft.passages.has_sentence(outline)
      or draft.passages.covered(outline).count(is_covered => is_covered) * 2 > outline.size,
  )
}

pub spec fn has_most_of(draft: Draft, outline: Outline) -> Bool {
  shared = draft.passages.covered(outline).count(is_covered => is_covered)
  draft.passages.has_sentence(outline) or shared > outline.size - shared
}

fn Review.others_where(self, owner: Int, is_wanted: fn(Draft) -> Bool) -> List<Int> {
  @drafts.filter_map(draft => if draft.id() != owner and is_wanted(draft) {
    draft.id()
  } else {
    none
  })
}
