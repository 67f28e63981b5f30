// Reads every note and compares each with the others. All that the page shows comes from here.

import ../english/names { Cast }
import ../english/words { Word }
import ./kinds { Kind }
import ./overlap { Outline, Pair, Passages }
import ./slips { Slip }
import ./squad { Player, Squad }
import ./wording { Names }

// `label` is what the coach has said that it is.
pub data Sentence { words: List<Word>, outline: Outline, guess: Kind, label: Kind? }

pub fn Sentence.kind(self) -> Kind { @label else @guess }

pub fn Sentence.text(self) -> Text { words.joined(@words).trim() }

// False for a blank line or a row of dashes.
pub fn Sentence.is_spoken(self) -> Bool { @words.any(word => word.is_spoken()) }

// The coach has said that it's a compliment.
pub fn Sentence.is_confirmed(self) -> Bool {
  @label is some(label) and label.is_compliment() and @is_spoken()
}

// The page guesses that it's a compliment, and the coach hasn't said.
pub fn Sentence.is_unconfirmed(self) -> Bool { @label is none and @guess.is_compliment() }

// One player's note, once it has been read.
pub data Draft { player: Player, sentences: List<Sentence>, passages: Passages, slips: List<Slip> }

pub fn Draft.id(self) -> Int { @player.id() }
pub fn Draft.words(self) -> List<Word> { @sentences.flat_map(sentence => sentence.words) }
pub fn Draft.is_blank(self) -> Bool { @player.note.text.is_blank() }

pub fn Draft.sentence_at(self, start: Int) -> read Sentence? {
  @sentences.last_where(sentence => sentence.words[0].start <= start)
}

pub data Review { cast: Cast, names: Names, drafts: List<Draft>, pairs: List<Pair> }

// Each sentence has the label that the coach gave to its wording, and no other.
pub spec fn has_labels(draft: Draft, labels: Map<Text, Kind>) -> Bool {
  every sentence in draft.sentences { sentence.label == labels.get(sentence.outline.whole) }
}

pub fn Review.new(squad: Squad) -> Review {
  claim every draft in result.drafts { has_labels(draft, squad.labels) }

  cast = squad.cast()
  names = Names(cast.people)
  drafts = squad.players.map(player => read_draft(player, cast, names, squad.labels))
  Review { cast, names, pairs: pairs_of(drafts), drafts }
}

// The same review, with one player's note read afresh. That's much quicker than a new one. A word
// that ends at `typing_at` isn't a slip yet, since "He" may be on its way to "Her".
pub fn Review.rereading(
  self,
  player: Player,
  labels: Map<Text, Kind>,
  typing_at: Int? = none,
) -> Review {
  claim if every draft in @drafts { has_labels(draft, labels) } {
    every draft in result.drafts { has_labels(draft, labels) }
  }

  var fresh = read_draft(player, @cast, @names, labels)
  fresh.slips.retain(slip => slip.start + slip.text.size != typing_at)
  var drafts = copy @drafts
  if drafts.find_where(draft => draft.id() == player.id()) is some(at) { drafts[at] = fresh }
  Review { cast: @cast, names: @names, pairs: pairs_of(drafts), drafts }
}

fn read_draft(player: Player, cast: Cast, names: Names, labels: Map<Text, Kind>) -> Draft {
  claim has_labels(result, labels)

  sentences = player.note.sentences(player.person, cast).map(sentence => {
    outline = Outline(wording.wording_of(sentence, names))
    Sentence {
      words: sentence,
      guess: kinds.kind_of(sentence),
      label: labels.get(outline.whole),
      outline,
    }
  })

  passages = Passages(sentences.filter_map(sentence => if sentence.is_spoken() {
    sentence.outline
  } else {
    none
  }))

  found = sentences.flat_map(sentence => slips.slips_in(sentence.words, player.person))
  Draft { player, sentences, passages, slips: found }
}

// Every two notes that share something. Those that are too alike come first, siblings foremost.
fn pairs_of(drafts: [Draft]) -> List<Pair> {
  outlines = drafts.map(draft => draft.sentences.map(sentence => sentence.outline))
  var pairs = List<Pair>()
  for at, first in drafts {
    for later in at + 1..drafts.size {
      second = drafts[later]
      percent = max(
        overlap.percent_shared(outlines[at], second.passages),
        overlap.percent_shared(outlines[later], first.passages),
      )
      are_siblings = squad.are_siblings(first.player, second.player)
      if percent > 0 {
        pairs.push(Pair { first: first.id(), second: second.id(), are_siblings, percent })
      }
    }
  }

  pairs.sorted_by(
    pair => (
      not pair.is_too_alike(),
      not (pair.is_too_alike() and pair.are_siblings),
      -pair.percent,
    )
  )
}

pub fn Review.draft(self, id: Int) -> read Draft? { @drafts.first_where(draft => draft.id() == id) }

// The other players whose notes have the same sentence.
pub fn Review.also_in(self, sentence: Sentence, owner: Int) -> List<Int> {
  @others_where(owner, draft => draft.passages.has_sentence(sentence.outline))
}

// The other players whose notes have the same sentence, or over half of it.
pub fn Review.mostly_in(self, sentence: Sentence, owner: Int) -> List<Int> {
  outline = sentence.outline
  @others_where(
    owner,
    draft => draft.passages.has_sentence(outline)
      or draft.passages.covered(outline).count(is_covered => is_covered) * 2 > outline.size,
  )
}

fn Review.others_where(self, owner: Int, is_wanted: fn(Draft) -> Bool) -> List<Int> {
  @drafts.filter_map(draft => if draft.id() != owner and is_wanted(draft) {
    draft.id()
  } else {
    none
  })
}
