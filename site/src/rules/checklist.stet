// What each note still needs before it's handed out.

import ./bookends { Bookends }
import ./frames { Frame }
import ./kinds { Kind }
import ./overlap { Pair }
import ./review { Draft, Review, Sentence, has_all_slips, are_pairs_of, has_labels, share_of }
import ./squad { Squad }
import ./template_reading

// A compliment that another child gets too is no longer specific to either of them.
pub type Compliment =
  | missing
  | shared(with_players: List<Int>)
  // A guess to ask about. `with_players` also get a compliment that the coach has confirmed.
  | unconfirmed(guess: Sentence, with_players: List<Int>)
  | own(quote: Text)

// Advice counts even if another note has it too.
pub type Advice = missing | unconfirmed(guess: Sentence) | confirmed(quote: Text)

pub data Checklist {
  key id: Int,
  is_blank: Bool,
  compliment: Compliment,
  advice: Advice,
  slip_count: Int,
  too_alike: List<Pair>,
}

pub fn Checklist.new(draft: Draft, review: Review, frame: Frame) -> Checklist {
  claim (result.advice == :missing) == every sentence in draft.sentences {
    not sentence.kind().is_advice() or (sentence.label is not none and not sentence.is_spoken())
  }

  claim (result.compliment == :missing)
    == every sentence in draft.sentences { not sentence.kind().is_compliment() }
  claim result.id == draft.id()
    and result.slip_count == draft.slips.size + frame.slip_count() + frame.repeats_in(draft).size
  claim every pair: Pair {
    result.too_alike.has(pair)
      == (review.pairs.has(pair)
        and (pair.first == draft.id() or pair.second == draft.id())
        and pair.is_too_alike())
  }

  Checklist {
    id: draft.id(),
    is_blank: draft.is_blank(),
    compliment: compliment_in(draft, review),
    advice: advice_in(draft),
    slip_count: draft.slips.size + frame.slip_count() + frame.repeats_in(draft).size,
    too_alike: review.pairs.filter(pair => pair.includes(draft.id()) and pair.is_too_alike()),
  }
}

fn compliment_in(draft: Draft, review: Review) -> Compliment {
  // A yes is always enough for a sentence that's the note's own.
  claim (result is :own(_)) == any sentence in draft.sentences {
    sentence.is_confirmed_compliment() and is_own(sentence, draft, review)
  }

  // Until then the coach is asked about the first guess that a yes would make count, if there's
  // one.
  claim if result is not :own(_) {
    asked = if result is :unconfirmed(guess, _) { some(guess) } else { none }
    asked == draft.sentences.first_where(
      sentence => sentence.is_unconfirmed_compliment() and is_own(sentence, draft, review)
    )
  }

  all = draft.sentences
  if all.first_where(
    sentence => sentence.is_confirmed_compliment() and is_own(sentence, draft, review)
  ) is some(own) {
    return :own(own.text())
  }

  if all.first_where(
    sentence => sentence.is_unconfirmed_compliment() and is_own(sentence, draft, review)
  ) is some(guess) {
    confirmed = all.first_where(sentence => sentence.is_confirmed_compliment())
      else return :unconfirmed(guess, [])
    return :unconfirmed(guess, review.mostly_in(confirmed, draft.id()))
  }

  first = all.first_where(sentence => sentence.kind().is_compliment()) else return :missing
  :shared(review.mostly_in(first, draft.id()))
}

fn is_own(sentence: Sentence, draft: Draft, review: Review) -> Bool {
  review.mostly_in(sentence, draft.id()).is_empty()
}

fn advice_in(draft: Draft) -> Advice {
  // A yes is always enough.
  claim (result is :confirmed(_)) == any sentence in draft.sentences {
    sentence.label is some(:advice | :both) and sentence.is_spoken()
  }

  // Until then the coach is asked about the first guess that has no answer, if there's one.
  claim if result is not :confirmed(_) {
    asked = if result is :unconfirmed(guess) { some(guess) } else { none }
    asked == draft.sentences.first_where(
      sentence => sentence.label is none and sentence.guess is :advice | :both
    )
  }

  all = draft.sentences
  if all.first_where(sentence => sentence.is_confirmed_advice()) is some(confirmed) {
    return :confirmed(confirmed.text())
  }

  :unconfirmed(all.first_where(sentence => sentence.is_unconfirmed_advice()) else return :missing)
}

pub table Need | label: Str {
  compliment   | "Needs a compliment"
  advice       | "Needs something to work on"
  mending      | "Has a slip to check"
  rewording    | "Too much like another"
}

pub fn Checklist.has(self, need: Need) -> Bool {
  match need {
    :compliment => @compliment is not :own(_)
    :advice => @advice is not :confirmed(_)
    :mending => @slip_count > 0
    :rewording => not @too_alike.is_empty()
  }
}

pub fn Checklist.needs(self) -> List<Need> { Need.all.filter(need => @has(need)) }

pub fn Checklist.is_ready(self) -> Bool {
  claim result
    == (@compliment is :own(_)
      and @advice is :confirmed(_)
      and @slip_count <= 0
      and @too_alike.is_empty())

  not Need.all.any(need => @has(need))
}

// No note is ready unless the coach has said that one of its own sentences is a compliment.
pub proof fn a_guess_is_never_enough(
  draft: Draft,
  review: Review,
  frame: Frame,
  labels: Map<Text, Kind>,
) {
  require has_labels(draft, labels)
  claim if Checklist(draft, review, frame).is_ready() {
    any sentence in draft.sentences {
      labels.get(sentence.outline.whole) is some(:compliment | :both)
        and sentence.is_spoken()
        and review.mostly_in(sentence, draft.id()).is_empty()
    }
  }
}

// Nor unless they've said that one of its sentences is something to work on.
pub proof fn guessed_advice_is_never_enough(
  draft: Draft,
  review: Review,
  frame: Frame,
  labels: Map<Text, Kind>,
) {
  require has_labels(draft, labels)
  claim if Checklist(draft, review, frame).is_ready() {
    any sentence in draft.sentences {
      labels.get(sentence.outline.whole) is some(:advice | :both) and sentence.is_spoken()
    }
  }
}

// Nobody finds another child's name, there by accident, in a note that's ready. What this lemma and
// `ready_notes_are_unlike` require is what `Review.new` claims.
pub proof fn a_ready_note_names_nobody_else(draft: Draft, review: Review, frame: Frame) {
  require has_all_slips(draft)
  claim if Checklist(draft, review, frame).is_ready() {
    every sentence in draft.sentences {
      every word in sentence.words {
        if word.sense is :name(id, _) { id == draft.id() or word.is_on_purpose }
      }
    }
  }
}

// The same goes for its opening and closing. What this requires is what `Frame.new` claims.
pub proof fn nor_does_what_goes_round_it(draft: Draft, review: Review, frame: Frame) {
  require every version in frame.versions { frames.has_every_name(version) }
  claim if Checklist(draft, review, frame).is_ready() {
    every version in frame.versions {
      version.slips.is_empty() and every sentence in version.reading.sentences {
        every word in sentence {
          if word.sense is :name(id, _) {
            id == template_reading.anyone or id == version.child.id or word.is_on_purpose
          }
        }
      }
    }
  }
}

// Nor do they read one sentence twice.
pub proof fn a_ready_note_has_no_repeat(draft: Draft, review: Review, frame: Frame) {
  claim if Checklist(draft, review, frame).is_ready() {
    every sentence in draft.sentences {
      not (sentence.is_spoken() and frame.wordings.has(sentence.outline.whole))
    }
  }
}

// Nor do they find that half of it is another child's, or a fifth of it a sibling's.
pub proof fn ready_notes_are_unlike(review: Review, frame: Frame, at: Int, later: Int) {
  require are_pairs_of(review.pairs, review.drafts), 0 <= at < later < review.drafts.size

  spec (one, other) = (review.drafts[at], review.drafts[later])
  claim if Checklist(one, review, frame).is_ready() or Checklist(other, review, frame).is_ready() {
    limit = if squad.are_siblings(one.player, other.player) { 20 } else { 50 }
    share_of(one, other) < limit and share_of(other, one) < limit
  }
}

// No opening or closing changes a note or an alike figure. A review has both.
pub proof fn bookends_change_no_review(whole: Squad, bookends: Bookends) {
  require Review(whole) returns _, Review(with_bookends(whole, bookends)) returns _
  claim Review(with_bookends(whole, bookends)) == Review(whole)
}

fn with_bookends(take whole: Squad, bookends: Bookends) -> Squad {
  whole.bookends = bookends
  whole
}

// Nor do they change who has a compliment or something to work on, or whose note is too alike.
pub proof fn bookends_change_no_tick(draft: Draft, review: Review, one: Frame, other: Frame) {
  spec (first, second) = (Checklist(draft, review, one), Checklist(draft, review, other))
  claim first == Checklist { ..second, slip_count: first.slip_count }
}
