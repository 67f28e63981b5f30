// What each note still needs before it's handed out.

import ./kinds { Kind }
import ./overlap { Pair }
import ./review { Draft, Review, Sentence, has_labels }

// A compliment that another child gets too is no longer specific to either of them.
pub type Compliment =
  | missing
  | shared(with_players: List<Int>)
  // A guess to ask about. `with_players` also get a compliment that the coach has confirmed.
  | unconfirmed(guess: Sentence, with_players: List<Int>)
  | own(quote: Text)

pub data Checklist {
  key id: Int,
  is_blank: Bool,
  compliment: Compliment,
  advice: Text?,
  slip_count: Int,
  too_alike: List<Pair>,
}

pub fn Checklist.new(draft: Draft, review: Review) -> Checklist {
  claim (result.advice is none)
    == every sentence in draft.sentences { not sentence.kind().is_advice() }
  claim (result.compliment == :missing)
    == every sentence in draft.sentences { not sentence.kind().is_compliment() }

  Checklist {
    id: draft.id(),
    is_blank: draft.is_blank(),
    compliment: compliment_in(draft, review),
    advice: draft.sentences.first_where(sentence => sentence.kind().is_advice())?.text(),
    slip_count: draft.slips.size,
    too_alike: review.pairs.filter(pair => pair.includes(draft.id()) and pair.is_too_alike()),
  }
}

fn compliment_in(draft: Draft, review: Review) -> Compliment {
  // A yes is always enough for a sentence that's the note's own.
  claim (result is :own(_)) == any sentence in draft.sentences {
    sentence.is_confirmed() and is_own(sentence, draft, review)
  }

  // Until then the coach is asked about the first guess that a yes would make count, if there's
  // one.
  claim if result is not :own(_) {
    asked = if result is :unconfirmed(guess, _) { some(guess) } else { none }
    asked == draft.sentences.first_where(
      sentence => sentence.is_unconfirmed() and is_own(sentence, draft, review)
    )
  }

  all = draft.sentences
  if all.first_where(sentence => sentence.is_confirmed() and is_own(sentence, draft, review))
      is some(own) {
    return :own(own.text())
  }

  if all.first_where(sentence => sentence.is_unconfirmed() and is_own(sentence, draft, review))
      is some(guess) {
    confirmed =
      all.first_where(sentence => sentence.is_confirmed()) else return :unconfirmed(guess, [])
    return :unconfirmed(guess, review.mostly_in(confirmed, draft.id()))
  }

  first = all.first_where(sentence => sentence.kind().is_compliment()) else return :missing
  :shared(review.mostly_in(first, draft.id()))
}

fn is_own(sentence: Sentence, draft: Draft, review: Review) -> Bool {
  review.mostly_in(sentence, draft.id()).is_empty()
}

pub table Need | label: Str {
  compliment   | "Needs a compliment"
  advice       | "Needs something to work on"
  mending      | "Has a slip to check"
  rewording    | "Too much like another"
}

pub fn Checklist.has(self, need: Need) -> Bool {
  match need {
    :compliment => @compliment is not :own(_)
    :advice => @advice is none
    :mending => @slip_count > 0
    :rewording => not @too_alike.is_empty()
  }
}

pub fn Checklist.needs(self) -> List<Need> { Need.all.filter(need => @has(need)) }

pub fn Checklist.is_ready(self) -> Bool {
  claim result
    == (@compliment is :own(_)
      and @advice is not none
      and @slip_count <= 0
      and @too_alike.is_empty())

  not Need.all.any(need => @has(need))
}

// No note is ready unless the coach has said that one of its own sentences is a compliment.
pub proof fn a_guess_is_never_enough(draft: Draft, review: Review, labels: Map<Text, Kind>) {
  require has_labels(draft, labels)
  claim if Checklist(draft, review).is_ready() {
    any sentence in draft.sentences {
      labels.get(sentence.outline.whole) is some(:compliment | :both)
        and sentence.is_spoken()
        and review.mostly_in(sentence, draft.id()).is_empty()
    }
  }
}
