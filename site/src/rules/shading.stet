// Cuts a note into stretches that each look one way on the page.

import ../english/words { Word }
import ./frames { Frame }
import ./overlap { Shade }
import ./review { Draft, Review, Sentence }
import ./squad
import ./wording

pub data Stretch { text: Text, shade: Shade = :clear, is_slip: Bool = false }

// Shades what a note shares with these other players' notes. The stretches add up to its text.
pub fn stretches(
  draft: Draft,
  others: [Int],
  review: Review,
  frame: Frame = Frame {},
) -> List<Stretch> {
  var compared = List<read Draft>(), siblings = List<Int>()
  for other in review.drafts {
    if other.id() == draft.id() or not others.has(other.id()) { continue }
    compared.push(other)
    if squad.are_siblings(draft.player, other.player) { siblings.push(other.id()) }
  }

  var all = List<Stretch>()
  for sentence in draft.sentences {
    shades =
      sharers_by_word(sentence, compared, review).map(ids => overlap.shade_for(ids, siblings))
    is_repeat = frame.is_repeated_by(sentence)
    for at, word in sentence.words {
      is_slip =
        is_repeat or draft.slips.any(slip => slip.start == word.start and slip.text == word.text)
      extend(edit all, Stretch { text: word.text, shade: shades[at], is_slip })

      // A space is shaded only between two shaded words of a sentence.
      next = shades.get(at + 1) else :clear
      extend(edit all, Stretch {
        text: word.space,
        shade: if next == :clear { next } else { shades[at] },
        is_slip: is_repeat and at + 1 < sentence.words.size,
      })
    }
  }

  all
}

pub fn extend(edit all: List<Stretch>, stretch: Stretch) {
  if stretch.text.is_empty() { return }
  if edit all.last() is some(last)
      and last.shade == stretch.shade
      and last.is_slip == stretch.is_slip {
    last.text.add(stretch.text)
  } else {
    all.push(stretch)
  }
}

// For each word, the players whose notes have it in a shared passage.
fn sharers_by_word(sentence: Sentence, others: [read Draft], review: Review) -> List<List<Int>> {
  var sharers = List.filled(sentence.words.size, List<Int>())
  if not sentence.is_spoken() { return sharers }

  is_counted = sentence.words.map(word => wording.gist(word, review.names) is not none)
  for other in others {
    is_same = other.passages.has_sentence(sentence.outline)
    covered = other.passages.covered(sentence.outline)
    var next = 0
    for at, counts in is_counted {
      if is_same or is_word_covered(covered, next, counts) { sharers[at].push(other.id()) }
      if counts { next += 1 }
    }
  }

  sharers
}

// A name, a pronoun or a comma goes with the counted words on either side of it.
fn is_word_covered(covered: [Bool], next: Int, is_counted: Bool) -> Bool {
  if is_counted { return covered[next] }
  not covered.is_empty() and covered.get(next - 1) != false and covered.get(next) != false
}
