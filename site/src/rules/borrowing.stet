// Which sentences a note can borrow, and where they go in it.

import ../english/leading_names
import ../english/names { Cast, nobody }
import ../english/person { Person }
import ../english/referents
import ../english/sentences
import ../english/words { Sense, Word }
import ./frames { Frame }
import ./kinds { Kind }
import ./note { Note, is_carried }
import ./review { Draft, Review, Sentence }
import ./rewrite { Rewrite }
import ./slips
import ./squad

// `siblings` are those of `users` who are the borrower's siblings.
pub data Offer {
  key wording: Text,
  rewrite: Rewrite,
  kind: Kind,
  users: List<Int>,
  siblings: List<Int>,
}

// Each sentence of the other notes, once. Those that a sibling has come last. `frames` has each
// player's opening and closing, by their id.
pub fn offers_for(borrower: Draft, review: Review, frames: Map<Int, Frame> = Map()) -> List<Offer> {
  person = borrower.player.person
  siblings = review.drafts.filter_map(
    other => if squad.are_siblings(borrower.player, other.player) { other.id() } else { none }
  )

  var offers = List<Offer>(), seen = Set<Text>()

  // Where each offer is that may have lost its name. A later note's that has the name replaces it.
  var nameless = Map<Text, Int>()
  for lender in review.drafts {
    for at, sentence in lender.sentences {
      wording = sentence.outline.whole
      is_wanted = not seen.has(wording) or (nameless.has(wording) and has_name_first(lender, at))
      if not is_wanted or borrower.passages.has_sentence(sentence.outline) { continue }
      if not can_travel(sentence, lender, person) { continue }
      if [lender.id(), person.id].any(id => frames.get(id)?.is_repeated_by(sentence) == true) {
        continue
      }

      seen.add(wording)
      users = review.also_in(sentence, person.id)
      rewrite = Rewrite {
        passage: trimmed(sentence.words),
        from: :player(lender.id()),
        to: person,
        owner: person,
      }

      offer = Offer {
        wording,
        rewrite,
        kind: sentence.kind(),
        siblings: users.filter(id => siblings.has(id)),
        users,
      }

      if nameless.swap_remove(wording) is some(position) {
        offers[position] = offer
      } else {
        if may_have_lost_name(lender, at) { nameless[wording] = offers.size }
        offers.push(offer)
      }
    }
  }

  offers.sorted_by(offer => not offer.siblings.is_empty())
}

fn has_name_first(draft: Draft, at: Int) -> Bool {
  leading_names.starts_with_name(trimmed(draft.sentences[at].words), :player(draft.id()))
}

// It starts with a pronoun where `placed` could have put one.
fn may_have_lost_name(draft: Draft, at: Int) -> Bool {
  at > 0
    and draft.sentences[at].words[0].sense == :pronoun(:player(draft.id()), :subject)
    and draft.sentences[at - 1].words.last()?.space.has('\n') == false
    and has_name_first(draft, at - 1)
}

// A sentence stays home if it has a slip, or would make no sense for the borrower.
fn can_travel(sentence: Sentence, lender: Draft, borrower: Person) -> Bool {
  has_slip = lender.slips.any(slip => sentence.words.any(word => word.start == slip.start))
  sentence.outline.size > 0
    and not has_slip
    and not mentions(sentence.words, borrower, lender.id())
    and not sentence.words.any(word => is_unexplained(word, sentence.words, lender.id()))
}

// "Sam set up Theo" can't be about Theo, or about another Theo. A sister's surname is no obstacle.
fn mentions(sentence: [Word], person: Person, lender: Int) -> Bool {
  sentence.any(word => match word.sense {
    :name(_, form) if form.is_family() => false
    :name(id, _) => id == person.id or (id != lender and word.key == words.key_of(person.name))
    :pronoun(who, _) => who == :player(person.id)
    :plain | :verb(_, _) => false
  })
}

// A teammate's pronoun, whose name is in some other sentence.
fn is_unexplained(word: Word, sentence: [Word], lender: Int) -> Bool {
  :pronoun(:player(id), _) = word.sense else return false
  id != lender and not sentence.any(other => other.sense is :name(named, _) and named == id)
}

fn trimmed(passage: [Word]) -> List<Word> {
  var all = passage.filter(word => not word.text.is_empty())
  if edit all.last() is some(last) { last.space = "" }
  all
}

// Where a borrowed sentence goes: at the caret, or after the sentence that the caret is inside.
pub fn place_for(draft: Draft, caret: Int) -> Int {
  text = draft.player.note.text
  sentence = draft.sentence_at(caret) else return text.size
  end = end_of(sentence.words)

  // The note may have been rewritten since the caret was there, so it can be inside a character.
  var place = if caret == sentence.words[0].start or caret > end {
    text.first_bytes(caret).size
  } else {
    end
  }

  for at in 1..draft.sentences.size {
    (first, second) = (draft.sentences[at - 1].words, draft.sentences[at].words)
    if end_of(first) <= place <= second[0].start and sentences.seem_one(first, second) {
      place = end_of(second)
    }
  }

  place
}

fn end_of(sentence: [Word]) -> Int { sentence[sentence.size - 1].end() }

// The sentence as it's to be written at this place. Directly after one that starts with the child's
// name, it starts with their pronoun instead, if it can.
pub fn placed(rewrite: Rewrite, draft: Draft, place: Int, cast: Cast) -> Rewrite {
  claim Rewrite { ..result, passage: rewrite.passage } == rewrite
  claim result == rewrite
    or (leading_names.is_shortened(rewrite.passage, result.passage, rewrite.from)
      and follows_name(draft, place, rewrite.owner))

  // The page adds no line break before the pronoun.
  claim result == rewrite
    or gap_between(draft.player.note.text[..place], result.note().text, cast) != "\n"

  child = rewrite.owner
  previous = trimmed(draft.sentence_at(place - 1)?.words else [])
  if not leading_names.starts_with_name(previous, :player(child.id)) { return rewrite }

  passage =
    leading_names.with_pronoun(rewrite.passage, rewrite.from, child.pronouns) else return rewrite
  shorter = Rewrite { ..rewrite, passage }
  (before, text) = (draft.player.note.text[..place], shorter.note().text)
  is_on_same_line =
    not before[previous[0].start..].has('\n') and gap_between(before, text, cast) != "\n"
  is_clear = can_only_mean(child, text, previous, cast)
    and slip_count(shorter, cast) <= slip_count(rewrite, cast)
  if is_on_same_line and is_clear { shorter } else { rewrite }
}

// The last sentence that starts before this place starts with the child's name, on the same line.
spec fn follows_name(draft: Draft, place: Int, child: Person) -> Bool {
  sentence = draft.sentences.last_where(each => starts_before(each, place)) else return false
  first = sentence.words.first_where(word => not word.text.is_empty()) else return false
  leading_names.is_own_name(first, :player(child.id))
    and 0 <= first.start <= place <= draft.player.note.text.size
    and not draft.player.note.text.bytes[first.start..place].has('\n')
}

spec fn starts_before(sentence: Sentence, place: Int) -> Bool {
  sentence.words.first() is some(word) and word.start < place
}

// A pronoun can change how a later word is read, so that it would be flagged.
fn slip_count(rewrite: Rewrite, cast: Cast) -> Int {
  all = rewrite.note().sentences(rewrite.owner, cast)
  all.sum(sentence => Int(slips.slips_in(sentence, rewrite.owner).size))
}

// Whether the text's first pronoun is surely the child. After "Leo set up Theo", "He" isn't.
fn can_only_mean(child: Person, text: Str, previous: [Word], cast: Cast) -> Bool {
  var sentence = cast.words_in(text, child.id)
  referents.mark_pronouns(edit sentence, previous, child, cast)
  sentence[0].senses() == [Sense.pronoun(:player(child.id), :subject)]
}

// Gives a sentence the spaces that it needs at this place in a text.
pub fn padded(sentence: Note, text: Str, place: Int, cast: Cast) -> Note {
  // Its marks move with it.
  spec lead = gap_between(text[..place], sentence.text, cast)
  claim result.text == "{lead}{sentence.text}{gap_between(sentence.text, text[place..], cast)}"
  claim every mark in sentence.on_purpose {
    if 0 <= mark.start < sentence.text.size { is_carried(mark, lead.size, result) }
  }

  var note = sentence.spliced(0, 0, Note { text: gap_between(text[..place], sentence.text, cast) })
  note.append(Note { text: gap_between(sentence.text, text[place..], cast) })
  note
}

// It takes a line break to keep two sentences apart if the first has no period.
fn gap_between(before: Str, after: Str, cast: Cast) -> Str {
  claim result is "" | " " | "\n"

  if before.is_empty() or after.is_empty() { return "" }
  space = if before[before.size - 1].is_space() or after[0].is_space() { "" } else { " " }
  apart = sentence_sizes(before, cast) + sentence_sizes(after, cast)
  if sentence_sizes("{before}{space}{after}", cast) == apart { space } else { "\n" }
}

// How many spoken words each sentence has, leaving out those that have none.
fn sentence_sizes(text: Str, cast: Cast) -> List<Int> {
  all = sentences.split(cast.words_in(text, nobody))
  all.map(sentence => sentence.count(word => word.is_spoken())).filter(size => size > 0)
}

// The passage of a lender's note that was pasted. None if it isn't there as whole words, or if it's
// a single word, which is likelier a name that's wanted as it is.
pub fn pasted_from(lender: Draft, pasted: Str, borrower: Person) -> Rewrite? {
  (text, wanted) = (lender.player.note.text, pasted.trim())
  all = lender.sentences.flat_map(sentence => if mentions(sentence.words, borrower, lender.id()) {
    frozen(sentence.words)
  } else {
    sentence.words
  })

  for first, word in all {
    if not text[word.start..].starts_with(wanted) { continue }
    last = all.find_where(other => other.end() == word.start + wanted.size) else continue
    if last <= first { continue }

    passage = with_spaces_of(pasted, all[first..last + 1])
    return Rewrite { passage, from: :player(lender.id()), to: borrower, owner: borrower }
  }

  none
}

// Space at the start follows an empty word, whose start of -1 is no other word's.
fn with_spaces_of(pasted: Str, passage: [Word]) -> List<Word> {
  lead = pasted[..pasted.size - pasted.trim_start().size]
  var all = [Word { start: -1, text: "", space: lead, key: "" }] + passage.list()
  all[passage.size].space = pasted[pasted.trim_end().size..]
  all
}

// A sentence about both players is true of the borrower as it stands, so nothing in it changes.
fn frozen(sentence: [Word]) -> List<Word> { sentence.map(word => word.unread()) }
