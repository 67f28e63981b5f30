// Which words adapting marks as on purpose. A marked word is never flagged, and a marked pronoun is
// never read as the owner's. The only other source of a mark is the button "It's on purpose".
//
// Notes and bookends differ because of how they're saved. A note is plain text that's read afresh,
// so only a mark can keep a pronoun from being taken for the owner's. An opening or a closing has a
// blank wherever it means the child, so there a mark is only needed to keep a word from being
// flagged.

import ../english/names
import ../english/person { Person }
import ../english/pronouns
import ../english/retelling
import ../english/words { Who, Word }
import ./revision { Revision }
import ./rewrite { Rewrite }

// Whether a word of the passage is on purpose in the note, where it's written as `retold`.
pub fn in_note(word: Word, retold: Word, rewrite: Rewrite) -> Bool {
  has_become_owners =
    rewrite.to.id == rewrite.owner.id and retelling.is_about(word, rewrite.from, rewrite.passage)
  if has_become_owners { return false }

  word.is_on_purpose
    or is_kept_by_answer(word, rewrite)
    or is_kept_as_plural(word, rewrite.owner)
    or would_pass_for(retold, rewrite.owner, rewrite.from)
}

// Whether a word of an opening or a closing gains a mark. It goes to children of all three sets of
// pronouns, so "someone else" and "more than one" are marked even where a note would leave them
// open as perhaps its owner's.
pub fn is_added_in_bookend(word: Word, rewrite: Rewrite) -> Bool {
  is_kept_by_answer(word, rewrite)
    or (rewrite.answered.has(word.start) and word.sense is :pronoun(:outsider | :several, _))
}

// The same for a word that gets no blank, when the coach writes or mends one. Unlike editing a
// player, that asks whether a word means each child, and a no mustn't leave a slip on other cards.
pub fn is_added_by_revision(word: Word, revision: Revision) -> Bool {
  is_noun = revision.nouns.any(noun => noun.start == word.start)
  if is_noun or is_added_in_bookend(word, revision.rewrite) { return true }
  if not revision.rewrite.answered.has(word.start) { return false }

  is_moved_mention = revision.sources[word.start].standing == :doubtful
  only_looks_like_name = word.sense == :plain and word.could_be_name()
  is_moved_mention or only_looks_like_name
}

// The coach has chosen to keep a date, the coach's name or somebody else's pronoun, which could be
// flagged without a mark.
pub fn is_kept_by_answer(word: Word, rewrite: Rewrite) -> Bool {
  // It takes an answer, and never holds of a word that the answer changes.
  claim if result {
    rewrite.answered.has(word.start) and not retelling.is_about(word, rewrite.from, rewrite.passage)
  }

  passage = rewrite.passage
  if not rewrite.answered.has(word.start) { return false }
  if retelling.is_about(word, rewrite.from, passage) { return false }
  if passage.find(word) is some(at) and names.is_date_or_coach(passage, at) { return true }
  :pronoun(who, _) = word.sense else return false

  // One choice stands for all who would keep the word, so it may still be the owner's.
  owner = Who.player(rewrite.owner.id)
  could_be_owners = owner != rewrite.from
    and word.senses().any(sense => sense is :pronoun(meant, _) and meant == owner)

  // One that goes with a name is left unmarked, so that it's mended along with that name.
  is_explained = passage.any(other => other.sense is :name(id, _) and who == :player(id))
  who != :unclaimed and not could_be_owners and not is_explained
}

// It can't be the owner's, whose pronouns are "she" or "he", so it only got here by a question.
fn is_kept_as_plural(word: Word, owner: Person) -> Bool {
  word.sense is :pronoun(:several, _) and owner.pronouns != :they
}

// Leo's "his" would be mistaken for Ben's once it's in Ben's note, unless it's marked. A mere guess
// that it's Leo's isn't marked, so that it's asked about when it comes to matter.
fn would_pass_for(word: Word, owner: Person, from: Who) -> Bool {
  :pronoun(who, _) = word.sense else return false
  who != :unclaimed
    and who != :player(owner.id)
    and pronouns.pronoun_of(word.key)?.0 == owner.pronouns
    and not word.other_senses.any(
      sense => sense is :pronoun(other, _)
        and (other == :player(owner.id) or (other != who and other == from))
    )
}
