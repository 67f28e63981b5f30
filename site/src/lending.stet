// The state of borrowing: where the caret was, what was copied, and what's waiting for an answer.

import widgets/toasts
import ./english/words { Sense }
import ./rules/borrowing
import ./rules/mending { Mending }
import ./rules/review { Draft }
import ./rules/rewrite { Rewrite }
import ./rules/slips { Slip }
import ./store

pub type Reason = borrowed | pasted | mended

// A passage that's to take the place of some bytes of a note, whose text was `into`.
pub data Loan { rewrite: Rewrite, into: Text, start: Int, end: Int, reason: Reason }

pub var pending: Loan? = none

// The note that the caret was last in, and its position there.
var caret: (Int, Int)? = none

// The note that text was last cut or copied from, as it was before the cut.
var copied_from: Draft? = none

pub fn remember_caret(id: Int, at: Int) { @caret = (id, at) }

pub fn remember_copy(draft: Draft) { @copied_from = draft }

pub fn borrow(offered: Rewrite) {
  draft = store.review.draft(offered.owner.id) else return
  into = draft.player.note.text
  at = if @caret is some((id, at)) and id == draft.id() { at } else { into.size }
  place = borrowing.place_for(draft, at)
  rewrite = borrowing.placed(offered, draft, place, store.review.cast)
  offer(Loan { rewrite, into, start: place, end: place, reason: :borrowed })
}

// Adapts text that came from another player's note. Returns false for any other text.
pub fn paste(id: Int, pasted: Str, start: Int, end: Int) -> Bool {
  draft = store.review.draft(id) else return false
  text = pasted.replace("\r\n", "\n")
  rewrite = source_of(text, draft) else return false
  if rewrite.from == :player(id) { return false }

  offer(Loan { rewrite, into: draft.player.note.text, start, end, reason: :pasted })
  true
}

fn source_of(text: Str, draft: Draft) -> Rewrite? {
  person = draft.player.person
  if @copied_from is some(source) and borrowing.pasted_from(source, text, person) is some(found) {
    return found
  }

  if draft.player.note.text.contains(text.trim()) { return none }
  store.review.drafts.filter_map(lender => borrowing.pasted_from(lender, text, person)).first()
}

// A slip is mended as though its sentence were only now being borrowed.
pub fn mend(draft: Draft, slip: Slip) {
  sentences = draft.sentences.map(sentence => sentence.words)
  Mending { start, end, rewrite } =
    mending.mending_of(slip, sentences, draft.player.person) else return
  offer(Loan { rewrite, into: draft.player.note.text, start, end, reason: :mended })
}

fn offer(loan: Loan) {
  if loan.rewrite.doubts().is_empty() { insert(loan) } else { @pending = loan }
}

pub fn choose(start: Int, sense: Sense) {
  if edit @pending is some(loan) { loan.rewrite.choose(start, sense) }
}

pub fn accept() {
  loan = accepted_loan() else return
  if loan.rewrite.is_settled() { insert(loan) } else { @pending = loan }
}

fn accepted_loan() -> Loan? { @pending.take() }

pub fn cancel() { @pending = none }

fn insert(loan: Loan) {
  id = loan.rewrite.owner.id
  note = store.squad.player(id)?.note else return
  if note.text != loan.into {
    toasts.show("This note was changed in another tab, so it was left as it is.", kind: :warning)
    return
  }

  adapted = loan.rewrite.note()
  part = if loan.reason == :borrowed {
    borrowing.padded(adapted, note.text, loan.start, store.review.cast)
  } else {
    adapted
  }

  written = note.spliced(loan.start, loan.end, part)
  store.write(id, written)
  if loan.reason != :mended { move_caret(id, written.text[..loan.start + part.text.size]) }
  if loan.reason == :pasted { announce(loan.rewrite) }
}

fn move_caret(id: Int, text_before: Str) {
  @caret = (id, text_before.size)
  Window.focus("note")
  Window.place_caret("note", text_before)
}

fn announce(rewrite: Rewrite) {
  if rewrite.from is :player(lender) and rewrite.changes_words() {
    toasts.show("Adapted from {store.squad.name_of(lender)}’s note.")
  }
}
