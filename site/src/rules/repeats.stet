// Takes out of the notes what their openings and closings already say.

import unicode
import ../english/names { Cast, nobody }
import ./frames { Frame }
import ./note { Note }
import ./review { Review, Sentence }
import ./squad { Squad }
import ../english/sentences
import ../english/words

pub fn take_out(edit squad: Squad) {
  review = Review(squad)
  for draft in review.drafts {
    frame = Frame(squad.bookends, draft.player.person, review.cast, review.names)
    var note = draft.player.note
    for repeat in reverse frame.repeats_in(draft) { note = without(note, repeat, review.cast) }
    squad.write(draft.id(), note)
  }
}

// Of the two gaps beside the sentence, the wider stays, so that no paragraph runs into another.
fn without(note: Note, sentence: Sentence, cast: Cast) -> Note {
  (start, end) = (sentence.words[0].start, sentence.words[sentence.words.size - 1].end())
  (before, left) = unicode.split_suffix_where(note.text[..start], words.is_blank)
  (right, after) = unicode.split_prefix_where(note.text[end..], words.is_blank)
  wider = if width(right) > width(left) { right } else { left }

  gap = if before.is_empty() or after.is_empty() {
    ""
  } else if keeps_apart(before, wider, after, cast) {
    wider
  } else {
    "\n"
  }

  note.spliced(before.size, end + right.size, Note { text: gap })
}

// A space doesn't end "Wait..." if no capital follows.
fn keeps_apart(before: Str, gap: Str, after: Str, cast: Cast) -> Bool {
  all = sentences.split(cast.words_in("{before}{gap}{after}", nobody))
  all.any(sentence => sentence[0].start == before.size + gap.size)
}

fn width(gap: Str) -> (Int, Int) { (gap.bytes.count(byte => byte == '\n'), gap.size) }
