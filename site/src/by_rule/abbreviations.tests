// Rule 3. Builds sentences round each kind of short form. The tests know where those sentences end,
// and don't ask the page.

import ../english/corpus { certain, doubtful, outcomes, version }
import ../rules/borrowing
import ../rules/note { Note }
import ../rules/review { Review }
import ../testing/examples { cast, leo, maya, sam }
import ../testing/fixtures { squad_with }

const short_forms: List<Text> = [
  "8 a.m.", "8 P.M.", "8a.m.", "7:30 p.m.", "U.S.", "U.S.A.", "D.C.", "G.P.S.", "No.", "NO.",
  "Jan.", "Feb.", "Mar.", "Apr.", "Jun.", "Jul.", "Aug.", "Sep.", "Sept.", "oct.", "Nov.", "DEC.",
]

const postscripts: List<Text> = ["P.S.", "p.s.", "P.P.S.", "PS."]

fn cut(text: Str) -> List<Text> {
  Review(squad_with([text])).drafts[0].sentences.map(sentence => sentence.text())
}

// Wherever the caret is, a borrowed sentence leaves each of these in one piece.
fn expect_unbroken(parts: [Text]) {
  text = parts.join(" ")
  draft = Review(squad_with([text])).drafts[0]
  for caret in 0..=text.size {
    place = borrowing.place_for(draft, caret)
    added = borrowing.padded(Note { text: "3 cheers!" }, text, place, cast())
    written = Note { text }.spliced(place, place, added).text
    expect parts.all(part => written.contains(part)) and cut(written).has("3 cheers!")
  }
}

test "a short form ends no sentence before a digit or a small letter" {
  form = short_forms[each(0..short_forms.size)]
  for rest in ["3", "17 and won", "3rd", "practice", "a lot", "and never quits", "été"] {
    parts: List<Text> = ["We won.", "Maya came for {form} {rest}.", "We met at {form}"]
    expect cut(parts.join(" ")) == parts
    if rest is "3" | "practice" { expect_unbroken(parts) }
  }
}

test "it ends one before a capital, a mark or a line break" {
  form = short_forms[each(0..short_forms.size)]
  for next in [" We won.", " I ran.", " She ran.", " Maya ran.", " \"Go!\"", "\nand so on", "\n3"] {
    expect cut("We met at {form}{next}") == ["We met at {form}", next.trim()]
  }
}

test "other periods end one as they did" {
  for first in ["She never says no.", "We won 2.1.", "We had a plan B.", "She came in May."] {
    expect cut("{first} then we left.") == [first, "then we left."]
  }

  expect cut("She wears no. 7 with pride.").size == 1
  expect cut("She never says no.We played on.We won.").size == 3
}

test "a name after one is cut from it exactly when a pronoun would be" {
  form = short_forms[each(0..short_forms.size)]
  for (lead, count) in [
    ("At", 1), ("In the", 1), ("When we meet at", 2), ("At last we met at", 2),
  ] {
    for who in ["she", "She", "Maya", "maya"] {
      expect cut("{lead} {form} {who} is ready.").size == count
    }
  }

  expect_unbroken(["At {form} Maya is ready.", "When we meet at {form} she is ready."])
}

test "a postscript's letters go with whatever follows them on their line" {
  letters = postscripts[each(0..postscripts.size)]
  for rest in ["Say hi.", "say hi.", "Maya won.", "She won.", "3 cheers!", "\"Go!\"", "(Hi.)"] {
    expect cut("We won. {letters} {rest}") == ["We won.", "{letters} {rest}"]
    expect cut("{letters}\n{rest}") == [letters, rest]
  }

  expect_unbroken(["We won.", "{letters} Say hi."])
}

test "a sentence is read after them as it would be by itself" {
  more = ["Please thank [her|them].", "Leo and [she|they] are a wall.", "Keep looking up."]
  for line in certain.lines() + doubtful.lines() + more {
    for (text, from, to) in [(version(line, 0), maya, sam), (version(line, 1), sam, leo)] {
      expect outcomes("P.S. {text}", from, to) == outcomes(text, from, to).map(end => "P.S. {end}")
    }
  }

  expect Review(squad_with(["P.S. Keep looking up."])).drafts[0].sentences[0].guess == :advice
}
