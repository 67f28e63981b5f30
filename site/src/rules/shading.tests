import ../testing/fixtures { squad_with }

// Maya's note, with each shaded stretch in brackets after its strength, and a "!" before a slip.
fn shaded(notes: [Str], others: [Int] = [1, 2, 3, 4]) -> Text {
  review = Review(squad_with(notes))
  stretches(review.drafts[0], others, review)
    .map(stretch => {
      text = if stretch.is_slip { "!{stretch.text}" } else { stretch.text }
      if stretch.shade == :clear { text } else { "{Int(stretch.shade)}[{text}]" }
    })
    .join("")
}

test "a sibling's note shades more strongly than any number of others" {
  notes: List<Str> = [
    "She runs. She jumps. She sings. She hums.",
    "He runs. He jumps.",
    "They jump.",
    "Ava sings.",
  ]
  expect shaded(notes) == "1[She runs.] 2[She jumps.] 3[She sings.] She hums."
  expect shaded(notes, others: [3]) == "She runs. 1[She jumps.] She sings. She hums."
}

test "only the shared part of a sentence is shaded" {
  expect shaded([
    "Maya was a joy to coach, and quick too.",
    "I think Leo was a joy to coach all year.",
  ]) == "1[Maya was a joy to coach], and quick too."
}

expect shaded(["Maya found Leo."]) == "Maya found !Leo."

test "the stretches are the whole note" (text: Text, other: Text) {
  review = Review(squad_with([text, other, text]))
  expect stretches(review.drafts[0], [2, 3], review).map(stretch => stretch.text).join("") == text
}

type Term = ko | mu | her
type Terms = List<Term> where 1 <= it.size <= 9

fn counted(sentence: [Term]) -> List<Term> { sentence.filter(term => term != :her) }

// Whether the counted word at `at` is in the same sentence there, or in five in a row that are.
fn is_in(ours: [Term], at: Int, note: [Terms]) -> Bool {
  note
    .map(sentence => counted(sentence))
    .any(
      theirs => theirs[..] == ours or any from in max(at - 4, 0)..=min(at, ours.size - 5) {
        any start in 0..theirs.size { theirs[start..].starts_with(ours[from..from + 5]) }
      }
    )
}

fn text_of(note: [Terms]) -> Text {
  note.map(sentence => "{sentence.map(term => Text(term.name)).join(" ")}.").join(" ")
}

test "each word's shade matches a slow search of the other notes" (
  mayas: (Terms, Terms),
  leos: (Terms, Terms),
  sams: Terms,
  avas: Terms,
) {
  notes: List<List<Terms>> = [[mayas.0, mayas.1], [leos.0, leos.1], [sams], [avas]]
  expected = notes[0].flat_map(sentence => {
    ours = counted(sentence)
    List.filled_by(
      ours.size,
      at => match (
        is_in(ours, at, notes[1]),
        is_in(ours, at, notes[2]),
        is_in(ours, at, notes[3]),
      ) {
        (_, _, true) => Shade.sibling
        (true, true, _) => :several_notes
        (false, false, _) => :clear
        else => :one_note
      },
    )
  })

  texts = notes.map(note => text_of(note))
  review = Review(squad_with(texts.map(text => text[..])))
  found = stretches(review.drafts[0], [1, 2, 3, 4], review).flat_map(stretch => {
    count = words.split(stretch.text).count(word => word.key is "ko" | "mu")
    List.filled(count, stretch.shade)
  })

  expect found == expected
}
