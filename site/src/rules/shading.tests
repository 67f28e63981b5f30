import ./fixtures { squad_with }

// Maya's note, with each shaded stretch in brackets after its strength, and a "!" before a slip.
fn shaded(notes: [Str], others: [Int] = [1, 2, 3, 4]) -> Text {
  review = Review(squad_with(notes))
  stretches(review.drafts[0], others, review)
    .map(stretch => {
      text = if stretch.is_slip { "!{stretch.text}" } else { stretch.text }
      if stretch.shade == :clear { text } else { "{Int(stretch.shade)}[{text}]" }
    })
    .join("")
}

test "a sibling's note shades more strongly than any number of others" {
  notes: List<Str> = [
    "She runs. She jumps. She sings. She hums.",
    "He runs. He jumps.",
    "They jump.",
    "Ava sings.",
  ]
  expect shaded(notes) == "1[She runs.] 2[She jumps.] 3[She sings.] She hums."
  expect shaded(notes, others: [3]) == "She runs. 1[She jumps.] She sings. She hums."
}

test "only the shared part of a sentence is shaded" {
  expect shaded([
    "Maya was a joy to coach, and quick too.",
    "I think Leo was a joy to coach all year.",
  ]) == "1[Maya was a joy to coach], and quick too."
}

expect shaded(["Maya found Leo."]) == "Maya found !Leo."

test "the stretches are the whole note" (text: Text, other: Text) {
  review = Review(squad_with([text, other, text]))
  expect stretches(review.drafts[0], [2, 3], review).map(stretch => stretch.text).join("") == text
}
