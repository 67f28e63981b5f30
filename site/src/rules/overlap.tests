fn outlines(text: Str) -> List<Outline> {
  text.split('.').list().map(sentence => Outline(sentence.words().list().map(word => Text(word))))
}

fn percent(note: Str, other: Str) -> Int {
  percent_shared(outlines(note), Passages(outlines(other)))
}

test "a whole sentence is shared however short it is" {
  expect percent("a b. c d e f g h i j", "x y z. a b") == 20
  expect percent("a b c", "a b") == 0
}

test "part of a sentence is shared from five words on" {
  expect percent("a b c d e f g h i j", "x b c d e f y") == 50
  expect percent("a b c d e f g h i j", "x b c d e y") == 0
  expect percent("a b c d e", "a b c. d e") == 0
}

expect percent("", "a b") == 0

type Term = a | b
type Terms = List<Term> where it.size <= 14

// Compares every stretch of the sentence with every stretch of the other note.
fn is_covered_slowly(sentence: [Term], at: Int, other: [List<Term>]) -> Bool {
  other.any(
    theirs => theirs[..] == sentence or any from in 0..=at {
      any to in at + 1..=sentence.size {
        to - from >= 5
          and any start in 0..theirs.size { theirs[start..].starts_with(sentence[from..to]) }
      }
    }
  )
}

fn outline_of(terms: [Term]) -> Outline { Outline(terms.map(term => Text(term.name))) }

test "the covered words match a slow search" (sentence: Terms, one: Terms, two: Terms) {
  other: List<List<Term>> = [one, two]
  covered = Passages(other.map(terms => outline_of(terms))).covered(outline_of(sentence))
  expect covered == List.filled_by(sentence.size, at => is_covered_slowly(sentence, at, other))
}
