import ../testing/fixtures { squad_with }
import ./template { Piece, Template }

fn greeting(word: Str) -> Template {
  Template {
    pieces: [Piece { filling: :fixed(word), space: " " }, Piece { filling: :name(:first, false) }],
  }
}

test "a letter has its opening, note, closing and sign-off, and a blank note has no letter" {
  var squad = squad_with(["Good.", "Fine."])
  squad.sign_off = "Dan"
  squad.bookends.opening.template = greeting("Hello")
  squad.bookends.closing.template = greeting("Bye")
  squad.bookends.opening.leave_off(2, true)
  expect all_letters(squad).split_text("\n\n").list() == [
    "For Maya Okafor", "Hello Maya", "Good.", "Bye Maya", "Dan", "* * *",
    "For Leo Park", "Fine.", "Bye Leo", "Dan\n",
  ]
}
