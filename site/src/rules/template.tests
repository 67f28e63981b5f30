import ../testing/examples { james, leo, maya, sam, tj }

fn word(text: Str, space: Str = "") -> Piece { Piece { filling: :fixed(text), space } }
fn name(form: NameForm) -> Piece { Piece { filling: :name(form, false) } }

test "each child's version has that child's name and forms" {
  template = Template {
    pieces: [
      Piece { filling: :name(:nickname, true) },
      word("!", space: " "),
      Piece { filling: :forms(Forms { she: "She", he: "He", they: "They" }), space: " " },
      word("won"),
    ],
  }

  expect [maya, james, sam].map(child => template.text_for(child))
    == ["MAYA! She won", "JIMMY! He won", "SAM! They won"]
  expect template.words_for(james).map(each => each.start) == [0, 5, 7, 10]
}

test "the punctuation after a name fits it" {
  template = Template {
    pieces: [name(:first), Piece { filling: :apostrophe("’"), space: " " }, name(:full), word(".")],
  }

  expect [leo, james, tj].map(child => template.text_for(child))
    == ["Leo’s Leo Park.", "James’ James.", "T.J.’s T.J."]
}
