import ../testing/fixtures { confirm_first, squad_with }
import ./note { Note }
import ./squad { Squad }

fn checklists(squad: Squad) -> List<Checklist> {
  review = Review(squad)
  review.drafts.map(draft => Checklist(draft, review, Frame {}))
}

test "a note is ready with its own compliment, some advice and no slips" {
  var squad = squad_with([
    "Maya's passing is superb. She should use her left foot.",
    "Leo is a great kid. He should smile more.",
    "Sam scored twice, like Leo.",
  ])
  for id in [1, 3] { confirm_first(edit squad, id) }
  for draft in Review(squad).drafts[..2] {
    squad.labels[draft.sentences[1].outline.whole] = :advice
  }

  all = checklists(squad)
  expect all.map(list => list.needs())[..4]
    == [[], [:compliment], [:advice, :mending], [:compliment, :advice]]
  expect all.map(list => list.is_ready()) == [true, false, false, false, false]
}

test "a compliment isn't specific once another child has it, even with a word changed" {
  var squad = squad_with([
    "Maya has the best first touch on the whole team.",
    "Leo has the best first touch on the whole squad. He made a brave save.",
  ])
  for id in [1, 2] { confirm_first(edit squad, id) }
  save = Review(squad).drafts[1].sentences[1]
  expect checklists(squad)[0].compliment == :shared([2])
  expect checklists(squad)[1].compliment == :unconfirmed(save, [1])
  squad.labels[save.outline.whole] = :compliment
  expect checklists(squad)[1].compliment == :own("He made a brave save.")
}

test "a row of dashes counts as nothing, though it has the wording of a name by itself" {
  var squad = squad_with(["Maya!", "---"])
  squad.labels[Review(squad).drafts[0].sentences[0].outline.whole] = :both
  squad.write(1, Note {})
  expect checklists(squad)[1].needs() == [:compliment, :advice]
}

test "the coach's label overrules the guess" {
  var squad = squad_with(["Maya brought the oranges."])
  expect checklists(squad)[0].compliment == :missing
  squad.labels[Review(squad).drafts[0].sentences[0].outline.whole] = :compliment
  expect checklists(squad)[0].compliment == :own("Maya brought the oranges.")
}
