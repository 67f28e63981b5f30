import ./fixtures { squad_with }
import ./squad { Squad }

fn checklists(squad: Squad) -> List<Checklist> {
  review = Review(squad)
  review.drafts.map(draft => Checklist(draft, review))
}

test "a note is ready with its own compliment, some advice and no slips" {
  all = checklists(squad_with([
    "Maya's passing is superb. She should use her left foot.",
    "Leo is a great kid. He should smile more.",
    "Sam scored twice, like Leo.",
  ]))
  expect all.map(list => list.needs())[..4]
    == [[], [:compliment], [:advice, :mending], [:compliment, :advice]]
  expect all.map(list => list.is_ready()) == [true, false, false, false, false]
}

test "a compliment isn't specific once another child has it, even with a word changed" {
  all = checklists(squad_with([
    "Maya has the best first touch on the whole team.",
    "Leo has the best first touch on the whole squad. He made a brave save.",
  ]))
  expect all[0].compliment == :shared([2])
  expect all[1].compliment == :own("He made a brave save.")
}

test "the coach's label overrules the guess" {
  var squad = squad_with(["Maya brought the oranges."])
  expect checklists(squad)[0].compliment == :missing
  squad.labels[Review(squad).drafts[0].sentences[0].outline.whole] = :compliment
  expect checklists(squad)[0].compliment == :own("Maya brought the oranges.")
}
