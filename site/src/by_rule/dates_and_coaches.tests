// Rule 2. Builds dates and coaches' names out of a player's own names. However the sentence is
// changed for another child, they can be kept, and aren't flagged if they are.

import ../english/person { Person }
import ../rules/frames { Version }
import ../rules/review { Review }
import ../rules/updating
import ../testing/examples { leo, maya }
import ../testing/fixtures { squad_with, written }
import ../testing/ways { Way, june, kai, outcomes_by }

// Each has a month for a first name, a surname or a nickname.
const months: List<(Person, Text, Text)> = [
  (june, "June", "Leo"),
  (kai, "May", "Park"),
  (kai, "Jan", "Leo"),
]

const dates: List<Text> = [
  "We met on * 5.", "We met on * 21st and won.", "We met on 5 *.", "We met on the 5th of *.",
  "We met on * the 5th.", "We met on * fifth.", "* 2027 was wet.", "We won the * 5 game.",
  "We met during *, 2027.", "We met on 5-*.", "We meet from * 5.",
]

const coaches: List<Text> = [
  "Coach * and I thank you.",
  "We thank coach *.",
  "It was Coach *'s idea.",
  "Thanks to Assistant Coach *!",
]

fn expect_kept(way: Way, shape: Str, from: Person, word: Str, to: Person, replacement: Str) {
  // These sentences have no pronoun to mend.
  if way == :mend_pronoun { return }
  text = "{from.name} ran. {shape.replace("*", word)}".replace(". ", ".\n")
  expect outcomes_by(way, text, from, to).sorted()
    == [shape.replace("*", word), shape.replace("*", replacement)].sorted()
}

test "a name that's a month, beside a number, can be kept or changed" {
  (way, (from, month, replacement)) = (each(Way.all), months[each(0..months.size)])
  for shape in dates {
    // A surname with no "the" before it is no slip, so there's nothing to mend.
    if way is :mend_name | :mend_closing and month == from.surname and not shape.contains("the *") {
      continue
    }

    expect_kept(way, shape, from, month, leo, replacement)
  }
}

test "so can a surname directly after Coach" {
  way = each(Way.all)
  for shape in coaches {
    expect_kept(way, shape, leo, "Park", maya, "Okafor")
    expect_kept(way, shape, june, "Ito", leo, "Park")
  }
}

test "anywhere else the name changes with no question" {
  way = each(Way.all)
  for shape in [
    "* scored 5.",
    "We won 5; * scored.",
    "It was a joy to coach *.",
    "Goals: 5\n* scored.",
  ] {
    expect outcomes_by(way, shape.replace("*", "June"), june, leo)
      == [Text(shape.replace("*", "Leo").lines().last() else "")]
  }

  expect outcomes_by(way, "I gave Maya 5 stars.", maya, leo) == ["I gave Leo 5 stars."]
}

test "one that's kept in a closing, when its player is edited, is on purpose" {
  var squad = squad_with([])
  squad.bookends.closing.template = written("Coach Okafor thanks you.", leo)
  var update =
    copy updating.updates_for(Person { ..maya, surname: "Obi" }, squad.bookends, squad.cast())[1]
  [doubt] = update.rewrite.doubts() else panic("the surname is in doubt")
  kept = doubt.choices.first_where(choice => choice.text == "Okafor") else panic("it can be kept")
  update.rewrite.choose(doubt.start, kept.sense)
  expect Version(:closing, update.template(), leo, squad.cast()).slips.is_empty()
}

test "one that's typed in a teammate's note is still flagged" {
  expect Review(squad_with(["Coach Park thanks you."])).drafts[0].slips.size == 1
}
