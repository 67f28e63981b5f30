// Rule 2. Puts somebody else in each place near a pronoun that would fit them. However the sentence
// is changed for another child, that pronoun can be kept, and isn't flagged if it is.

import ../english/person { Person }
import ../english/pronouns { Role, form_of }
import ../rules/mending
import ../rules/note { Note }
import ../rules/review { Review }
import ../rules/updating
import ../testing/answering { texts_of }
import ../testing/examples { ava, james, leo, maya, sam }
import ../testing/fixtures { squad_with }
import ../testing/picking { pick }
import ../testing/ways { Way, kai, outcomes_by }

// C is the child, T is somebody else, and * is a clause with the pronoun.
const with_teammate: List<Text> = [
  "T got hurt.\nC said *.",
  "We all clapped for T's goal.\nAt the end C said *.",
  "T got hurt.\n\n---\nC said *.",
  "C ran to T.\nC knew *.",
  "C said *, and T never forgot it.",
  "C said * to T.",
  "C saw T, and C said *.",
  "In the end *, as C told T.",
]

const with_stranger: List<Text> = [
  "C told T *.",
  "C plays like T did when *.",
  "With T in goal, C said *.",
  "C asked \"T\" if *.",
]

const strangers: List<Text> = ["Dan", "Messi", "Mark", "Will", "Grace", "DAN", "J.D", "Éloïse"]

table clause(role: Role) -> Str {
  :subject    => "* won"
  :object     => "we thanked *"
  :possessive => "* left foot won"
  :standalone => "the day was *"
  :reflexive  => "the credit went to *"
}

fn filled(shape: Str, child: Person, other: Str, role: Role, pronouns_of: Person) -> Text {
  pronoun = clause(role).replace("*", form_of(pronouns_of.pronouns, role))
  shape.replace("T", "%").replace("C", child.name).replace("%", other).replace("*", pronoun)
}

fn expect_kept(way: Way, shape: Str, from: Person, other: Str, role: Role, to: Person) {
  found = outcomes_by(way, filled(shape, from, other, role, from), from, to)
  for pronouns_of in [from, to] {
    wanted = Text(filled(shape, to, other, role, pronouns_of).lines().last() else "")
    if not found.has(wanted) {
      panic("by {way.name}, {wanted} isn't among: {found.join(" / ")}")
    }
  }
}

// A child, a teammate who has the same pronouns, and somebody who has others.
const trios: List<(Person, Person, Person)> = [
  (maya, ava, leo),
  (maya, ava, sam),
  (leo, james, maya),
  (leo, james, sam),
  (sam, kai, maya),
]

test "a pronoun that fits a teammate in its sentence, or the one before, can be kept or changed" (
  role: Role,
  trio: u8,
) {
  way = each(Way.all)
  (from, teammate, to) = pick(trios, trio)
  for shape in with_teammate {
    if way == :mend_pronoun {
      // Such a pronoun is no slip, so there's nothing to mend.
      kept = filled(shape, to, teammate.name, role, from)
      expect outcomes_by(way, kept, from, to) == [Text(kept.lines().last() else "")]
    } else {
      expect_kept(way, shape, from, teammate.name, role, to)
    }
  }
}

test "so can one that follows a stranger's name" (role: Role, trio: u8, stranger: u8) {
  way = each(Way.all)
  (from, _, to) = pick(trios, trio)
  for shape in with_stranger {
    expect_kept(way, shape, from, pick(strangers, stranger), role, to)
  }
}

test "a surname by itself may name the teammate" (role: Role) {
  way = each(Way.all)
  for shape in with_teammate { expect_kept(way, shape, maya, "Ito", role, leo) }
}

test "a teammate's new pronouns can reach it, or leave it" {
  (shape, role) = (with_teammate[each(0..with_teammate.size)], each(Role.all))
  edited = Person { ..ava, pronouns: :they }
  text = filled(shape, maya, "Ava", role, ava)
  rewrite = updating.rewrites_for(edited, Review(squad_with([text]))).first()
    else panic("Ava's pronouns don't reach: {text}")
  found = texts_of(rewrite)
  expect found.has(text) and found.has(filled(shape, maya, "Ava", role, edited))
}

test "mending a name asks, if that teammate is named on purpose too" {
  var squad = squad_with(["", "Ava got hurt. Ava stayed with her."])
  draft = Review(squad).drafts[1]
  squad.write(2, mending.marked_on_purpose(draft.player.note, draft.slips[0]))
  sentences = squad.players[1].note.sentences(leo, squad.cast())
  rewrite = mending.mending_of(draft.slips[1], sentences, leo)?.rewrite else panic("it's a slip")
  expect texts_of(rewrite) == ["Leo stayed with her.", "Leo stayed with him."]
}

test "nothing is asked after a familiar word, or of a pronoun that's further from the name" {
  way = each(Way.all)
  for his in [
    "In September he hid from the ball.",
    "Last May he hid from the ball.",
    "On Saturday I saw he was ready.",
    "As Player of the Week he shone.",
    "LEO NEVER QUITS AND HE KNOWS IT.",
    "Oakwood knew he was ready.",
    "He scored at Oakwood.",
    "We beat Oakwood.\nHe scored.",
    "James got hurt.\nWe lost.\nLeo knew he was ready.",
    "Ava knew he was ready.",
  ] {
    // Only in Leo's own note is a pronoun his with no name in its sentence or the one before.
    if ways.needs_name(way) and his.starts_with("We beat") { continue }

    hers = Text(his.lines().last() else "")
      .replace(" he ", " she ")
      .replace("He ", "She ")
      .replace(" HE ", " SHE ")
      .replace("Leo", "Maya")
      .replace("LEO", "MAYA")
    expect outcomes_by(way, his, leo, maya) == [hers]
  }
}

test "a pronoun that's left behind after a stranger's name is still flagged" {
  expect Review(squad_with(["Against Oakwood he scored."])).drafts[0].slips.size == 1
}
