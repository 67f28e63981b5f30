import ../testing/examples { cast, everyone, hope, leo, maya, sam, tj }
import ../testing/fixtures { rewritten, wording_in }
import ../testing/picking { pick }
import ./note { Note }

test "names, pronouns and the verbs that follow them make no difference" {
  hers = wording_in("Maya's touch is great, and she's sure she tries hard.", maya)
  expect wording_in("Their touch is great, and they're sure they try hard!", sam) == hers
  expect wording_in("T.J.’s touch is great, and he’s sure Leo Park tries hard.", tj) == hers
  expect wording_in("Hope to me is a star.", hope) == wording_in("Leo to me is a star.", leo)
  expect wording_in("They chase it.", sam) == wording_in("She chases it.", maya)

  // It holds for pronouns that were left behind, too.
  expect wording_in("He has flair.", maya) == wording_in("They have flair.", maya)
}

test "any other word does make a difference" {
  different = [
    "She passes well.",
    "She passed well.",
    "She plays well.",
    "She'll pass well.",
    "She doesn't pass well.",
    "You pass well.",
    "She is well.",
    "She was well.",
  ]
  expect Set.of(different.map(text => wording_in(text, maya))).size == different.size
}

// These are put together at random, so most of the sentences are nonsense.
table Piece       | text: Str {
  name            | "Maya"
  possessive_name | "Maya's"
  teammate        | "Leo"
  she             | "she"
  her             | "her"
  he              | "he"
  they            | "they"
  them            | "them"
  contraction     | "she's"
  be              | "is"
  have            | "have"
  does_not        | "doesn't"
  tries           | "tries"
  chase           | "chase"
  passes          | "passes"
  adverb          | "never"
  joint           | "and"
  comma           | ","
  the             | "the"
  ball            | "ball"
  to              | "to"
  improved        | "improved"
}

test "a retold sentence always has the wording that it had" (
  pieces: List<Piece>,
  from: u8,
  to: u8,
) {
  (owner, borrower) = (pick(everyone, from), pick(everyone, to))
  text = pieces.map(piece => Text(piece.text)).join(" ").replace("Maya", owner.name)
  passage = Note { text }.sentences(owner, cast()).flatten()
  adapted = rewritten(passage, owner, borrower, borrower)
  expect wording_in(adapted.text, borrower) == wording_in(text, owner)
}
