// Rule 1. Puts every kind of past participle after "she's" and "he's". Whichever verb is the
// likelier, both have to be on offer.

import ../english/irregular { irregulars }
import ../testing/examples { leo, maya, sam }
import ../testing/picking { pick }
import ../testing/ways { Way, outcomes_by }

const regular: List<Text> = [
  "improved", "loved", "determined", "agreed", "zorked", "high-fived", "first-timed", "had", "done",
  "gotten",
]

const participles: List<Text> = irregulars.map(verb => verb.participle) + regular

const adverbs: List<Text> = [
  "", " always", " really, really", " so", " most certainly", " very much", " long", " far",
  " single-handedly", " kinda", " no doubt", " yet again", " 100%", ", of course,", " this season",
]

const endings: List<Text> = [".", " the team.", " by all.", " as a leader.", " so much."]

fn expect_both(way: Way, is_she: Bool, rest: Str) {
  (from, subject) = if is_she { (maya, "She") } else { (leo, "He") }
  expect outcomes_by(way, "{subject}'s{rest}", from, sam) == ["They're{rest}", "They've{rest}"]
}

test "both verbs are on offer before any past participle, past any adverbs" (
  is_she: Bool,
  adverb: u8,
  participle: u8,
  ending: u8,
) {
  way = each(Way.all)
  word = pick(participles, participle)
  expect_both(way, is_she, "{pick(adverbs, adverb)} {word}{pick(endings, ending)}")
}

test "that holds for each participle, and each adverb" {
  for word in participles { expect_both(:paste, true, " {word} the team.") }
  for adverb in adverbs { expect_both(:paste, true, "{adverb} improved.") }
}

test "been and got take have, and any other word takes are, with no question" {
  way = each(Way.all)
  for adverb in adverbs {
    for (verb, rest) in [
      ("'ve", "been a joy"), ("'ve", "got pace"), ("'re", "a leader"), ("'re", "improving fast"),
      ("'re", "quick, loved and brave"), ("'re", "unstoppable"),
    ] {
      expect outcomes_by(way, "She's{adverb} {rest}.", maya, sam) == ["They{verb}{adverb} {rest}."]
    }
  }
}

test "nothing is asked between she and he" (participle: u8) {
  way = each(Way.all)
  word = pick(participles, participle)
  expect outcomes_by(way, "She's {word} it.", maya, leo) == ["He's {word} it."]
}
