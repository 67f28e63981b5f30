// Rule 1. Builds sentences in which the word after a pronoun may be anything, whether or not the
// page knows it. The right sentence must always be on offer, and have nothing flagged.

import ../english/corpus { version }
import ../english/irregular { irregulars }
import ../english/lexicon
import ../english/verbs
import ../testing/examples { leo, maya, sam }
import ../testing/picking { pick }
import ../testing/ways { Way, outcomes_by }

// Each [a|b] gives the words for Maya and for Sam.
fn expect_adapted(way: Way, line: Str) {
  (hers, theirs) = (version(line, 0), version(line, 1))
  for (text, from, wanted, to) in [(hers, maya, theirs, sam), (theirs, sam, hers, maya)] {
    found = outcomes_by(way, text, from, to)
    if not found.has(wanted) {
      panic("by {way.name}, {wanted} isn't among: {found.join(" / ")}")
    }
  }
}

const adverbs: List<Text> = [
  "", " single-handedly", " very much", " most certainly", " far", " long", " last", " best",
  " well", " real quick", " flat out", " flat-out", " point-blank", " hands down", " no doubt",
  " kinda", " kinda sorta", " anyways", " zork", " zorks", " really zork always", " all but",
]

const predicates: List<Text> = [
  "[deserves|deserve] this", "[runs|run] the team", "[is|are] brave", "[zorks|zork] the ball",
  "[high-fives|high-five] us", "[high fives|high five] us", "[slide tackles|slide tackle] well",
  "[first-times|first-time] it", "[ups|up] the pace", "[evens|even] the score",
  "[lasts|last] the whole game", "won the final", "smote the ball", "can shoot",
]

test "the first verb is changed or asked about, and no other word changes unasked" (
  adverb: u8,
  predicate: u8,
) {
  way = each(Way.all)
  rest = pick(predicates, predicate)
  expect_adapted(way, "[She|They]{pick(adverbs, adverb)} {rest}.")
}

test "that holds for every adverb before every verb" {
  adverb = adverbs[each(0..adverbs.size)]
  for rest in predicates { expect_adapted(:paste, "[She|They]{adverb} {rest}.") }
}

test "so it does where a known verb begins an adverb" {
  expect_adapted(:paste, "[She|They] time and again [delivers|deliver].")
}

test "an adverb isn't the object of a still or a will before it" {
  for rest in ["most certainly", "no doubt", "this season", "both"] {
    expect outcomes_by(:paste, "They still {rest} run.", sam, maya) == ["She still {rest} runs."]
    expect outcomes_by(:paste, "They will {rest} run.", sam, maya) == ["She will {rest} run."]
  }
}

test "an irregular verb can stay in the past, or agree in the present" {
  verb = irregulars[each(0..irregulars.size)]
  singular = verbs.conjugate(verb.present).singular
  for rest in [" it.", " it but never complained.", " the ball that is on my desk."] {
    expect_adapted(:paste, "[She|They] {verb.past}{rest}")
  }

  for rest in [" it.", " it like a seasoned pro.", " it until the last minute."] {
    expect_adapted(:paste, "[She|They] [{singular}|{verb.present}]{rest}")
  }
}

test "a verb that the page knows changes with no question" {
  for plural in lexicon.verbs.keys() + lexicon.verbs_or_nouns.keys() {
    singular = verbs.conjugate(plural).singular
    expect outcomes_by(:paste, "They always {plural} passes.", sam, maya)
      == ["She always {singular} passes."]
    expect outcomes_by(:paste, "She {singular} passes.", maya, sam) == ["They {plural} passes."]
  }
}

test "nothing is asked between she and he" (adverb: u8, predicate: u8) {
  way = each(Way.all)
  rest = version("{pick(adverbs, adverb)} {pick(predicates, predicate)}", 0)
  expect outcomes_by(way, "She{rest}.", maya, leo) == ["He{rest}."]
}
