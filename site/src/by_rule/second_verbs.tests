// Rule 1. Builds sentences in which a later word is the player's verb, whether or not the page
// knows that word. The right sentence must always be among those that the page can give.

import ../english/corpus { outcomes, version }
import ../english/lexicon
import ../english/verbs
import ../testing/examples { leo, maya, sam }
import ../testing/picking { pick }

// Each [a|b] gives the words for Maya and for Sam.
const openings: List<Text> = [
  "[She runs|They run]",
  "[She has|They have] a great attitude",
  "[She wins|They win] headers",
  "[She is|They are] kind",
  "[She|They] joined us late",
  "[She gets|They get] excited",
  "[She loves|They love] to play",
  "[She|They] can shoot",
  "[She|They] both [defends|defend]",
  "[She does|They do] it all: [runs|run]",
  "[She trains|They train] hard, and it shows,",
  "[She finds|They find] James when he is open",
  "[She knows|They know] James trusts us, and he does,",
  "[She helps|They help] the little ones when they fall",
  "When the ball comes, [she looks|they look] up",
  "Not only [is she|are they] quick",
  "What a player [she is|they are]",
]

const joints: List<Text> = [
  " and", " but", " or", " yet", " then", " so", " plus", " &", " as well as", " rather than", ",",
  ", and", ";", " —",
]

const adverbs: List<Text> = [
  "", " rarely", " always", " very often", " no longer", " afterwards", " more importantly",
  " single-handedly", " above all", " today", " (usually)", ", of course,", " posthaste",
]

const endings: List<Text> = [
  ".",
  " quickly.",
  " the ball.",
  " in every game.",
  " of goals.",
  " defenders.",
  " every week.",
  " and [smiles|smile].",
]

// Verbs that look like some other kind of word.
const lookalikes: List<(Text, Text)> = [
  ("likes", "like"), ("backs", "back"), ("ups", "up"), ("betters", "better"), ("swings", "swing"),
  ("pings", "ping"), ("shreds", "shred"), ("sheds", "shed"), ("dallies", "dally"),
  ("coaches", "coach"), ("crowds", "crowd"), ("braves", "brave"), ("hits", "hit"),
  ("high-fives", "high-five"), ("first-times", "first-time"), ("waltzes", "waltz"),
]

fn expect_adapted(line: Str) {
  (hers, theirs) = (version(line, 0), version(line, 1))
  expect outcomes(hers, maya, sam).filter(text => text == theirs).first() == theirs
  expect outcomes(theirs, sam, maya).filter(text => text == hers).first() == hers
}

type Letter = a | b | i | l | o | r

table Ending | singular: Str | plural: Str {
  k          | "ks"          | "k"
  ze         | "izes"        | "ize"
  sh         | "shes"        | "sh"
  ss         | "sses"        | "ss"
  y          | "fies"        | "fy"
}

test "a made-up second verb is changed or asked about, wherever it stands" (
  opening: u8,
  joint: u8,
  adverb: u8,
  letters: (Letter, Letter),
  forms: Ending,
  ending: u8,
) {
  front = "z{letters.0.name}{letters.1.name}"
  lead = "{pick(openings, opening)}{pick(joints, joint)}{pick(adverbs, adverb)}"
  expect_adapted("{lead} [{front}{forms.singular}|{front}{forms.plural}]{pick(endings, ending)}")
}

const phrases: List<Text> = [
  " after practice", " in the rain", " without any fuss", " on cold Saturday mornings",
  " at the end of a game", " with James", " this season", " every week", " last year really",
  " when that happens", " if asked", " when knocked down", " together",
]

test "so is one that comes after a phrase" (opening: u8, joint: u8, phrase: u8, ending: u8) {
  lead = "{pick(openings, opening)}{pick(joints, joint)}{pick(phrases, phrase)}"
  expect_adapted("{lead} [zorks|zork]{pick(endings, ending)}")
}

const fillers: List<(Text, Text)> = [
  (" this year ", ""), (" every day ", ""), (" 100% ", ""), (" *always* ", ""), (" \"", "\""),
  (" “", "”"), (" *", "*"), ("... ", ""), ("… ", ""),
]

test "so is a first verb, past a time, a figure or some emphasis" {
  for (before, after) in fillers {
    expect_adapted("[She|They]{before}[zorks|zork]{after} the ball.")
  }
}

test "so is a verb that looks like another kind of word" {
  for (singular, plural) in lookalikes {
    for opening in openings {
      expect_adapted("{opening} and [{singular}|{plural}] things.")
    }
  }

  expect_adapted("[She fights|They fight] back and [evens|even] the score.")
  expect_adapted("[She shouts|They shout] and [wills|will] the team on.")
  expect_adapted("[She listens|They listen], and [thanks|thank] you for every drill.")
  expect_adapted("Everything [she does|they do] and [says|say] is kind.")
}

test "so is every verb that the page knows" {
  for plural in lexicon.verbs.keys() + lexicon.verbs_or_nouns.keys() {
    singular = verbs.conjugate(plural).singular
    expect_adapted("[She is|They are] kind and [{singular}|{plural}] things.")
    expect_adapted("[She has|They have] pace and [{singular}|{plural}] of late.")
  }
}

test "a verb whose own subject comes after it can be left as it is" {
  for opening in openings {
    for joint in [", and so", " and neither", ", nor"] {
      for clause in [
        "is James", "does the coach", "has everyone", "was my son", "are the parents", "do I",
        "have we all", "were you", "is Grandpa",
      ] {
        expect_adapted("{opening}{joint} {clause}.")
      }
    }

    expect_adapted("{opening}, and now is the time to shine.")
  }
}

test "no second verb is asked about between she and he" (
  opening: u8,
  joint: u8,
  adverb: u8,
  ending: u8,
) {
  lead = "{pick(openings, opening)}{pick(joints, joint)}{pick(adverbs, adverb)}"
  hers = version("{lead} zorks{pick(endings, ending)}", 0)
  expect outcomes(hers, maya, leo) == [hers.replace("She", "He").replace("she", "he")]
}
