// Rule 2. A "they" that could be more than one, by each of the ways that the page changes a
// pronoun.

import ../english/corpus { version }
import ../rules/borrowing
import ../rules/note { Note }
import ../rules/review { Review }
import ../testing/examples { maya, sam, zoe }
import ../testing/fixtures { squad_with }
import ../testing/ways { Way, outcomes_by }

// What the last sentence can become, when Sam's "they" is made "she".
fn endings(way: Way, opening: Str, last: Str) -> List<Text> {
  outcomes_by(way, "{opening}{last}", sam, maya, keeps_name: true)
}

// Each [a|b] gives the words for "she" and for "they", and * is "all", "both" or "each".
const counted: List<Text> = [
  "[She|They] * tried.",
  "I know [she|they] * tried.",
  "I thank [her|them] *.",
  "I thank * of [her|them].",
  "[SHE|THEY] * TRIED [HER|THEIR] BEST.",
]

const uncounted: List<Text> = [
  "[She is|They are] a great pair.",
  "[She runs|They run] hard and never [quits|quit].",
  "[She's|They're] all heart.",
  "[She gives her|They give their] all.",
  "[Her|Their] passing is superb.",
  "The day was [hers|theirs].",
  "I am proud of [her|them].",
  "Above all [she pushes herself|they push themselves].",
]

test "beside all, both or each, it can be kept or changed" {
  (way, line, count) = (each(Way.all), counted[each(0..counted.size)], each("all", "both", "each"))
  (hers, theirs) = (version(line, 0).replace("*", count), version(line, 1).replace("*", count))
  found = endings(way, "Sam is quick.\n", theirs)
  expect found.has(hers) and found.has(theirs)
}

test "after a sentence that names a teammate, it can be kept with its verbs, or changed" {
  (way, line) = (each(Way.all), uncounted[each(0..uncounted.size)])
  for teammate in ["Leo", "Ava", "Jimmy", "Leo Park", "the Parks", "Leo's help"] {
    // A "they" after "the Parks" is no slip, so there's nothing to mend.
    if way == :mend_pronoun and teammate == "the Parks" { continue }
    found = endings(way, "Sam works well with {teammate}.\n", version(line, 1))
    expect found.has(version(line, 0)) and found.has(version(line, 1))
  }
}

test "anywhere else, it's changed with no question" {
  (way, line) = (each(Way.all), uncounted[each(0..uncounted.size)])
  expect endings(way, "Sam is quick.\n", version(line, 1)) == [version(line, 0)]
}

test "lending it to another they player settles nothing" {
  lender = Review(squad_with(["", "", "They all love Sam."])).drafts[2]
  expect borrowing.pasted_from(lender, "They all love Sam.", zoe)?.note()
    == Note { text: "They all love Zoë-May." }
}
