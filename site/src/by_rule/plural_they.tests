// Rule 2. A "they" that could be more than one, by each of the ways that the page changes a
// pronoun.

import ../english/corpus { outcomes_after, version }
import ../english/person { Person }
import ../rules/borrowing
import ../rules/mending
import ../rules/note { Note }
import ../rules/review { Review }
import ../rules/rewrite { Rewrite }
import ../rules/updating
import ../testing/examples { maya, sam, zoe }
import ../testing/fixtures { squad_with }

type Way = borrow | paste | edit_owner | edit_teammate | mend_name | mend_pronoun

// How the page would make "she" of Sam's "they" in this text, which begins with Sam's name.
fn rewrite_by(way: Way, text: Str) -> Rewrite? {
  review = Review(squad_with(match way {
    :borrow | :paste | :edit_owner => ["", "", text]
    :edit_teammate | :mend_name => [text, "", ""]
    :mend_pronoun => [text.replace("Sam", "Maya"), "", ""]
  }))

  (mayas, sams) = (review.drafts[0], review.drafts[2])
  slip = match way {
    :borrow => return borrowing.offers_for(mayas, review).last()?.rewrite
    :paste => return borrowing.pasted_from(sams, text, maya)
    :edit_owner | :edit_teammate =>
      return updating.rewrites_for(Person { ..sam, pronouns: :she }, review).first()
    :mend_name => try mayas.slips.first()
    :mend_pronoun => try mayas.slips.last_where(slip => slip.fault == :pronoun)
  }

  mending.mending_of(slip, mayas.sentences.map(sentence => sentence.words), maya)?.rewrite
}

// What the last sentence can become, by each way of answering the questions.
fn endings(way: Way, opening: Str, last: Str) -> List<Text> {
  rewrite = rewrite_by(way, "{opening}{last}") else panic("there's a pronoun to change")
  all = outcomes_after(-1, rewrite.passage, rewrite.from, rewrite.to)
  Set.of(all.map(text => Text(text.lines().last() else ""))).keys()
}

// Each [a|b] gives the words for "she" and for "they", and * is "all", "both" or "each".
const counted: List<Text> = [
  "[She|They] * tried.",
  "I know [she|they] * tried.",
  "I thank [her|them] *.",
  "I thank * of [her|them].",
  "[SHE|THEY] * TRIED [HER|THEIR] BEST.",
]

const uncounted: List<Text> = [
  "[She is|They are] a great pair.",
  "[She runs|They run] hard and never [quits|quit].",
  "[She's|They're] all heart.",
  "[She gives her|They give their] all.",
  "[Her|Their] passing is superb.",
  "The day was [hers|theirs].",
  "I am proud of [her|them].",
  "Above all [she pushes herself|they push themselves].",
]

test "beside all, both or each, it can be kept or changed" {
  (way, line, count) = (each(Way.all), counted[each(0..5)], each("all", "both", "each"))
  (hers, theirs) = (version(line, 0).replace("*", count), version(line, 1).replace("*", count))
  found = endings(way, "Sam is quick.\n", theirs)
  expect found.has(hers) and found.has(theirs)
}

test "after a sentence that names a teammate, it can be kept with its verbs, or changed" {
  (way, line) = (each(Way.all), uncounted[each(0..8)])
  for teammate in ["Leo", "Ava", "Jimmy", "Leo Park", "the Parks", "Leo's help"] {
    // A "they" after "the Parks" is no slip, so there's nothing to mend.
    if way == :mend_pronoun and teammate == "the Parks" { continue }
    found = endings(way, "Sam works well with {teammate}.\n", version(line, 1))
    expect found.has(version(line, 0)) and found.has(version(line, 1))
  }
}

test "anywhere else, it's changed with no question" {
  (way, line) = (each(Way.all), uncounted[each(0..8)])
  expect endings(way, "Sam is quick.\n", version(line, 1)) == [version(line, 0)]
}

test "lending it to another they player settles nothing" {
  lender = Review(squad_with(["", "", "They all love Sam."])).drafts[2]
  expect borrowing.pasted_from(lender, "They all love Sam.", zoe)?.note()
    == Note { text: "They all love Zoë-May." }
}
