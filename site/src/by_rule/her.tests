// Rule 9. Builds sentences round "her", and changes it in each way that the page can. A form may
// only be left off offer in the places that README.md gives, whichever form is the likelier.

import ../english/corpus { outcomes }
import ../english/lexicon
import ../english/person { Person }
import ../english/pronouns { form_of }
import ../english/retelling
import ../english/words
import ../rules/note { Note }
import ../testing/examples { cast, leo, maya, sam }
import ../testing/picking { pick }
import ../testing/ways { Way, outcomes_by }

// Whether "her" comes directly after a place where "his" may be written unasked.
const leads: List<(Text, Bool)> = [
  ("I love", false),
  ("Please let", false),
  ("It was wonderful to see", false),
  ("I wish", false),
  ("I can count on", false),
  ("The team voted", false),
  ("It was fun having", false),
  ("We zorked", false),
  ("Thanks to", false),
  ("Nobody ran harder than", false),
  ("We came in after", false),
  ("One thing stands out:", false),
  ("She is quick;", false),
  ("She is proud of", false),
  ("She was given", false),
  ("She has fun with", false),
  ("She had defenders chasing", false),
  ("She asked me to let", false),
  ("She takes the ball with", false),
  ("She fell and we stopped and gave", false),
  ("She is tired, so stop and let", false),
  ("She knows practice pays and takes", false),
  ("She has a smile that shines and takes", false),
  ("She is brave and thanks to", false),
  ("The way she plays earns", false),
  ("Defenders as big as she cause", false),
  ("", true),
  ("Above all,", true),
  ("What I remember is", true),
  ("We won because", true),
  ("She is quick and", true),
  ("She keeps", true),
  ("She should work on", true),
]

// Whether "him" may be written unasked before it. A * is any word that can follow "his".
const rests: List<(Text, Bool)> = [
  (" *.", false),
  (" * balls.", false),
  (" * the ball.", false),
  (" * all season.", false),
  (" to-do list.", false),
  (" A game.", false),
  (" 'never quit' style.", false),
  (" (very loud) cheering.", false),
  (" $5 boots.", false),
  (" and Dad's teamwork.", false),
  (".", true),
  (", of course.", true),
  (" the ball.", true),
  (" to play.", true),
  (" this year.", true),
]

const followers: List<Text> = [
  lexicon.word_set("""
    through away every all no in on off up down out over under near back forward inside past after
    can will do then once so zork zorks zorked zorking zorkly 10
    """),
  lexicon.verbs,
  lexicon.verbs_or_nouns,
  lexicon.adjectives,
  lexicon.adverbs,
  lexicon.manners,
  lexicon.irregular_pasts,
  lexicon.complements,
  lexicon.times,
]
  .flat_map(list => list.keys())
  .filter(word => word is not "again" | "here" | "there" | "had" | "hadn't")

fn expect_asked(way: Way, to: Person, lead: (Text, Bool), rest: (Text, Bool), follower: Str) {
  sentence = "{lead.0} her{rest.0.replace("*", follower)}".trim()

  // A sentence that's only a pronoun isn't offered to borrow.
  if way == :borrow and sentence == "her." { return }
  found = outcomes_by(way, "Maya is tall.\n{sentence}", maya, to, keeps_name: true)
  place = spoken_keys(sentence).find_last_where(key => key == "her") else panic("it has a her")
  offered = found.map(outcome => spoken_keys(outcome)[place])

  (him, his) = (form_of(to.pronouns, :object), form_of(to.pronouns, :possessive))
  if not (offered.has(him) or lead.1) or not (offered.has(his) or rest.1) {
    panic("by {way.name}, only {offered.join(" or ")} is on offer for: {sentence}")
  }
}

fn spoken_keys(text: Str) -> List<Text> {
  words.split(text).filter(word => word.is_spoken()).map(word => word.key)
}

test "both forms are on offer outside the three places, and each is the same sentence" (
  is_he: Bool,
  lead: u8,
  rest: u8,
  follower: u16,
) {
  way = each(Way.all)
  expect_asked(
    way,
    if is_he { leo } else { sam },
    pick(leads, lead),
    pick(rests, rest),
    pick(followers, follower),
  )
}

test "that holds for every lead with every rest" {
  lead = leads[each(0..leads.size)]
  for rest in rests {
    for follower in ["rest", "through"] { expect_asked(:paste, leo, lead, rest, follower) }
  }
}

test "it holds before every listed word that can follow his" {
  follower = followers[each(0..followers.size)]
  expect_asked(:paste, sam, ("Please let", false), rests[1], follower)
}

test "going from one she to another asks nothing about its role" {
  lead = leads[each(0..leads.size)]
  for rest in rests {
    passage = Note { text: "{lead.0} her{rest.0}" }.sentences(maya, cast()).flatten()
    expect retelling.doubts(passage, :player(maya.id), examples.ava).is_empty()
  }
}

// What "his" can become in Sam's version of this sentence about Leo.
fn forms_of_his(sentence: Str) -> List<Text> {
  outcomes(sentence, leo, sam)
    .flat_map(outcome => words.split(outcome).map(word => word.key))
    .filter(key => key is "their" | "theirs")
}

test "his only stands alone unasked where nothing of his can follow" {
  follower = followers[each(0..followers.size)]
  for (rest, is_closed) in rests {
    forms = forms_of_his("It was his{rest.replace("*", follower)}")
    expect if is_closed { forms == ["theirs"] } else { forms.has("their") }
  }
}

test "his can stand alone before an adverb that ends its sentence" {
  // "It was his first" is complete.
  for adverb in lexicon.adverbs.keys().filter(word => word != "first") + ["zorkly"] {
    expect forms_of_his("It was his {adverb}.").has("theirs")
  }
}
