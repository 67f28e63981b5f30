// Rule 9. Builds sentences round "her", and changes it in each way that the page can. A form may
// only be left off offer in the places that README.md gives, whichever form is the likelier.

import ../english/corpus { outcomes_after }
import ../english/lexicon
import ../english/person { Person }
import ../english/pronouns { form_of }
import ../english/retelling
import ../english/words
import ../rules/bookends { Bookends }
import ../rules/borrowing
import ../rules/frames { Version }
import ../rules/mending
import ../rules/note { Note }
import ../rules/redrafting
import ../rules/review { Review }
import ../rules/rewrite { Rewrite }
import ../rules/template { Template }
import ../rules/template_mending
import ../rules/updating
import ../rules/wording { Names }
import ../testing/examples { cast, everyone, leo, maya, sam }
import ../testing/fixtures { squad_with, wording_in, written }
import ../testing/picking { pick }

type Way =
  | borrow
  | paste
  | edit_owner
  | edit_teammate
  | mend_name
  | mend_pronoun
  | write_closing
  | mend_closing
  | edit_in_closing

// How the page would give this sentence about Maya the pronouns of Leo or Sam.
fn rewrite_by(way: Way, sentence: Str, to: Person) -> Rewrite? {
  text = if way == :mend_pronoun { Text(sentence) } else { "Maya is tall.\n{sentence}" }
  var notes: List<Text> = ["", "", ""]
  notes[if way is :borrow | :paste | :edit_owner { 0 } else { to.id - 1 }] = text
  review = Review(squad_with(notes.map(note => note[..])))
  (mayas, theirs) = (review.drafts[0], review.drafts[to.id - 1])
  edited = Person { ..maya, pronouns: to.pronouns }

  match way {
    :borrow => borrowing.offers_for(theirs, review).last()?.rewrite
    :paste => borrowing.pasted_from(mayas, text, to)
    :edit_owner | :edit_teammate => updating.rewrites_for(edited, review).first()
    :mend_name | :mend_pronoun => {
      slip = try theirs.slips.first_where(slip => slip.text is "Maya" | "her")
      mending.mending_of(slip, theirs.sentences.map(each => each.words), to)?.rewrite
    }
    :write_closing => redrafting.redraft(Template {}, text, maya, cast()).rewrite
    :mend_closing => {
      version = Version(:closing, written(text, leo), to, cast())
      template_mending.mended(version, version.slips[0], cast())?.rewrite
    }
    :edit_in_closing => {
      var bookends = Bookends {}
      bookends.closing.template = written(text, leo)
      updating.updates_for(edited, bookends, cast()).last()?.rewrite
    }
  }
}

// Whether "her" comes directly after a place where "his" may be written unasked.
const leads: List<(Text, Bool)> = [
  ("I love", false),
  ("Please let", false),
  ("It was wonderful to see", false),
  ("I wish", false),
  ("I can count on", false),
  ("The team voted", false),
  ("It was fun having", false),
  ("We zorked", false),
  ("Thanks to", false),
  ("Nobody ran harder than", false),
  ("We came in after", false),
  ("One thing stands out:", false),
  ("She is quick;", false),
  ("She is proud of", false),
  ("She was given", false),
  ("She has fun with", false),
  ("She had defenders chasing", false),
  ("She asked me to let", false),
  ("She takes the ball with", false),
  ("She fell and we stopped and gave", false),
  ("She is tired, so stop and let", false),
  ("She knows practice pays and takes", false),
  ("She has a smile that shines and takes", false),
  ("She is brave and thanks to", false),
  ("The way she plays earns", false),
  ("Defenders as big as she cause", false),
  ("", true),
  ("Above all,", true),
  ("What I remember is", true),
  ("We won because", true),
  ("She is quick and", true),
  ("She keeps", true),
  ("She should work on", true),
]

// Whether "him" may be written unasked before it. A * is any word that can follow "his".
const rests: List<(Text, Bool)> = [
  (" *.", false),
  (" * balls.", false),
  (" * the ball.", false),
  (" * all season.", false),
  (" to-do list.", false),
  (" A game.", false),
  (" 'never quit' style.", false),
  (" (very loud) cheering.", false),
  (" $5 boots.", false),
  (" and Dad's teamwork.", false),
  (".", true),
  (", of course.", true),
  (" the ball.", true),
  (" to play.", true),
  (" this year.", true),
]

const followers: List<Text> = [
  lexicon.word_set("""
    through away every all no in on off up down out over under near back forward inside past after
    can will do then once so zork zorks zorked zorking zorkly 10
    """),
  lexicon.verbs,
  lexicon.verbs_or_nouns,
  lexicon.adjectives,
  lexicon.adverbs,
  lexicon.manners,
  lexicon.irregular_pasts,
  lexicon.complements,
  lexicon.times,
]
  .flat_map(list => list.keys())
  .filter(word => word is not "again" | "here" | "there" | "had" | "hadn't")

fn expect_asked(way: Way, to: Person, lead: (Text, Bool), rest: (Text, Bool), follower: Str) {
  sentence = "{lead.0} her{rest.0.replace("*", follower)}".trim()

  // A sentence that's only a pronoun isn't offered to borrow.
  if way == :borrow and sentence == "her." { return }
  rewrite = rewrite_by(way, sentence, to) else panic("there's a pronoun to change")
  her = rewrite.passage.last_where(word => word.key == "her") else panic("it has the sentence")
  doubt = rewrite.doubts().first_where(doubt => doubt.start == her.start)
  offered = doubt?.choices.map(choice => choice.text)
    else rewrite.preview().filter(word => word.start == her.start).map(word => word.text)

  (him, his) = (form_of(rewrite.to.pronouns, :object), form_of(rewrite.to.pronouns, :possessive))
  if not (offered.has(him) or lead.1) or not (offered.has(his) or rest.1) {
    panic("by {way.name}, only {offered.join(" or ")} is on offer for: {sentence}")
  }

  source = wording_in(words.joined(rewrite.passage), maya)
  for outcome in outcomes_after(-1, rewrite.passage, rewrite.from, to) {
    expect wording_in(outcome, to) == source
  }
}

test "both forms are on offer outside the three places, and each is the same sentence" (
  way: Way,
  is_he: Bool,
  lead: u8,
  rest: u8,
  follower: u16,
) {
  expect_asked(
    way,
    if is_he { leo } else { sam },
    pick(leads, lead),
    pick(rests, rest),
    pick(followers, follower),
  )
}

test "that holds for every lead with every rest" {
  lead = leads[each(0..leads.size)]
  for rest in rests {
    for follower in ["rest", "through"] { expect_asked(:paste, leo, lead, rest, follower) }
  }
}

test "it holds before every listed word that can follow his" {
  follower = followers[each(0..followers.size)]
  expect_asked(:paste, sam, ("Please let", false), rests[1], follower)
}

test "going from one she to another asks nothing about its role" {
  lead = leads[each(0..leads.size)]
  for rest in rests {
    passage = Note { text: "{lead.0} her{rest.0}" }.sentences(maya, cast()).flatten()
    expect retelling.doubts(passage, :player(maya.id), examples.ava).is_empty()
  }
}

// What "his" can become in Sam's version of this sentence about Leo.
fn forms_of_his(sentence: Str) -> List<Text> {
  passage = Note { text: sentence }.sentences(leo, cast()).flatten()
  outcomes_after(-1, passage, :player(leo.id), sam)
    .flat_map(outcome => words.split(outcome).map(word => word.key))
    .filter(key => key is "their" | "theirs")
}

test "his only stands alone unasked where nothing of his can follow" {
  follower = followers[each(0..followers.size)]
  for (rest, is_closed) in rests {
    forms = forms_of_his("It was his{rest.replace("*", follower)}")
    expect if is_closed { forms == ["theirs"] } else { forms.has("their") }
  }
}

test "his can stand alone before an adverb that ends its sentence" {
  // "It was his first" is complete.
  for adverb in lexicon.adverbs.keys().filter(word => word != "first") + ["zorkly"] {
    expect forms_of_his("It was his {adverb}.").has("theirs")
  }
}
