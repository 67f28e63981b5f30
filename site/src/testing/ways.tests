// Takes a text from one child to another by each way that the page has, with every set of answers.

import ../english/person { Person }
import ../english/words { Word }
import ../rules/borrowing
import ../rules/frames { Version }
import ../rules/mending
import ../rules/note { Note }
import ../rules/redrafting
import ../rules/review { Draft, Review }
import ../rules/revision { Revision }
import ../rules/rewrite { Rewrite }
import ../rules/slips { Slip }
import ../rules/squad { Squad }
import ../rules/template { Template }
import ../rules/template_mending
import ../rules/updating
import ../rules/wording
import ./examples { ava, james, leo, maya, sam }
import ./fixtures { mark_slips }

pub const june = Person { id: 6, name: "June", surname: "Ito", pronouns: :she }
pub const kai = Person { id: 7, name: "Kai", surname: "May", nickname: "Jan", pronouns: :they }

pub type Way = borrow | paste | edit_player | mend | closing

// What the text's last line can become, with brackets round each word that's then flagged. Every
// teammate in it is on purpose. It fails unless each outcome counts as the same as the text.
pub fn outcomes_by(way: Way, text: Str, from: Person, to: Person) -> List<Text> {
  var squad = Squad()
  for person in [maya, leo, sam, ava, james, june, kai] { squad.add(person) }
  squad.write(from.id, Note { text })
  lender = draft_of(squad, from)
  mark_slips(edit squad, from.id, only_names: true)
  note = squad.players[from.id - 1].note
  all = match way {
    :borrow | :paste => lent(way, squad, from, to)
    :edit_player => edited(squad, from, to)
    :mend => mended(squad, note, to)
    :closing => closings(squad, text, from, to)
  }

  names = Review(squad).names
  source = last_line(lender.sentences.map(sentence => sentence.words))
  for outcome in all {
    expect last_line(outcome.sentences).map(sentence => wording.wording_of(sentence, names))
      == source.map(sentence => wording.wording_of(sentence, names))
  }

  Set.of(all.map(shown)).keys()
}

data Outcome { sentences: List<List<Word>>, slips: List<Slip> }

fn last_line(sentences: [List<Word>]) -> List<List<Word>> {
  before = sentences.find_last_where(sentence => words.joined(sentence).has('\n')) else -1
  sentences[before + 1..].list()
}

fn shown(outcome: Outcome) -> Text {
  var text = ""
  for word in last_line(outcome.sentences).flatten() {
    is_flagged = outcome.slips.any(slip => slip.start == word.start)
    text.add(if is_flagged { "[{word.text}]{word.space}" } else { "{word.text}{word.space}" })
  }

  text
}

fn draft_of(squad: Squad, child: Person) -> Draft { Review(squad).drafts[child.id - 1] }

fn written(squad: Squad, note: Note, child: Person) -> Outcome {
  sentences = note.sentences(child, squad.cast())
  Outcome { slips: sentences.flat_map(sentence => slips.slips_in(sentence, child)), sentences }
}

// The questions are worked out again after each answer, as they are on the page.
fn settled(rewrite: Rewrite) -> List<Rewrite> {
  doubt = rewrite.doubts().first_where(doubt => not rewrite.answered.has(doubt.start))
    else return [rewrite]
  doubt.choices.flat_map(choice => {
    var chosen = copy rewrite
    chosen.choose(doubt.start, choice.sense)
    settled(chosen)
  })
}

fn lent(way: Way, squad: Squad, from: Person, to: Person) -> List<Outcome> {
  review = Review(squad)
  lender = review.drafts[from.id - 1]
  rewrite = if way == :paste {
    borrowing.pasted_from(lender, lender.player.note.text, to)
  } else {
    borrowing.offers_for(review.drafts[to.id - 1], review).last()?.rewrite
  }

  settled(rewrite else panic("it can be lent")).map(done => written(squad, done.note(), to))
}

// The first child is given the name and pronouns of the second.
fn edited(take squad: Squad, from: Person, to: Person) -> List<Outcome> {
  (person, review) = (Person { ..to, id: from.id }, Review(squad))
  squad.set_person(person)
  rewrite = updating.rewrites_for(person, review).first()
    else return [written(squad, review.drafts[from.id - 1].player.note, person)]
  settled(rewrite).map(done => written(squad, done.note(), person))
}

// The text has been left behind in this child's note, and each name and pronoun that's flagged is
// mended in turn.
fn mended(squad: Squad, note: Note, child: Person, from: Int = 0) -> List<Outcome> {
  now = written(squad, note, child)
  slip = now.slips.first_where(slip => slip.start >= from and slip.fault is :name(_) | :pronoun)
    else return [now]
  fix = mending.mending_of(slip, now.sentences, child) else panic("a slip can be mended")
  settled(fix.rewrite).flat_map(
    done => mended(
      squad,
      note.spliced(fix.start, fix.end, done.note()),
      child,
      from: slip.start + 1,
    )
  )
}

fn closings(squad: Squad, text: Str, from: Person, to: Person) -> List<Outcome> {
  cast = squad.cast()
  revision = redrafting.redraft(Template {}, text, from, cast)
  settled(revision.rewrite).map(rewrite => {
    var template = Revision { ..revision, rewrite }.template() else panic("it has no nouns")
    while Version(:closing, template, from, cast).slips.first_where(slip => slip.fault is :name(_))
        is some(slip) {
      template = template_mending.marked_on_purpose(Version(:closing, template, from, cast), slip)
    }

    version = Version(:closing, template, to, cast)
    Outcome { sentences: version.reading.sentences, slips: version.slips }
  })
}
