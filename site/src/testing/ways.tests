// Takes a text from one child to another by each way that the page has, with every set of answers.
// A test of a rule on wording should call `outcomes_by` with every Way.

import ../english/names { Cast }
import ../english/person { Person }
import ../english/retelling
import ../english/words { Word }
import ../rules/bookends { Bookends }
import ../rules/borrowing
import ../rules/frames { Version }
import ../rules/mending
import ../rules/note { Note }
import ../rules/redrafting
import ../rules/review { Review }
import ../rules/revision { Revision }
import ../rules/rewrite { Rewrite }
import ../rules/slips { Fault, Slip }
import ../rules/squad { Squad }
import ../rules/template { Template }
import ../rules/template_mending
import ../rules/updating { Update }
import ../rules/wording { Names }
import ./answering { settled }
import ./examples { ava, james, leo, maya, sam }
import ./fixtures { mark_slips, slips_of }

pub const june = Person { id: 6, name: "June", surname: "Ito", pronouns: :she }
pub const kai = Person { id: 7, name: "Kai", surname: "May", nickname: "Jan", pronouns: :they }

// How a text about Maya comes to be about Leo.
pub type Way =
  | borrow           // He borrows its last sentence from her note.
  | paste            // It's pasted from her note into his.
  | edit_owner       // It's in her note, and she's given his name and pronouns.
  | edit_teammate    // The same, when it's in his note.
  | edit_in_closing  // The same, when it's in the closing.
  | mend_name        // It's left behind in his note, and her name is mended.
  | mend_pronoun     // It has his name already, and her pronouns are mended.
  | mend_closing     // It's left behind in the closing, and her name is mended.
  | write_closing    // It's saved as the closing from her note.

// What the text's last line can become, with brackets round each word that's then flagged. Every
// teammate in it is on purpose. It fails unless each outcome counts as the same as the text. With
// `keeps_name`, an edit changes only the pronouns.
pub fn outcomes_by(
  way: Way,
  text: Str,
  from: Person,
  to: Person,
  keeps_name: Bool = false,
) -> List<Text> {
  var squad = Squad()
  for person in [maya, leo, sam, ava, james, june, kai] { squad.add(person) }
  cast = squad.cast()
  suited = suited_to(way, text, from, to, cast)
  holder = if way == :edit_teammate { to } else { from }
  squad.write(holder.id, Note { text: suited })
  mark_slips(edit squad, holder.id, only_names: true)

  note = squad.players[holder.id - 1].note
  edited = if keeps_name {
    Person { ..from, pronouns: to.pronouns }
  } else {
    Person { ..to, id: from.id }
  }

  all = match way {
    :borrow | :paste => lent(way, Review(squad), from, to)
    :edit_owner | :edit_teammate => edited_note(squad, edited, holder.id)
    :edit_in_closing => left_in_closing(suited, from, cast)
      .flat_map(saved => edited_closing(squad, saved, edited, to))
    :mend_name => mended_note(note, :name(from.id), to, cast)
    :mend_pronoun => mended_note(note, :pronoun, to, cast)
    :mend_closing => left_in_closing(suited, from, cast)
      .flat_map(saved => mended_closing(saved, :name(from.id), to, cast))
    :write_closing => closings(suited, from, from, cast).map(saved => as_closing(saved, to, cast))
  }

  names = Names(cast.people)
  source = last_line(Note { text }.sentences(from, cast))
  for outcome in all {
    expect last_line(outcome.sentences).map(sentence => wording.wording_of(sentence, names))
      == source.map(sentence => wording.wording_of(sentence, names))
  }

  Set.of(all.map(shown)).keys()
}

// Outside a child's own note, a pronoun is only theirs if it's near their name.
pub fn needs_name(way: Way) -> Bool {
  way is :edit_teammate | :edit_in_closing | :mend_name | :mend_closing
}

// The text, with the name that this way needs it to have.
fn suited_to(way: Way, text: Str, from: Person, to: Person, cast: Cast) -> Text {
  var all = cast.words_in(text, from.id)
  if needs_name(way) and not all.any(word => is_name_of(word, from)) {
    return "{from.name} is tall.\n{text}"
  }

  if way != :mend_pronoun { return text }
  for edit word in all {
    if is_name_of(word, from) { word.text = retelling.name_like(to.name, word.text) }
  }

  words.joined(all)
}

fn is_name_of(word: Word, child: Person) -> Bool { word.sense == :name(child.id, :first) }

data Outcome { sentences: List<List<Word>>, slips: List<Slip> }

fn last_line(sentences: [List<Word>]) -> List<List<Word>> {
  before = sentences.find_last_where(sentence => words.joined(sentence).has('\n')) else -1
  sentences[before + 1..].list()
}

fn shown(outcome: Outcome) -> Text {
  var text = ""
  for word in last_line(outcome.sentences).flatten() {
    is_flagged = outcome.slips.any(slip => slip.start == word.start)
    text.add(if is_flagged { "[{word.text}]{word.space}" } else { "{word.text}{word.space}" })
  }

  text
}

fn as_note(note: Note, child: Person, cast: Cast) -> Outcome {
  Outcome { sentences: note.sentences(child, cast), slips: slips_of(note, child, among: cast) }
}

fn as_closing(saved: Template, child: Person, cast: Cast) -> Outcome {
  version = Version(:closing, saved, child, cast)
  Outcome { sentences: version.reading.sentences, slips: version.slips }
}

fn notes_from(rewrite: Rewrite, cast: Cast) -> List<Outcome> {
  settled(rewrite).map(done => as_note(done.note(), done.owner, cast))
}

fn templates_from(revision: Revision) -> List<Template> {
  settled(revision.rewrite)
    .map(rewrite => Revision { ..revision, rewrite }.template() else panic("it has no nouns"))
}

fn lent(way: Way, review: Review, from: Person, to: Person) -> List<Outcome> {
  lender = review.drafts[from.id - 1]
  rewrite = if way == :paste {
    borrowing.pasted_from(lender, lender.player.note.text, to)
  } else {
    borrowing.offers_for(review.drafts[to.id - 1], review).last()?.rewrite
  }

  notes_from(rewrite else panic("it can be lent"), review.cast)
}

fn edited_note(take squad: Squad, edited: Person, holder: Int) -> List<Outcome> {
  rewrites = updating.rewrites_for(edited, Review(squad))
  squad.set_person(edited)
  if rewrites.first() is some(rewrite) { return notes_from(rewrite, squad.cast()) }
  player = squad.players[holder - 1]
  [as_note(player.note, player.person, squad.cast())]
}

// Each slip that has this fault is mended in turn.
fn mended_note(
  note: Note,
  fault: Fault,
  child: Person,
  cast: Cast,
  after: Int = -1,
) -> List<Outcome> {
  now = as_note(note, child, cast)
  slip = now.slips.first_where(slip => slip.start > after and slip.fault == fault) else return [now]
  fix = mending.mending_of(slip, now.sentences, child) else panic("a slip can be mended")
  settled(fix.rewrite)
    .map(done => note.spliced(fix.start, fix.end, done.note()))
    .flat_map(next => mended_note(next, fault, child, cast, after: slip.start))
}

// What the text can be saved as from the writer's note. Each name but its subject's is on purpose.
fn closings(text: Str, writer: Person, subject: Person, cast: Cast) -> List<Template> {
  templates_from(redrafting.redraft(Template {}, text, writer, cast))
    .map(saved => with_names_marked(saved, subject, cast))
}

// It's written from the note of somebody with other pronouns, so none of its words is a blank.
fn left_in_closing(text: Str, subject: Person, cast: Cast) -> List<Template> {
  closings(text, if subject.pronouns == :he { maya } else { leo }, subject, cast)
}

// Says "It's on purpose" of each name that's flagged in this child's version.
fn with_names_marked(saved: Template, child: Person, cast: Cast) -> Template {
  version = Version(:closing, saved, child, cast)
  slip = version.slips.first_where(slip => slip.fault is :name(_)) else return saved
  with_names_marked(template_mending.marked_on_purpose(version, slip), child, cast)
}

fn edited_closing(
  take squad: Squad,
  saved: Template,
  edited: Person,
  child: Person,
) -> List<Outcome> {
  var bookends = Bookends {}
  bookends.closing.template = with_names_marked(saved, child, squad.cast())
  updates = updating.updates_for(edited, bookends, squad.cast())
  update =
    updates.first_where(each => each.end == :closing) else panic("the edit changes something")
  squad.set_person(edited)
  settled(update.rewrite)
    .map(rewrite => as_closing(Update { ..update, rewrite }.template(), child, squad.cast()))
}

fn mended_closing(
  saved: Template,
  fault: Fault,
  child: Person,
  cast: Cast,
  after: Int = -1,
) -> List<Outcome> {
  version = Version(:closing, saved, child, cast)
  slip = version.slips.first_where(slip => slip.start > after and slip.fault == fault)
    else return [as_closing(saved, child, cast)]
  templates_from(template_mending.mended(version, slip, cast) else panic("a slip can be mended"))
    .flat_map(next => mended_closing(next, fault, child, cast, after: slip.start))
}
