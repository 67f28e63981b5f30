// The page's state. Every change to the squad goes through here, so that it's saved and can be
// undone.

import storage
import extra/undo
import widgets/toasts
import ./english/person { Person }
import ./rules/bookends { End }
import ./rules/checklist { Checklist }
import ./rules/frames { Frame }
import ./rules/kinds { Kind }
import ./rules/note { Note }
import ./rules/repeats
import ./rules/review { Review, Sentence, blanked }
import ./rules/squad { Squad }
import ./rules/template { Template }
import ./rules/updating
import ./sample
import ./unreadable

// Undoing a change also goes back to the note that it was made in.
data Snapshot { squad: Squad, open_id: Int? }

// A pause of this long in typing ends a step for Undo, and lets the last word be judged.
const typing_pause = 1s

// Earlier versions of the page saved the squad here, and it's shown until the first change.
live earlier = storage.slot("squad", sample.sample_squad(), from_text: Squad.from_saved)

// This area outlasts a browser that's killed. Undo mustn't erase what was written in another tab.
live saved = storage.slot(
  "squad",
  @earlier.value,
  from_text: Squad.from_saved,
  area: :unsent,
  on.outside_change: @history.clear(),
)

live chosen = storage.slot("open note", 0, area: :session)
var history = undo.History<Snapshot>.new(max_steps: 200)

// Where the caret is, for as long as the coach goes on typing.
var typing_at: Int? = none

pub live squad = @saved.value

// The other notes stay the same while one is typed in, so they aren't read again at every key.
live without_open_note = blanked(@squad, @open_id)
live review_of_others = Review(@without_open_note)

pub live review = if @squad.player(@open_id else 0) is some(player) {
  @review_of_others.rereading(player, @squad.labels, typing_at: @typing_at)
} else {
  @review_of_others
}

tested claim if @typing_at is none { @review == Review(@squad) }

// These are read again only when they or the players change.
live bookends = @squad.bookends
live people = @squad.players.map(player => player.person)
live cast = @review_of_others.cast
live names = @review_of_others.names
pub live frames = Map.of(@people, child => (child.id, Frame(@bookends, child, @cast, @names)))

pub live checklists = @review.drafts.map(draft => Checklist(draft, @review, @frames[draft.id()]))
pub live open_id = (@squad.player(@chosen.value) else @squad.players.first())?.id()
pub live can_undo = @history.can_undo()
pub live can_redo = @history.can_redo()

pub fn open(id: Int) {
  @chosen.set(id)
  @typing_at = none
}

pub fn type_note(id: Int, text: Str, caret: Int) {
  if @typing_at is none { remember() }
  keep_typing(caret)
  save(it => {
    note = it.player(id)?.note.typed(text, caret) else return
    it.write(id, note)
  })
}

action keep_typing(caret: Int) {
  restart if running

  @typing_at = caret
  await sleep(typing_pause)
  @typing_at = none
}

// Makes a change as one step for Undo.
pub fn change(make_change: pure fn(edit Squad)) {
  remember()
  save(make_change)
}

fn save(make_change: pure fn(edit Squad)) {
  if not unreadable.keep_through(() => @saved.change(it => make_change(edit it))) {
    toasts.show("There’s no room to save that beside the notes that can’t be read.", kind: :error)
  }
}

// A change to who's on the squad or what they're called, which rewords no sentence.
pub fn change_people(make_change: pure fn(edit Squad)) {
  change(it => {
    before = Review(it)
    make_change(edit it)
    updating.carry_labels(edit it, before)
  })
}

pub fn write(id: Int, note: Note) { change(it => it.write(id, note)) }

pub fn write_bookend(end: End, template: Template) {
  change(it => it.bookends.at(end).template = template)
}

pub fn leave_off(end: End, id: Int, is_off: Bool) {
  change(it => it.bookends.at(end).leave_off(id, is_off))
}

pub fn take_out_repeats() { change(it => repeats.take_out(edit it)) }

pub fn label(sentence: Sentence, kind: Kind) {
  wording = sentence.outline.whole
  change(it => it.labels[wording] = kind)
}

pub fn replace_squad(next: Squad) {
  change(it => it = next)
  open(0)
}

pub fn add_players(people: [Person]) {
  change_people(it => {
    for person in people { it.add(person) }
  })
}

fn snapshot() -> Snapshot { Snapshot { squad: @squad, open_id: @open_id } }

fn remember() {
  @history.record(snapshot())
  @typing_at = none
}

pub fn undo_change() {
  var state = snapshot()
  if @history.undo(edit state) { restore(state) }
}

pub fn redo_change() {
  var state = snapshot()
  if @history.redo(edit state) { restore(state) }
}

fn restore(state: Snapshot) {
  save(it => it = state.squad)
  open(state.open_id else 0)
}
