// The open note, on a sheet of paper. It's typed into a clear textarea that lies over a shaded
// copy.

import browser
import icons { Icon }
import ../dialogs
import ../lending
import ../rules/review { Draft }
import ../rules/shading
import ../store
import ./bookend { BookendPanel }
import ./shaded { Legend, Shaded }

pub view Editor(draft: Draft) {
  person = draft.player.person
  everyone = store.squad.players.map(player => player.id())
  frame = store.frames.get(person.id) else return

  <article class="paper">
    <header>
      <h2>"For {person.called(:full)}"</h2>
      <span class="badge">{person.pronouns.label}</span>
      <button class="ghost small" on.click={dialogs.show(:player(person.id))}>
        <Icon name={icons.pencil}/>"Edit player"
      </button>
    </header>
    <BookendPanel end={:opening} child={person}/>
    <div class="sheet">
      <div class="backdrop" aria-hidden="true">
        <Shaded stretches={shading.stretches(draft, everyone, store.review, frame: frame)}/>
      </div>
      <textarea
        id="note"
        aria-label="Note"
        placeholder="What will you remember about {person.name} from this season?"
        value={draft.player.note.text}
        on.input={store.type_note(person.id, value, event.selection?.1 else value.size)}
        on.blur={
          if caret_of(event.handle, draft.player.note.text) is some(at) {
            lending.remember_caret(person.id, at)
          }
        }
        on.copy={lending.remember_copy(draft)}
        on.cut={lending.remember_copy(draft)}
        on.paste={
          (start, end) = event.selection else return
          if lending.paste(person.id, event.text, start, end) { event.prevent_default() }
        }
      ></textarea>
    </div>
    <BookendPanel end={:closing} child={person}/>
    <footer><Legend/></footer>
  </article>
}

// The browser counts the caret's position in UTF-16 units, and this gives it in bytes.
fn caret_of(handle: EventHandle, text: Str) -> Int? {
  field = try browser.event_of(handle)?.target?.as<HTMLTextAreaElement>()
  String.slice(text, 0, field.selection_end).size
}
