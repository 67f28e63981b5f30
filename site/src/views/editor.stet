// The open note, on a sheet of paper. It's typed into a clear textarea that lies over a shaded
// copy.

import ../rules/review { Draft }
import ../rules/shading
import ../store
import ./shaded { Legend, Shaded }

pub view Editor(draft: Draft) {
  person = draft.player.person
  everyone = store.squad.players.map(player => player.id())

  <article class="paper">
    <header>
      <h2>"For {person.called(:full)}"</h2>
      <span class="badge">{person.pronouns.label}</span>
    </header>
    <div class="sheet">
      <div class="backdrop" aria-hidden="true">
        <Shaded stretches={shading.stretches(draft, everyone, store.review)}/>
      </div>
      <textarea
        id="note"
        aria-label="Note"
        placeholder="What will you remember about {person.name} from this season?"
        value={draft.player.note.text}
        on.input={store.type_note(person.id, value, event.selection?.1 else value.size)}
      ></textarea>
    </div>
    <footer><Legend/></footer>
  </article>
}
