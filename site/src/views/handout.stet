// The finished notes, as cards to print or to copy into a message.

import browser
import icons { Icon }
import widgets/toasts
import ../rules/letters
import ../rules/squad { Player }
import ../screens
import ../store
import ./phrases { names_of }
import ./squad_list { NeedIcon }

pub view Handout() {
  live written = letters.written_players(store.squad)
  live blank = store.checklists.filter(list => list.is_blank).map(list => list.id)
  live unfinished = store.checklists.count(list => not list.is_blank and not list.is_ready())

  <div class="handout">
    <header class="summary">
      <div>
        <h2>"{@written.size.with_noun("note", "notes")} to hand out"</h2>
        <p class="muted" role="status">
          if @unfinished > 0 { "{@unfinished} could use another look. " }
          if not @blank.is_empty() { "Nothing is written for {names_of(@blank)}." }
          if @unfinished == 0 and @blank.is_empty() and not @written.is_empty() {
            "Every one is ready. Well played, coach."
          }
        </p>
      </div>
      <button
        disabled={@written.is_empty()}
        on.click={Files.download(File([letters.all_letters(store.squad)], "notes.txt"))}
      >
        <Icon name={icons.download}/>"Download as text"
      </button>
      <button class="primary" disabled={@written.is_empty()} on.click={Window.print()}>
        <Icon name={icons.printer}/>"Print"
      </button>
    </header>
    <div class="cards">
      for player in @written key player.id() { <Card player={player}/> }
    </div>
  </div>
}

view Card(player: Player) {
  name = store.squad.name_of(player.id())
  needs = store.checklists.first_where(list => list.id == player.id())?.needs() else []

  <article class="paper">
    <p class="team">{store.squad.team}</p>
    <h3>"For {player.person.called(:full)}"</h3>
    for at, part in letters.body_of(player, store.squad) key at { <p class="text">{part}</p> }
    <p class="sign-off">{store.squad.sign_off}</p>
    <footer>
      <div class="needs">
        for need in needs {
          <span class="need-{need.name}"><NeedIcon need={need}/>{need.label}</span>
        }
      </div>
      <button
        class="ghost small"
        aria-label="Edit {name}’s note"
        on.click={screens.write_to(player.id())}
      >
        "Edit"
      </button>
      <button class="small" aria-label="Copy {name}’s note" on.click={copy_letter(player)}>
        "Copy"
      </button>
    </footer>
  </article>
}

action copy_letter(player: Player) {
  queue if running

  if await Clipboard.write(letters.letter_for(player, store.squad)) {
    toasts.show("Copied the note for {player.person.name}.", kind: :success)
  } else {
    toasts.show("This browser wouldn’t copy it.", kind: :error)
  }
}
