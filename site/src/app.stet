import icons { Icon }
import widgets/shortcuts
import widgets/toasts
import widgets/tooltips
import ./store
import ./views/questions { LoanDialog }
import ./views/writing { Writing }

view Page() {
  <div class="app" on.keydown={press(event)}>
    <header class="top">
      <div class="title">
        <h1>"A Note for Every Player"</h1>
        <p>{store.squad.team}</p>
      </div>
      <div class="tools">
        <button
          class="ghost icon"
          aria-label="Undo"
          data-tip="Undo"
          disabled={not store.can_undo}
          on.click={store.undo_change()}
        >
          <Icon name={icons.undo_2}/>
        </button>
        <button
          class="ghost icon"
          aria-label="Redo"
          data-tip="Redo"
          disabled={not store.can_redo}
          on.click={store.redo_change()}
        >
          <Icon name={icons.redo_2}/>
        </button>
      </div>
    </header>
    <main><Writing/></main>
    <LoanDialog/>
    <toasts.ToastList/>
    <tooltips.Tooltips/>
  </div>
}

// The page's Undo takes the place of a note's own, which would forget each borrowed sentence.
fn press(key: KeyEvent) {
  match shortcuts.keys_of(key) else "" {
    "mod+z" => store.undo_change()
    "mod+shift+z" | "mod+y" => store.redo_change()
    else => return
  }

  key.prevent_default()
}
