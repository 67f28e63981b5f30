import icons { Icon }
import widgets/menus { Menu, MenuItem }
import widgets/tabs
import ../dialogs
import ../screens { Screen }
import ../store
import ./unreadable_notes { UnreadableNotes }

pub view TopBar() {
  <header class="top">
    <div class="title">
      <h1>"A Note for Every Player"</h1>
      <p>{store.squad.team}</p>
    </div>
    <tabs.Tabs
      id="screens"
      class="screens"
      aria-label="Screens"
      items={Screen.all}
      selected={screens.current}
      on.select={screens.show(value)}
    >
      view label(screen) { {screen.label} }
    </tabs.Tabs>
    <div class="tools">
      <button
        class="ghost icon"
        aria-label="Undo"
        data-tip="Undo"
        disabled={not store.can_undo}
        on.click={store.undo_change()}
      >
        <Icon name={icons.undo_2}/>
      </button>
      <button
        class="ghost icon"
        aria-label="Redo"
        data-tip="Redo"
        disabled={not store.can_redo}
        on.click={store.redo_change()}
      >
        <Icon name={icons.redo_2}/>
      </button>
      <Menu class="ghost icon" aria-label="Squad menu">
        view label() { <Icon name={icons.ellipsis}/> }
        <MenuItem on.click={dialogs.show(:team)}>"Team and sign-off"</MenuItem>
        <MenuItem on.click={dialogs.show(:backup)}>"Backup"</MenuItem>
        <MenuItem on.click={dialogs.show(:new_squad)}>"Start a new squad"</MenuItem>
      </Menu>
    </div>
  </header>
  <UnreadableNotes/>
  if store.squad.is_sample {
    <p class="banner">
      "This is a sample squad, so try anything. What you write stays in this browser."
      <button class="small primary" on.click={dialogs.show(:new_squad)}>
        "Start your own squad"
      </button>
    </p>
  }
}
