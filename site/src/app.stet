import widgets/dialog
import widgets/shortcuts
import widgets/tabs
import widgets/toasts
import widgets/tooltips
import ./dialogs
import ./lending
import ./screens
import ./store
import ./unreadable
import ./views/backup { Backups }
import ./views/bookend_dialog { BookendDialog, MendDialog }
import ./views/comparing { Comparing }
import ./views/handout { Handout }
import ./views/player_dialog { PlayerDetails }
import ./views/questions { LoanDialog }
import ./views/squad_dialogs { AddPlayers, NewSquad, TeamDetails }
import ./views/top_bar { TopBar }
import ./views/writing { Writing }

// A passage that has a question only goes into a note once the coach has accepted the answers.
claim before lending.insert(loan) {
  loan.rewrite.doubts().is_empty() or lending.accepted_loan() returned _
}

// Nor does it go in on the page's own guess at one of them.
claim before lending.insert(loan) {
  every doubt in loan.rewrite.doubts() { loan.rewrite.answered.has(doubt.start) }
}

// Notes that can't be read are only discarded once the coach has confirmed it.
claim before unreadable.discard(_) { dialog.confirm returned true }

// Nor can any other code write over them. `store.open` only saves which note is open.
claim never uses Storage.set except [unreadable.discard, store.save, store.open]

view Page() {
  <div class="app" on.keydown={press(event)}>
    <TopBar/>
    <main>
      <tabs.Panel id="screens">
        match screens.current {
          :write => <Writing/>
          :compare => <Comparing/>
          :hand_out => <Handout/>
        }
      </tabs.Panel>
    </main>
    match dialogs.current {
      :closed => {}
      :new_squad => <NewSquad/>
      :add_players => <AddPlayers/>
      :backup => <Backups/>
      // These start over if another tab changes what they've copied, or Save would put it back.
      :team => <TeamDetails key={(store.squad.team, store.squad.sign_off)}/>
      :player(id) => if store.squad.player(id) is some(player) {
        <PlayerDetails key={(player.person, store.squad.siblings_of(player))} player={player}/>
      }
      :bookend(end, id) => if store.squad.player(id)?.person is some(child) {
        saved = store.squad.bookends.at(end).template
        <BookendDialog key={(saved, child)} end={end} saved={saved} child={child}/>
      }
      :mend(end, saved, revision) => <MendDialog end={end} saved={saved} asked={revision}/>
    }
    <LoanDialog/>
    <dialog.ConfirmDialog/>
    <toasts.ToastList/>
    <tooltips.Tooltips/>
  </div>
}

// The page's Undo takes the place of a note's own, which would forget each borrowed sentence.
fn press(key: KeyEvent) {
  match shortcuts.keys_of(key) else "" {
    "mod+z" => store.undo_change()
    "mod+shift+z" | "mod+y" => store.redo_change()
    else => return
  }

  key.prevent_default()
}
