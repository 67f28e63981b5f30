// Saves the whole squad to a file, and opens one, since a browser's storage is easily lost.

import browser
import json { Json }
import uploads
import widgets/dialog
import widgets/toasts
import ../dialogs
import ../rules/squad { Squad }
import ../store

// The wrapper keeps any other JSON file from passing for an empty squad.
data Backup { player_notes: Squad }
Backup is Json

fn squad_in(backup: Str) -> Squad? {
  wrapper = try json.try_decode<Map<Text, json.RawJson>>(backup)
  Squad.from_saved((try wrapper.get("player_notes")).text())
}

pub view Backups() {
  var problem = ""

  action open(file: File) {
    queue if running

    text = await Files.read_text(file) else ""
    squad = squad_in(text) else {
      @problem = "That file isn’t a backup from this page."
      return
    }

    store.replace_squad(squad)
    toasts.show("Opened the backup. Undo brings back the squad that was here.")
    dialogs.close()
  }

  <dialog.Dialog aria-label="Backup" on.close={dialogs.close()}>
    <div class="stack">
      <h2>"Backup"</h2>
      <p>
        "The notes are kept only in this browser. Save them to a file to be safe, or to go on at another computer. Opening a backup replaces the squad that’s here."
      </p>
      if not @problem.is_empty() { <p class="alert danger" role="alert">{@problem}</p> }
      <div class="row">
        <button class="primary" on.click={save()}>"Save a backup"</button>
        <uploads.FileButton
          accept=".json"
          multiple={false}
          on.files={for file in value { open(file) }}
        >
          "Open a backup"
        </uploads.FileButton>
        <button class="ghost end" on.click={dialogs.close()}>"Close"</button>
      </div>
    </div>
  </dialog.Dialog>
}

// Says that notes are about to be lost, and offers to save them first.
pub view BackupWarning(children: view()) {
  <div class="alert warning loss">
    <p>children()</p>
    <button type="button" class="small" on.click={save()}>"Save a backup"</button>
  </div>
}

fn save() {
  Files.download(File([json.encode(Backup { player_notes: store.squad })], "squad.json"))
}
