// Warns of saved notes that can't be read, for as long as they're kept.

import browser
import widgets/dialog
import ../unreadable

pub view UnreadableNotes() {
  <div>
    for text in unreadable.texts {
      <p class="alert warning unreadable" role="alert">
        "Some notes that were saved in this browser can’t be read. They’re kept until you discard them, and what you write now is saved as usual."
        <button class="small" on.click={Files.download(File([text], "unreadable-notes.txt"))}>
          "Download them"
        </button>
        <button class="small ghost danger" on.click={ask_to_discard(text)}>"Discard them"</button>
      </p>
    }
  </div>
}

action ask_to_discard(text: Text) {
  skip if running

  is_sure = await dialog.confirm(
    "Discard the notes that can’t be read?",
    detail: "This can’t be undone, so download them first if you may want them.",
    accept: "Discard",
    is_destructive: true,
  )
  if is_sure { unreadable.discard(text) }
}
