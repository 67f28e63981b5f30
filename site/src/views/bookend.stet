// The opening above the open note, or the closing below it, as this player will get it.

import icons { Icon }
import ../dialogs
import ../english/person { Person }
import ../rules/bookends { End }
import ../store
import ./shaded { Shaded }

pub view BookendPanel(end: End, child: Person) {
  bookend = store.squad.bookends.at(end)
  is_off = bookend.left_off.has(child.id)

  if bookend.is_blank() {
    <button class="ghost small add" on.click={dialogs.show(:bookend(end, child.id))}>
      <Icon name={icons.plus}/>"Add everyone’s {end.name}"
    </button>
    return
  }

  <section class="bookend {end.name}" aria-label="The {end.name}">
    <header>
      <h3>"Everyone’s {end.name}"</h3>
      <button
        class="ghost small"
        aria-label={if is_off { "Put the {end.name} back" } else { "Leave the {end.name} off" }}
        on.click={store.leave_off(end, child.id, not is_off)}
      >
        if is_off { "Put back" } else { "Leave off for {child.name}" }
      </button>
      <button
        class="ghost small"
        aria-label="Edit the {end.name}"
        on.click={dialogs.show(:bookend(end, child.id))}
      >
        <Icon name={icons.pencil}/>"Edit"
      </button>
    </header>
    if store.frames.get(child.id)?.version(end) is some(version) {
      <p class="text"><Shaded stretches={version.stretches()}/></p>
    } else {
      <p class="muted">"Left off for {child.name}."</p>
    }
  </section>
}
