// Changes a player's details, and rewrites whatever mentions them to match.

import unicode
import widgets/dialog
import widgets/toasts
import ../dialogs
import ../english/person { Person }
import ../english/words { Sense }
import ../rules/bookends { End }
import ../rules/rewrite { Rewrite }
import ../rules/roster
import ../rules/squad { Player }
import ../rules/updating { Update }
import ../store
import ./backup { BackupWarning }
import ./questions { Questions }
import ./squad_dialogs { PronounPicker }

type Place = note(owner: Int) | bookend(End)

// What the coach chose for a doubtful word.
data Answer { place: Place, start: Int, sense: Sense }

pub view PlayerDetails(player: Player) {
  var form = player.person
  var sibling = first_sibling(player)
  var answers = List<Answer>()
  var is_asking_to_remove = false
  live person = Person {
    ..@form,
    name: unicode.trim(@form.name),
    surname: unicode.trim(@form.surname),
    nickname: unicode.trim(@form.nickname),
  }

  live is_named = roster.has_letter(@person.name)
  live rewrites = if @is_named {
    updating.rewrites_for(@person, store.review)
      .map(rewrite => answered(rewrite, :note(rewrite.owner.id), @answers))
  } else {
    []
  }

  live updates = if @is_named {
    updating.updates_for(@person, store.squad.bookends, store.review.cast).map(update => Update {
      ..update,
      rewrite: answered(update.rewrite, :bookend(update.end), @answers),
    })
  } else {
    []
  }

  live changed_count = @rewrites.count(rewrite => rewrite.changes_words())
  live can_save = @is_named
    and @rewrites.all(rewrite => rewrite.is_settled())
    and @updates.all(update => update.rewrite.is_settled())

  fn save() {
    if not @can_save { return }
    (details, all, around, family) = (@person, @rewrites, @updates, @sibling)
    has_moved = family != first_sibling(player)
    store.change_people(it => {
      it.set_person(details)
      if has_moved { it.set_sibling(details.id, family) }
      for rewrite in all { it.write(rewrite.owner.id, rewrite.note()) }
      for update in around { it.bookends.at(update.end).template = update.template() }
    })

    dialogs.close()
  }

  <dialog.Dialog aria-label="Player" on.close={dialogs.close()}>
    <form on.submit={save()}>
      <h2>{player.person.called(:full)}</h2>
      <div class="columns" style.--column-width="7rem" style.--gap="0.75rem">
        <label>"First name" <input value={edit @form.name}/></label>
        <label>"Surname" <input value={edit @form.surname}/></label>
        <label>"Nickname" <input value={edit @form.nickname}/></label>
      </div>
      <PronounPicker label="Pronouns" chosen={@form.pronouns} on.pick={@form.pronouns = value}/>
      <label>
        "Sibling on the squad"
        <select
          value={@sibling else 0}
          on.change={@sibling = if value == 0 { none } else { value }}
        >
          <option value="0">"None"</option>
          for other in store.squad.players if other.id() != player.id() key other.id() {
            <option value="{other.id()}">{other.person.called(:full)}</option>
          }
        </select>
      </label>
      if @changed_count > 0 {
        <p class="alert" role="status">
          "{@changed_count.with_noun("note", "notes")} will be rewritten to match."
        </p>
      }
      for rewrite in @rewrites if not rewrite.doubts().is_empty() key rewrite.owner.id {
        <h3>"Which did you mean, in {rewrite.owner.name}’s note?"</h3>
        <Questions
          rewrite={rewrite}
          on.choose={@answers.push(Answer {
            place: :note(rewrite.owner.id),
            start: value.0,
            sense: value.1,
          })}
        />
      }
      for update in @updates {
        if update.rewrite.changes_words() {
          <p class="alert" role="status">
            "Everyone’s {update.end.name} will be rewritten to match."
          </p>
        }
        if not update.rewrite.doubts().is_empty() {
          <h3>"Which did you mean, in the {update.end.name}?"</h3>
          <Questions
            rewrite={update.rewrite}
            on.choose={@answers.push(Answer {
              place: :bookend(update.end),
              start: value.0,
              sense: value.1,
            })}
          />
        }
      }
      <footer>
        <button
          type="button"
          class="ghost danger"
          style.margin-inline-end="auto"
          on.click={
            if player.note.text.is_blank() { remove(player) } else { @is_asking_to_remove = true }
          }
        >
          "Remove"
        </button>
        <button type="button" on.click={dialogs.close()}>"Cancel"</button>
        <button class="primary" disabled={not @can_save}>"Save"</button>
      </footer>
    </form>
  </dialog.Dialog>
  if @is_asking_to_remove {
    <RemovalQuestion player={player} on.cancel={@is_asking_to_remove = false}/>
  }
}

view RemovalQuestion(player: Player, on.cancel) {
  name = player.person.name

  <dialog.AlertDialog aria-label="Remove {name}?" on.close={on.cancel()}>
    <form on.submit={remove(player)}>
      <h2>"Remove {name}?"</h2>
      <BackupWarning>"This removes {name}’s note too."</BackupWarning>
      <footer>
        <button type="button" autofocus on.click={on.cancel()}>"Cancel"</button>
        <button class="danger">"Remove {name}"</button>
      </footer>
    </form>
  </dialog.AlertDialog>
}

fn first_sibling(player: Player) -> Int? { store.squad.siblings_of(player).first() }

fn answered(take rewrite: Rewrite, place: Place, answers: [Answer]) -> Rewrite {
  for answer in answers {
    if answer.place == place { rewrite.choose(answer.start, answer.sense) }
  }

  rewrite
}

fn remove(player: Player) {
  id = player.id()
  toasts.show("{player.person.name} and that note were removed. Undo brings them back.")
  store.change(it => it.remove(id))
  dialogs.close()
}
