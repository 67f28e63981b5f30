// The dialogs that start a squad, add to it and name it.

import widgets/dialog
import ../dialogs
import ../english/person { Person }
import ../english/pronouns { Pronouns }
import ../rules/roster
import ../rules/squad { Squad }
import ../store
import ./backup { BackupWarning }

pub view NewSquad() {
  var team = ""
  var sign_off = ""

  fn start(people: [Person]) {
    var squad = Squad()
    squad.team = @team.trim()
    squad.sign_off = @sign_off.trim()
    for person in people { squad.add(person) }
    store.replace_squad(squad)
  }

  <RosterForm title="Start your own squad" verb="Start with" on.accept={start(value)}>
    if not store.squad.players.is_empty() {
      <BackupWarning>"This replaces the squad that’s here, and all of its notes."</BackupWarning>
    }
    <div class="columns"><TeamFields team={edit @team} sign_off={edit @sign_off}/></div>
  </RosterForm>
}

pub view AddPlayers() {
  <RosterForm title="Add players" verb="Add" on.accept={store.add_players(value)}/>
}

// Picks out someone on a list, even if they share a name or other lines are added.
data Entry { name: Text, namesakes_above: Int }

fn entry_of(person: Person, listed: [Person]) -> Entry {
  name = person.called(:full)
  Entry {
    name,
    namesakes_above: listed.count(other => other.id < person.id and other.called(:full) == name),
  }
}

view RosterForm(title: Str, verb: Str, children: view(), on.accept: List<Person>) {
  var list = ""

  // The pronouns that were picked in the preview.
  var picked = Map<Entry, Pronouns>()
  live listed = roster.read_roster(@list)
  live people = @listed.map(person => Person {
    ..person,
    pronouns: @picked.get(entry_of(person, @listed)) else person.pronouns,
  })

  fn accept() {
    if @people.is_empty() { return }
    on.accept(@people)
    dialogs.close()
  }

  <dialog.AlertDialog aria-label={title} on.close={dialogs.close()}>
    <form on.submit={accept()}>
      <h2>{title}</h2>
      children()
      <label>
        "Players"
        <textarea
          aria-label="Players"
          rows="4"
          placeholder="Maya Okafor, she\nLeo Park, he\nSam Rivera, they"
          value={edit @list}
        ></textarea>
        <small>"One to a line. Players with the same surname start out as siblings."</small>
      </label>
      <ul class="preview">
        for person in @people {
          name = person.called(:full)
          <li>
            <span>{name}</span>
            <PronounPicker
              label="Pronouns of {name}"
              chosen={person.pronouns}
              on.pick={@picked[entry_of(person, @listed)] = value}
            />
          </li>
        }
      </ul>
      <footer>
        <button type="button" on.click={dialogs.close()}>"Cancel"</button>
        <button class="primary" disabled={@people.is_empty()}>
          "{verb} {@people.size.with_noun("player", "players")}"
        </button>
      </footer>
    </form>
  </dialog.AlertDialog>
}

pub view PronounPicker(label: Str, chosen: Pronouns, on.pick: Pronouns) {
  <div class="segmented" role="group" aria-label={label}>
    for pronouns in Pronouns.all {
      <button
        type="button"
        class="small"
        aria-pressed={chosen == pronouns}
        on.click={on.pick(pronouns)}
      >
        {pronouns.label}
      </button>
    }
  </div>
}

pub view TeamDetails() {
  var team = store.squad.team
  var sign_off = store.squad.sign_off

  fn save() {
    // A change to the squad is a pure function, so it can't read the vars itself.
    (new_team, new_sign_off) = (Text(@team.trim()), Text(@sign_off.trim()))
    store.change(it => (it.team, it.sign_off) = (new_team, new_sign_off))
    dialogs.close()
  }

  <dialog.Dialog aria-label="Team and sign-off" on.close={dialogs.close()}>
    <form on.submit={save()}>
      <h2>"Team and sign-off"</h2>
      <TeamFields team={edit @team} sign_off={edit @sign_off}/>
      <footer>
        <button type="button" on.click={dialogs.close()}>"Cancel"</button>
        <button class="primary">"Save"</button>
      </footer>
    </form>
  </dialog.Dialog>
}

view TeamFields(edit team: Text, edit sign_off: Text) {
  <label>"Team" <input autofocus value={edit @team}/></label>
  <label>
    "Sign-off"
    <textarea
      class="sign-off"
      aria-label="Sign-off"
      placeholder="Coach Dan"
      value={edit @sign_off}
    ></textarea>
    <small>"It ends every note, and isn’t counted as shared."</small>
  </label>
}
