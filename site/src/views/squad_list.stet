// Every player, with what their note still lacks.

import icons { Icon }
import ../dialogs
import ../rules/checklist { Checklist, Need }
import ../store

pub view SquadList() {
  var only: Need? = none
  live ready = store.checklists.count(list => list.is_ready())
  live total = store.checklists.size
  live shown = store.checklists.filter(list => @only is not some(need) or list.has(need))

  <nav class="squad" aria-label="Squad">
    <header>
      <h2>"Squad"</h2>
      <p class="progress">"{@ready} of {@total} ready"</p>
      <progress aria-label="Notes ready" value={@ready} max={@total}></progress>
    </header>
    <div class="filters" role="group" aria-label="Show only">
      for need in Need.all {
        count = store.checklists.count(list => list.has(need))
        <button
          class="plain need-{need.name}"
          aria-pressed={@only == need}
          on.click={@only = if @only == need { none } else { need }}
        >
          <NeedIcon need={need}/>
          <span>{need.label}</span>
          <b>" {count}"</b>
        </button>
      }
    </div>
    <ul>
      for list in @shown { <Row list={list}/> }
    </ul>
    if @shown.is_empty() { <p class="muted nobody">"Nobody is left on this list."</p> }
    <button class="ghost small add" on.click={dialogs.show(:add_players)}>
      <Icon name={icons.user_plus}/>"Add players"
    </button>
  </nav>
}

view Row(list: Checklist) {
  player = store.squad.player(list.id) else return
  siblings = store.squad.siblings_of(player).map(id => store.squad.name_of(id))
  name = store.squad.name_of(list.id)

  <li>
    <button
      class="plain player"
      aria-current={store.open_id == list.id}
      on.click={store.open(list.id)}
    >
      <span class="who">
        <b>{name}</b>
        if not siblings.is_empty() { <small>" sibling of {siblings.join(", ")}"</small> }
      </span>
      <span class="needs">
        if list.is_ready() {
          <span class="ready" role="img" aria-label="Ready" data-tip="Ready">
            <Icon name={icons.check}/>
          </span>
        }
        for need in list.needs() {
          <span class="need-{need.name}" role="img" aria-label={need.label} data-tip={need.label}>
            <NeedIcon need={need}/>
          </span>
        }
      </span>
    </button>
  </li>
}

pub view NeedIcon(need: Need) {
  <Icon
    name={match need {
      :compliment => icons.star
      :advice => icons.sprout
      :mending => icons.flag
      :rewording => icons.files
    }}
  />
}
