// The main screen: the squad, and the note that's open.

import ../store
import ./bank { Bank }
import ./breakdown { Breakdown }
import ./checks { Checks }
import ./editor { Editor }
import ./squad_list { SquadList }

pub view Writing() {
  <div class="writing">
    <SquadList/>
    if store.open_id is some(id) and store.review.draft(id) is some(draft) {
      <div class="desk" key={id}>
        <Editor draft={draft}/>
        <Checks draft={draft}/>
        <Breakdown draft={draft}/>
      </div>
      <Bank draft={draft}/>
    } else {
      <div class="desk">
        <p class="empty">"There’s nobody on the squad yet. Add your players to begin."</p>
      </div>
    }
  </div>
}
