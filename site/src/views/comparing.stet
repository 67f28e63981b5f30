// Two notes side by side, as their parents would hold them, and every pair that overlaps.

import icons { Icon }
import ../rules/overlap { Pair }
import ../rules/shading
import ../screens
import ../store
import ./pitch { Pitch }
import ./shaded { Shaded }

pub view Comparing() {
  if screens.compared is some((one, other)) {
    <div class="comparing">
      <section class="overview" aria-label="Overlapping notes">
        <Pitch one={one} other={other}/>
        <PairList one={one} other={other}/>
      </section>
      <section class="detail" aria-label="Side by side">
        <Verdict one={one} other={other}/>
        <Letter id={one} other={other} label="First note" on.pick={screens.compare(value, other)}/>
        <Letter id={other} other={one} label="Second note" on.pick={screens.compare(one, value)}/>
      </section>
    </div>
  } else {
    <p class="empty">"Comparing takes two players."</p>
  }
}

view PairList(one: Int, other: Int) {
  <ul class="pairs">
    for pair in store.review.pairs key (pair.first, pair.second) {
      <li>
        <button
          class="plain"
          class.too-alike={pair.is_too_alike()}
          class.siblings={pair.are_siblings}
          aria-current={pair.includes(one) and pair.includes(other)}
          on.click={screens.compare(pair.first, pair.second)}
        >
          <span class="names">
            "{store.squad.name_of(pair.first)} and {store.squad.name_of(pair.second)}"
            if pair.are_siblings { <small>" siblings"</small> }
            if pair.is_too_alike() { <strong>" too alike"</strong> }
          </span>
          <span class="bar"><span style.width="{pair.percent}%"></span></span>
          <b>" {pair.percent}%"</b>
        </button>
      </li>
    }
  </ul>
  if store.review.pairs.is_empty() {
    <p class="muted">"No two notes have a passage in common."</p>
  }
}

view Verdict(one: Int, other: Int) {
  found = store.review.pairs.first_where(pair => pair.includes(one) and pair.includes(other))

  <header id="verdict" class="verdict" class.too-alike={found?.is_too_alike() == true}>
    if found is some(pair) {
      <h2>
        "{pair.percent}% alike" if pair.is_too_alike() { ": too much" }
      </h2>
      <p>{explanation(pair)}</p>
    } else {
      <h2>"0% alike"</h2>
      <p>"These parents can compare all they like."</p>
    }
  </header>
}

fn explanation(pair: Pair) -> Text {
  whom = if pair.are_siblings { "siblings" } else { "teammates" }
  "That much of one note is also in the other, leaving out names and pronouns. For {whom}, keep it under {overlap.limit_for(pair.are_siblings)}%."
}

view Letter(id: Int, other: Int, label: Str, on.pick: Int) {
  draft = store.review.draft(id) else return
  frame = store.frames.get(id) else return

  <article class="paper letter">
    <header>
      <select aria-label={label} value={id} on.change={on.pick(value)}>
        for player in store.squad.players if player.id() != other key player.id() {
          <option value="{player.id()}">{player.person.called(:full)}</option>
        }
      </select>
      <button
        class="ghost small"
        aria-label="Edit {store.squad.name_of(id)}’s note"
        on.click={screens.write_to(id)}
      >
        <Icon name={icons.pencil}/>"Edit"
      </button>
    </header>
    if draft.is_blank() {
      <p class="muted">"Nothing is written yet."</p>
    } else {
      <p class="text">
        <Shaded stretches={shading.stretches(draft, [other], store.review, frame: frame)}/>
      </p>
    }
  </article>
}
