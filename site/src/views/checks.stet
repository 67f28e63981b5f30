// What the open note still needs, with a way to mend each thing.

import icons { Icon }
import ../dialogs
import ../english/person { Person }
import ../lending
import ../rules/checklist { Checklist, Need }
import ../rules/frames { Version }
import ../rules/kinds { Kind }
import ../rules/mending
import ../rules/overlap { Pair }
import ../rules/review { Draft, Sentence }
import ../rules/slips { Slip }
import ../rules/template_mending
import ../screens
import ../store
import ./phrases { names_of }
import ./squad_list { NeedIcon }

pub view Checks(draft: Draft) {
  list = store.checklists.first_where(list => list.id == draft.id()) else return
  frame = store.frames.get(draft.id()) else return
  repeats = frame.repeats_in(draft)

  <ul class="checks" aria-label="Checks" tabindex="-1">
    for slip in draft.slips {
      <SlipCheck
        slip={slip}
        owner={draft.player.person}
        on.mend={lending.mend(draft, slip)}
        on.mark_on_purpose={store.write(
          draft.id(),
          mending.marked_on_purpose(draft.player.note, slip),
        )}
      >
        <q>{draft.sentence_at(slip.start)?.text() else ""}</q>
      </SlipCheck>
    }
    if not repeats.is_empty() { <RepeatCheck repeats={repeats}/> }
    for version in frame.versions { <BookendChecks version={version}/> }
    if not list.too_alike.is_empty() { <AlikeCheck pairs={list.too_alike} id={list.id}/> }
    <ComplimentCheck list={list}/>
    <AdviceCheck list={list}/>
  </ul>
}

view RepeatCheck(repeats: [Sentence]) {
  title = if repeats.size == 1 { "A sentence repeats" } else { "{repeats.size} sentences repeat" }

  <Check need={:mending} title="{title} the opening or closing">
    for at, repeat in repeats key at { <q class="repeat">{repeat.text()}</q> }
    view buttons() {
      <button class="small" on.click={store.take_out_repeats()}>
        "Take the repeats out of every note"
      </button>
    }
  </Check>
}

view BookendChecks(version: Version) {
  for slip in version.slips {
    <SlipCheck
      slip={slip}
      owner={version.child}
      on.mend={mend_for_everyone(version, slip)}
      on.mark_on_purpose={store.write_bookend(
        version.end,
        template_mending.marked_on_purpose(version, slip),
      )}
    >
      <q>{version.sentence_at(slip.start)}</q>
      <span class="pointer">
        "It’s in the {version.end.name}, so your answer goes for everyone."
      </span>
    </SlipCheck>
  }
}

fn mend_for_everyone(version: Version, slip: Slip) {
  revision = template_mending.mended(version, slip, store.review.cast) else return
  match revision.template() {
    some(template) => store.write_bookend(version.end, template)
    none => dialogs.show(:mend(version.end, version.template, revision))
  }
}

view SlipCheck(slip: Slip, owner: Person, children: view(), on.mend, on.mark_on_purpose) {
  (title, remedy) = match slip.fault {
    :name(_) => ("Was “{slip.text}” left behind?", "Make it {owner.name}")
    :pronoun => ("“{slip.text}” isn’t one of {owner.name}’s pronouns", "Use {owner.pronouns.label}")
    :verb(right) => ("“{slip.text}” doesn’t agree with its pronoun", "Make it “{right}”")
    :noun(right) => ("Does “{slip.text}” suit {owner.name}?", "Make it “{right}”")
  }

  <Check need={:mending} title={title}>
    children()
    view buttons() {
      <button class="small" on.click={on.mend()}>{remedy}</button>
      <button class="small ghost" on.click={on.mark_on_purpose()}>"It’s on purpose"</button>
    }
  </Check>
}

// One borrowed sentence can make a new note like many others, so only the worst is spelled out.
view AlikeCheck(pairs: [Pair], id: Int) {
  pair = pairs.first() else return
  rest = pairs[1..].map(other_pair => other_pair.other_than(id))
  other = store.squad.name_of(pair.other_than(id))
  limit = overlap.limit_for(pair.are_siblings)

  <Check need={:rewording} title="Too much like {other}’s note: {pair.percent}%">
    if pair.are_siblings {
      "Siblings’ notes are read side by side. Get it under {limit}%."
    } else {
      "Reword the shaded parts, to get it under {limit}%."
    }
    if not rest.is_empty() { " It’s also too close to what {names_of(rest)} will read." }
    view buttons() {
      <button class="small" on.click={screens.compare(id, pair.other_than(id))}>
        "Side by side"
      </button>
    }
  </Check>
}

view ComplimentCheck(list: Checklist) {
  match list.compliment {
    :own(quote) => <Done title="A specific compliment" quote={quote}/>
    :shared(ids) => <SharedCheck ids={ids}><Pointer/></SharedCheck>
    :unconfirmed(guess, ids) => {
      if not ids.is_empty() { <SharedCheck ids={ids}/> }
      // The key keeps a double click from answering for the next sentence too.
      <Question key={guess.outline.whole} need={:compliment} sentence={guess} id={list.id}/>
    }
    :missing => <Check need={:compliment} title="No specific compliment yet">
      "Name a skill or a moment: a pass, a save, the day it rained."
      <Pointer/>
    </Check>
  }
}

view SharedCheck(ids: [Int], children: view()) {
  <Check need={:compliment} title="The only specific compliment is shared">
    <span>"It also goes to {names_of(ids)}. Add one that fits nobody else."</span>
    children()
  </Check>
}

view AdviceCheck(list: Checklist) {
  match list.advice {
    :confirmed(quote) => <Done title="Something to work on" quote={quote}/>
    // A sentence that's guessed to be both is asked about once.
    :unconfirmed(guess) if list.compliment is :unconfirmed(asked, _) and asked == guess => {}
    :unconfirmed(guess) => <Question
      key={guess.outline.whole}
      need={:advice}
      sentence={guess}
      id={list.id}
    />
    :missing => <Check need={:advice} title="Nothing to work on yet">
      "Give one next step, as in “should work on…” or “I’d love to see…”"
      <Pointer/>
    </Check>
  }
}

// For when a tick is missing and there's nothing to ask.
view Pointer() {
  <span class="pointer">
    "Once the note has one, you can mark it under “Sentence by sentence”."
  </span>
}

// What the page asks about a sentence, and what each answer makes it.
fn question_on(guess: Kind, name: Str) -> (Text, List<(Text, Kind)>) {
  match guess {
    :both => (
      "Is this {name}’s compliment, something to work on, or both?",
      [
        ("Compliment", :compliment),
        ("Something to work on", :advice),
        ("Both", :both),
        ("Neither", :general),
      ],
    )
    :advice => ("Is this something for {name} to work on?", [("Yes", :advice), ("No", :general)])
    :compliment | :general => (
      "Is this {name}’s specific compliment?",
      [("Yes", :compliment), ("It’s something to work on", :advice), ("Neither", :general)],
    )
  }
}

view Question(need: Need, sentence: Sentence, id: Int) {
  (title, answers) = question_on(sentence.guess, store.squad.name_of(id))

  <Check need={need} title={title}>
    <q>{sentence.text()}</q>
    view buttons() {
      for (label, kind) in answers key kind {
        <button
          class="small"
          class.ghost={kind != sentence.guess}
          on.click={store.label(sentence, kind)}
        >
          {label}
        </button>
      }
    }
  </Check>
}

view Check(need: Need, title: Str, children: view(), buttons: view()) {
  <li class="need-{need.name}">
    <span class="sign"><NeedIcon need={need}/></span>
    <div class="what"><b>{title}</b><p>children()</p></div>
    <div class="buttons">buttons()</div>
  </li>
}

view Done(title: Str, quote: Str) {
  <li class="done">
    <span class="sign"><Icon name={icons.check}/></span>
    <div class="what"><b>{title}</b><p><q>{quote}</q></p></div>
  </li>
}
