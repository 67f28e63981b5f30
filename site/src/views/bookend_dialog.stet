// Edits the opening or the closing for the whole squad, worded for one player.

import unicode
import widgets/dialog
import widgets/toasts
import ../dialogs
import ../english/person { Person }
import ../english/words
import ../rules/bookends { End }
import ../rules/redrafting
import ../rules/revision { Noun, Reply, Revision }
import ../rules/template { Template }
import ../store
import ./questions { Questions }

pub view BookendDialog(end: End, saved: Template, child: Person) {
  var text = saved.text_for(child)
  var replies = List<(Int, Reply)>()
  live revision = replied(redrafting.redraft(saved, @text, child, store.review.cast), @replies)
  live finished = @revision.template()

  // An answer lasts until its sentence, or one before it, is changed.
  fn retype(typed: Str) {
    same = unicode.trim(@text).common_prefix(unicode.trim(typed)).size
    @replies =
      @replies.filter(((start, _)) => @revision.sentence_at(start).all(word => word.end() <= same))
    @text = typed
  }

  fn save() {
    store.write_bookend(end, @finished else return)
    dialogs.close()
  }

  <dialog.AlertDialog aria-label="Everyone’s {end.name}" on.close={dialogs.close()}>
    <form on.submit={save()}>
      <h2>"Everyone’s {end.name}"</h2>
      <label>
        "Worded for {child.name} ({child.pronouns.label})"
        <textarea
          aria-label={end.title}
          rows="4"
          autofocus
          value={@text}
          on.input={retype(value)}
        ></textarea>
        <small>"It’s adapted for every player, and isn’t counted as shared."</small>
      </label>
      <RevisionQuestions revision={@revision} on.reply={@replies.push(value)}/>
      <Versions end={end} template={@finished} child={child}/>
      <footer>
        <button type="button" on.click={dialogs.close()}>"Cancel"</button>
        <button class="primary" disabled={@finished is none}>"Save"</button>
      </footer>
    </form>
  </dialog.AlertDialog>
}

// Asks what has to be settled before a slip can be mended for everyone.
pub view MendDialog(end: End, saved: Template, asked: Revision) {
  var revision = asked
  live finished = @revision.template()

  fn accept() {
    template = @finished else return
    if store.squad.bookends.at(end).template == saved {
      store.write_bookend(end, template)
    } else {
      toasts.show(
        "The {end.name} was changed in another tab, so it was left as it is.",
        kind: :warning,
      )
    }

    dialogs.close()
  }

  <dialog.Dialog aria-label="Which did you mean?" on.close={dialogs.close()}>
    <form on.submit={accept()}>
      <h2 tabindex="-1" autofocus>"Which did you mean?"</h2>
      <p class="muted">"This mends everyone’s {end.name}."</p>
      <RevisionQuestions revision={@revision} on.reply={@revision.reply(value.0, value.1)}/>
      <footer>
        <button type="button" on.click={dialogs.close()}>"Cancel"</button>
        <button class="primary" disabled={@finished is none}>"Use these words"</button>
      </footer>
    </form>
  </dialog.Dialog>
}

fn replied(take revision: Revision, replies: [(Int, Reply)]) -> Revision {
  for (start, reply) in replies { revision.reply(start, reply) }
  revision
}

view RevisionQuestions(revision: Revision, on.reply: (Int, Reply)) {
  live rewrite = revision.questions()

  for noun in revision.nouns {
    <NounQuestion
      noun={noun}
      sentence={words.joined(revision.sentence_at(noun.start)).trim()}
      on.reply={on.reply((noun.start, :means_player(value)))}
    />
  }
  if not @rewrite.passage.is_empty() {
    <h3>"Which is right, for a player who’s {@rewrite.to.pronouns.label}?"</h3>
    <Questions rewrite={@rewrite} on.choose={on.reply((value.0, :sense(value.1)))}/>
  }
}

view NounQuestion(noun: Noun, sentence: Str, on.reply: Bool) {
  title = "Does “{noun.text}” mean the player?"

  <div class="noun">
    <h3>{title}</h3>
    <q>{sentence}</q>
    <div class="row" role="group" aria-label={title}>
      <button
        type="button"
        class="small"
        aria-pressed={noun.means_player == true}
        on.click={on.reply(true)}
      >
        "Yes: {noun.forms.she}, {noun.forms.he} or {noun.forms.they}"
      </button>
      <button
        type="button"
        class="small"
        aria-pressed={noun.means_player == false}
        on.click={on.reply(false)}
      >
        "No: always {noun.text}"
      </button>
    </div>
  </div>
}

// It starts on somebody with other pronouns, whose version has the most to check.
view Versions(end: End, template: Template?, child: Person) {
  var id = store.squad.players.first_where(player => player.person.pronouns != child.pronouns)?.id()
    else child.id
  reader = store.squad.player(@id)?.person else child

  <label>
    "Read it as"
    <select value={reader.id} on.change={@id = value}>
      for player in store.squad.players key player.id() {
        <option value="{player.id()}">{player.person.called(:full)}</option>
      }
    </select>
    if store.squad.bookends.at(end).left_off.has(reader.id) {
      <small>"It’s left off for {reader.name}."</small>
    }
  </label>
  match template {
    none => <p class="muted">"Answer each question to read it, and to save it."</p>
    some(found) if found.pieces.is_empty() => <p class="muted">"There will be no {end.name}."</p>
    some(found) => <p class="version">{found.text_for(reader)}</p>
  }
}
