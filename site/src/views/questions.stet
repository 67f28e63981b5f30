// Asks the coach about the words that the grammar couldn't settle.

import widgets/dialog
import ../english/retelling { Choice, Doubt }
import ../english/words { Sense }
import ../lending
import ../rules/rewrite { Preview, Rewrite }
import ../rules/template_reading { anyone }
import ../store

pub view LoanDialog() {
  loan = lending.pending else return

  <dialog.Dialog aria-label="Which did you mean?" on.close={lending.cancel()}>
    <form on.submit={lending.accept()}>
      // The focus starts on no button, so that Enter neither answers nor accepts.
      <h2 tabindex="-1" autofocus>"Which did you mean?"</h2>
      <p class="muted">
        "This can be read in more than one way. Pick the words that are right for {loan.rewrite.owner.name}’s note."
      </p>
      <Questions rewrite={loan.rewrite} on.choose={lending.choose(value.0, value.1)}/>
      <footer>
        <button type="button" on.click={lending.cancel()}>"Cancel"</button>
        <button class="primary" disabled={not loan.rewrite.is_settled()}>"Use these words"</button>
      </footer>
    </form>
  </dialog.Dialog>
}

// The passage as it will be written, with a switch in place of each word that's in doubt.
pub view Questions(rewrite: Rewrite, on.choose: (Int, Sense)) {
  live doubts = rewrite.doubts()
  live preview = rewrite.preview()

  // A choice between "'re" and "'ve" is shown as one between "They're" and "They've".
  live leads = Map.of(@doubts, doubt => (doubt.start, word_before_ending(doubt, @preview)))

  <p class="passage">
    for word in @preview {
      if @doubts.first_where(doubt => doubt.start == word.start) is some(doubt) {
        <span class="choices" role="group" aria-label="Choose a word">
          for choice in doubt.choices key choice.text {
            <button
              type="button"
              class="plain"
              aria-pressed={rewrite.is_chosen(word.start, choice.sense)}
              on.click={on.choose((doubt.start, choice.sense))}
            >
              "{@leads[doubt.start]?.text else ""}{choice.text}"
              if meaning(choice, doubt, rewrite) is some(name) { <small>" ({name})"</small> }
            </button>
          }
        </span>
      } else if @leads.any((_, lead) => lead?.start == word.start) {
        continue
      } else if word.is_changed {
        <em>{word.text}</em>
      } else {
        {word.text}
      }
      {word.space}
    }
  </p>
}

fn word_before_ending(doubt: Doubt, preview: [Preview]) -> Preview? {
  if words.is_spoken_key(words.key_of(doubt.choices[0].text)) { return none }
  preview.last_where(word => word.start < doubt.start)
}

// Whom a choice makes the pronoun mean, if that's what is in doubt.
fn meaning(choice: Choice, doubt: Doubt, rewrite: Rewrite) -> Text? {
  :pronoun(who, _) = choice.sense else return none
  if doubt.choices.all(other => other.sense is :pronoun(same, _) and same == who) { return none }
  match who {
    _ if who == rewrite.from and rewrite.to.id == anyone => "each player"
    _ if who == rewrite.from => rewrite.to.name
    :player(id) => store.squad.name_of(id)
    :several => "more than one"
    :outsider | :unclaimed => "someone else"
  }
}
