// The open note a sentence at a time: who else has each one, and what it counts as.

import ../rules/kinds { Kind }
import ../rules/review { Draft, Sentence }
import ../store
import ./phrases { names_of }

pub view Breakdown(draft: Draft) {
  live sentences = draft.sentences.filter(sentence => sentence.is_spoken())

  if @sentences.is_empty() { return }
  <details>
    <summary>"Sentence by sentence"</summary>
    <p class="muted hint">
      "The page guesses what each sentence does. Put it right if it’s wrong."
    </p>
    <ol>
      for at, sentence in @sentences key at {
        <li>
          <div>
            <p class="sentence">{sentence.text()}</p>
            <p class="muted sharing">{sharing(sentence, draft.id())}</p>
          </div>
          <select
            aria-label="Sentence {at + 1} counts as"
            value={sentence.kind}
            on.change={label(sentence, value)}
          >
            for kind in Kind.all { <option value={kind.name}>{kind.label}</option> }
          </select>
        </li>
      }
    </ol>
  </details>
}

fn sharing(sentence: Sentence, owner: Int) -> Text {
  same = store.review.also_in(sentence, owner)
  close = store.review.mostly_in(sentence, owner).filter(id => not same.has(id))
  var parts = List<Text>()
  if not same.is_empty() { parts.push("Same sentence for {names_of(same)}.") }
  if not close.is_empty() { parts.push("Nearly the same for {names_of(close)}.") }
  if parts.is_empty() { "Only in this note." } else { parts.join(" ") }
}

fn label(sentence: Sentence, kind: Kind) {
  wording = sentence.outline.whole
  store.change(it => it.labels[wording] = kind)
}
