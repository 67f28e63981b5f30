// The open note a sentence at a time: who else has each one, and what it counts as.

import ../rules/kinds { Kind }
import ../rules/review { Draft, Sentence }
import ../store
import ./phrases { names_of }

pub view Breakdown(draft: Draft) {
  live sentences = draft.sentences.filter(sentence => sentence.is_spoken())

  if @sentences.is_empty() { return }
  <details>
    <summary>"Sentence by sentence"</summary>
    <p class="muted hint">
      "The page guesses what each sentence does. Put it right if it’s wrong. A compliment or something to work on only counts once you’ve said that it is one."
    </p>
    <ol>
      for at, sentence in @sentences key at {
        <li>
          <div>
            <p class="sentence">{sentence.text()}</p>
            <p class="muted sharing">{sharing(sentence, draft.id())}</p>
          </div>
          <KindPicker sentence={sentence} number={at + 1}/>
        </li>
      }
    </ol>
  </details>
}

table maybe(guess: Kind) -> Str? {
  :compliment => "Maybe a compliment"
  :advice     => "Maybe something to work on"
  :both       => "Maybe a compliment and advice"
  :general    => none
}

// A guess has an option of its own, or there would be no way to choose that it's right.
view KindPicker(sentence: Sentence, number: Int) {
  guess = if sentence.label is none { maybe(sentence.guess) } else { none }

  <select
    aria-label="Sentence {number} counts as"
    value={if guess is not none { "guess" } else { sentence.kind().name }}
    on.change={if Kind.from_name(value) is some(kind) { store.label(sentence, kind) }}
  >
    if guess is some(text) { <option value="guess" disabled>{text}</option> }
    for kind in Kind.all { <option value={kind.name}>{kind.label}</option> }
  </select>
}

fn sharing(sentence: Sentence, owner: Int) -> Text {
  same = store.review.also_in(sentence, owner)
  close = store.review.mostly_in(sentence, owner).filter(id => not same.has(id))
  var parts = List<Text>()
  if not same.is_empty() { parts.push("Same sentence for {names_of(same)}.") }
  if not close.is_empty() { parts.push("Nearly the same for {names_of(close)}.") }
  if parts.is_empty() { "Only in this note." } else { parts.join(" ") }
}
