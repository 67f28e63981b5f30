// The other notes' sentences, already adapted to the open note's player.

import icons { Icon }
import ../english/words
import ../lending
import ../rules/borrowing { Offer }
import ../rules/kinds { Kind }
import ../rules/review { Draft }
import ../store
import ./phrases { names_of }

table Shelf   | label: Str {
  everything  | "All"
  compliments | "Compliments"
  advice      | "To work on"
}

table is_on(shelf: Shelf, kind: Kind) -> Bool {
  :everything  | _                    => true
  :compliments | :compliment or :both => true
  :advice      | :advice or :both     => true
  _            | _                    => false
}

pub view Bank(draft: Draft) {
  var shelf = Shelf.everything
  var search = ""
  live offers = borrowing.offers_for(draft, store.review, frames: store.frames)
  live shown = @offers.filter(offer => is_on(@shelf, offer.kind) and matches(offer, @search))

  <aside class="bank" aria-label="Sentences to borrow">
    <header>
      <h2>"Borrow a sentence"</h2>
      <p class="muted">
        "From the other notes, adapted for {draft.player.person.name}. Pasting from one works too."
      </p>
      // The search field keeps its own Undo.
      <input
        type="search"
        aria-label="Search the sentences"
        placeholder="Search"
        value={edit @search}
        on.keydown={event.stop_propagation()}
      />
      <div class="segmented" role="group" aria-label="Kind of sentence">
        for each in Shelf.all {
          <button class="small" aria-pressed={@shelf == each} on.click={@shelf = each}>
            {each.label}
          </button>
        }
      </div>
    </header>
    <ul>
      for offer in @shown { <OfferRow offer={offer}/> }
    </ul>
    if @offers.is_empty() {
      <p class="muted nothing">
        "Sentences that you write for the other players will show up here."
      </p>
    } else if @shown.is_empty() {
      <p class="muted nothing">"No sentence matches."</p>
    }
  </aside>
}

fn matches(offer: Offer, search: Str) -> Bool {
  search.is_blank() or words.key_of(offer.rewrite.note().text).contains(words.key_of(search.trim()))
}

view OfferRow(offer: Offer) {
  <li>
    <button class="plain offer" on.click={lending.borrow(offer.rewrite)}>
      <span class="sentence">
        for word in offer.rewrite.preview() {
          if word.is_changed { <em>{word.text}</em>{word.space} } else { "{word.text}{word.space}" }
        }
      </span>
      <small>
        "Written for {names_of(offer.users)}"
        if not offer.siblings.is_empty() { <b>" · a sibling has it"</b> }
        if not offer.rewrite.doubts().is_empty() { <i>" · has a question"</i> }
      </small>
      <span class="add"><Icon name={icons.plus}/></span>
    </button>
  </li>
}
