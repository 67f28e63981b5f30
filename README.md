# A Note for Every Player

An editor for a youth soccer coach's end-of-season notes. It adapts borrowed sentences to each child, and shows when two notes have become too much alike. It runs in the browser with no server, and the notes stay there. It's written in Stet, whose pages are experimental.

    stet run --watch    # serves it at http://127.0.0.1:8080
    stet test           # runs the tests, some of them in Chromium
    stet prove          # proves the claims
    stet release        # writes the site to site/dist

## Using it

It opens on a sample squad. **Start your own squad** takes a pasted list of names.

- **Write.** Pick a player and type. Click a sentence on the right to borrow it, or paste from another note. Shared passages are shaded, and under the note is what it still needs. The squad list shows who lacks a specific compliment or something to work on.
- **Compare.** A pitch has a line between each two notes that overlap, and any two can be read side by side.
- **Hand out.** Print the notes as cards, copy one, or download them all.

**Edit player** changes a name, pronouns or siblings, and rewrites the notes to match. The last 200 changes can be undone, until the page is closed or reloaded, or another tab changes the squad. The menu saves and opens backups.

## The rules

1. **Verbs agree with each player's pronouns.** "She runs hard and never quits" becomes "They run hard and never quit", while "Sam runs" stays as it is.
   - **A second verb is changed or asked about.** When a sentence goes from "she" or "he" to "they", or back, the page takes each word after the player's verb that follows a conjunction or a comma, past any adverbs. If it has the form of a verb that agrees with the old pronoun, the page either changes it or asks, with both forms on offer. It leaves it unasked only where it knows that it isn't that player's verb, as with a name, a past tense, or "funny". An unfamiliar word is a reason to ask, so it asks about "pinnies" in "She collects the cones and pinnies". Going between "she" and "he" asks nothing about verbs.
   - This holds for borrowing, pasting, mending a slip and editing a player.
   - **The limit:** a verb that stands anywhere else isn't looked at, such as "helps" in "She plays hard and after practice helps out". A word that ends as "quickly", "improved" or "smiling" does is taken not to be a verb in the present, apart from exceptions such as "rally", "shred" and "swing". A second verb isn't checked as it's typed. The form that a question starts on is only a guess.
2. **A teammate who's mentioned on purpose keeps their own name and pronouns.** Any teammate's name is flagged until the coach mends it or says that this one mention is on purpose.
3. **Two sentences that differ only in name and pronouns always count as the same sentence.** Capitals and punctuation are ignored too, and so are the verb endings that follow from a pronoun.
4. **A guess never earns the compliment tick.** Only a sentence that the coach has said is a compliment earns it, so no note is ready without one.
   - While a note has no such compliment of its own, the page quotes the first sentence that it guesses is one and that isn't mostly in another child's note, and asks. The answers are yes, something to work on, and neither. After either of the last two it asks about the next such sentence. A yes leaves a sentence that also gives advice counting as advice.
   - An answer is the same as a choice under **Sentence by sentence**, where it can be changed. It's saved, is in backups, can be undone, and holds until the sentence is reworded. A new name, new pronouns or a new teammate don't reword it. It goes for the same sentence in any note.
   - Advice, and the filters on sentences to borrow, go by the guess until the coach overrules it.

The brief left these open:

- Where the page sees two readings, as in "Maya found Ava and *she* scored", it asks before it changes anything.
- A shared passage is a whole sentence, or five words in a row, not counting names and pronouns.
- Two notes are too alike when 50% of either is in the other. For siblings it's 20%. Players who share a surname start out as siblings.
- A specific compliment names a skill or a moment, and isn't mostly in another child's note. So lending a note's only compliment costs both notes their tick.
- The pronouns are she, he and they, and a player who's listed without any gets they.

## What's proved, and what's only tested

The page first reads each word as a name, a pronoun, a verb or none of those, and decides whom it's about. **That reading is only tested.** It goes by English word lists and rules of thumb, so an unusual sentence can be misread without a question being asked. Read a note before you hand it out. The rule for second verbs is part of that reading, and is tested on sentences that are built round made-up verbs.

Given that reading, these are proved for every input:

- Adapting gives each of the player's pronouns the new player's form for its role, and gives each verb that follows one the plural for "they" and the singular otherwise. The spelling of those forms, their capitals, and the punctuation round a new name are only tested.
- Adapting leaves every other word as it was, including a teammate's name, pronouns and verbs.
- Every teammate's name in a sentence is reported as a slip unless it's marked as on purpose, and the player's own name never is. Keeping those marks on their words through edits is only tested, as is holding back the word that's still being typed.
- Two sentences that are spelled alike once their names and pronouns are struck out have the same wording. That "tries" and "try" count alike, and where a sentence ends, are only tested.
- A sentence whose wording is in another note counts as shared in full, and a note that's made wholly of another's sentences is 100% shared, unless it has only names and pronouns. Shorter passages, and the figures in between, are only tested.
- A word gets the strongest shade exactly when a sibling is among those who share it, and a pair is too alike exactly from the limits above. Finding who shares a word is only tested.
- A note is said to have no advice, or no compliment, exactly when none of its sentences is of that kind, by the coach's choice or else by the guess. It's ready only with its own compliment, advice, no slips and no note that's too like it.
- A note has the compliment tick exactly when the coach's saved choice for one of its sentences is a compliment and that sentence isn't shared. Until then, the sentence to ask about is the first unanswered guess that isn't shared. Guessing the kinds, whether a compliment is shared, and keeping an answer through reloads and new names, are only tested.
- Writing one player's note changes no other player's, and no two players have the same id.

Nothing is proved about the screens, or about the code that hands each note to those rules. Page tests read back their figures, lists and drawing, and try two tabs at once, a phone's width, printing and random use.

## The code

- `site/src/english/` reads a note and retells it for someone else. `corpus.tests` is the place for a sentence that it gets wrong.
- `site/src/rules/` has the squad, slips, borrowing and the comparing of notes. Neither folder has any vars or views.
- `site/src/store.stet`, `lending.stet`, `screens.stet` and `dialogs.stet` hold the state, and `site/src/views/` draws it.

It uses Stet's look, icons, dialogs, menus, tabs, toasts, tooltips, file button and undo. It leaves out these parts:

- extra/data_table, since the squad and the pairs are lists of buttons in a fixed order, with no columns to sort.
- extra/diff_view, which marks what differs between two texts, where this page has to mark what's the same.
- extra/panes, since the columns have to stack on a phone, and extra/sortable, since the squad's order means nothing.
- The combobox, since a plain select suits a squad, and the shortcuts' palette, since the only shortcuts are Undo and Redo.
