# A Note for Every Player

This page helps a youth soccer coach write an end-of-season note to each child. He can borrow a sentence from one note for another, and the page changes its names, pronouns and verbs to suit. It catches a name that was left behind, and shows when two notes have become too much alike.

It runs in the browser with no server, and the notes stay there. It's written in Stet, whose pages are experimental.

    stet run --watch    # serves it at http://127.0.0.1:8080
    stet test           # runs the tests, some of them in Chromium
    stet prove          # proves the claims
    stet release        # writes the site to site/dist

## An example

A first visit opens on a sample squad.

1. Click **Kai** in the squad list. Kai's pronouns are they/them, and the note is blank.
2. Under **Borrow a sentence**, search for "tackles". Priya's note says "She times her tackles beautifully and is always the first to help an opponent up.", and the list shows it adapted for Kai.
3. Click it. Kai's note now says "They time their tackles beautifully and are always the first to help an opponent up." It's shaded, because another note has it too.
4. Under the note, the page says "Too much like Priya’s note: 100%". Click **Side by side** to see both notes, under the heading "100% alike: too much".
5. Click **Undo**, and Kai's note is blank again.

## Writing your own notes

Click **Start your own squad**, and paste a list with lines such as "Maya Okafor, she". The pronouns are she, he and they, and a player who's listed without any gets they. Players who share a surname start out as siblings.

- **Write.** Pick a player and type, borrow a sentence, or paste from another note. The page asks about a word that could be read in two ways. Under the note it flags *slips*, such as a teammate's name, which you can mend or say are on purpose. The squad list shows who lacks a specific compliment or something to work on.
- **Open and close.** The squad has one opening and one closing, which show round each note. Write either from any player's note, worded for that player, and read anyone's version before saving. Either can be left off for one player, and put back.
- **Compare.** A pitch has a line between each two notes that overlap, and any two can be read side by side.
- **Hand out.** Print the notes as cards, copy one, or download them all. Each has the opening, the note, the closing and the sign-off, and a blank note gets no card. Read each one first, since the page's grammar has [limits](#limits).

**Edit player** changes a name, pronouns or siblings, and rewrites the notes, the opening and the closing to match. The last 200 changes can be undone, until the page is closed or reloaded, or another tab changes the squad. A dialog starts over if another tab changes what it shows.

The menu saves and opens backups. The page also offers one before you start a new squad, or remove a player whose note isn't blank. Saving it closes no dialog and clears nothing.

## What's proved, and what's only tested

The page first reads a note. It finds where each sentence ends, which words are names, pronouns and verbs, whom each is about, and which could mean more than one thing. **Whether that reading is right is only tested,** since it goes by word lists and rules of thumb. **So is the spelling of a new word,** such as "try" for "tries", the form of a name, capitals and apostrophes.

Given that reading and those spellings, the following are proved for every input. A proof says nothing about a call that panics or never ends. Whatever isn't called proved here is only tested.

**Adapting**

- The player's name and pronouns become the new player's, each pronoun in the same role, and each verb that's read as that pronoun's agrees with it. Every other word and space is as it was, except that a new name may lose its period before another, or its apostrophe may gain an "s". The preview has the very words that will be written.
- A word is asked about exactly when two of its readings would be written differently, and both are on offer. An answer changes the reading of that word alone.
- A borrowed, pasted or mended passage goes into a note only once its questions are answered and the answers accepted.
- Each word that's found as a possible second verb is made to agree or asked about, unless it comes just before another pronoun, as in "and wasn't he pleased?"
- One step in reading a sentence makes a question of each "her" that may mean the player, for a he or a they, outside rule 9's three places.
- A borrowed sentence loses the child's name only as its first word, after a sentence on the same line that starts with the name too. It gets the child's pronoun, which isn't asked about, and nothing else changes but the child's verbs. For a they, each that's found as a possible second verb is made to agree. That the page won't have to add a line break there is checked on every call.

It's only tested which passage is adapted, for whom, and where it goes. The same goes for the questions on a first verb, "she's", "his", a date and the coach's name, those under **Edit player**, that every way of adapting takes the step for "her", and the rest of rules 6 and 10.

**Teammates**

- Every word that's read as a teammate's name is a slip unless it's marked as on purpose, and the player's own name never is. A mark goes for one word in one place, while that word is spelled the same.
- Typing, pasting and borrowing keep each mark outside the text that's replaced. Typing adds none, and "It's on purpose" adds one.
- A teammate's name that's on purpose stays so when it's adapted, and no other name becomes so unless the coach was asked and kept it. Adapting marks a pronoun that's surely a teammate's but is spelled like the new player's, and a plural "they" in a she's or a he's note. Without an answer, it marks no other pronoun that could mean the new player.
- In a note's reading, a pronoun that fits a teammate whose first name, full name or nickname is in its sentence, or the one before, stays or can be kept, unless it's that teammate who's being changed.

It's only tested which answers add a mark, and that the marks are still on their words when the new note is read. The same goes for finding the sentence before, the other questions of rule 2, and that mending, the opening and the closing keep the question on a teammate's pronoun.

**Comparing**

- Two sentences count as the same if their words differ only in names, pronouns, punctuation and the two forms of a verb. So an adapted sentence counts as the same as its source, whatever the coach answers. That a word such as "hi" gets no other form is checked on every call.
- Two passages that differ only in names, pronouns and verb endings are cut into sentences in the same places.
- A word is shared, a percentage is worked out and a pair is too alike exactly as rule 3 says. A word gets the strongest shade exactly when a sibling shares it.
- The list of pairs has every two notes that share a word, and no others, with their true figures. Those that are too alike come first, and siblings first among them.
- Each player has exactly the slips of their own note. Reading only the note that's being typed in gives the same results as reading them all, apart from a slip in the unfinished word.

It's only tested that a sentence still counts as the same once it's written into a note, that other words make it different, and where an abbreviation ends it. The same goes for putting the shades on the text, and for choosing which note to read again.

**The checklist**

- A note has the compliment tick exactly when the coach has chosen that for one of its sentences, and no other note has that sentence or over half of it. It has the other tick exactly when he has chosen that for a sentence with a word in it. Until then, the sentence to ask about is the first unanswered guess that could earn the tick, and the page says that there's none only if no sentence is of that kind.
- A note is ready exactly when it has both ticks, no slips and no note that's too like it. So, apart from a word that's being typed, a ready player has no repeat, and no unmarked teammate's name in their note, opening or closing.
- When names change, a sentence keeps the answer of one in its note that was the same apart from the old and new names, and no other answer is added or changed. If two have become the same, they get one of their two answers.
- Writing one player's note changes no other player's, and no two players have the same id.

The guesses are only tested. So is which answers a question offers and saves, and that a renamed sentence does match its old self.

**The opening and closing** are saved as words, with blanks for what depends on the child.

- In a child's version, each blank has that child's name or the form for their pronouns, and every other word and space is as it was saved.
- A newly typed word that's read as the player's name or pronoun becomes a blank. The blank for a pronoun, or for a verb that agrees, has the right form for each set of pronouns. A word that's found to have been left alone is saved as it was, and editing a player neither makes nor changes a blank. These are proved for each word by itself.
- An edit or a mend gives nothing to save until each of its questions has an answer, and "It's on purpose" marks one word.
- No opening or closing changes a note, an alike figure, an answer or a tick.

It's only tested that the words are put together in order, which sentences were left alone, and that the questions are all that any child would raise. The same goes for nouns, mending, rewriting a player's mentions, taking out repeats, and what the buttons write.

**Saving**

- Notes that can't be read are discarded only after a yes in a dialog. Nothing else writes to the browser's storage but the function that saves the squad, and the one that remembers which note is open.

The rest of rule 5 is only tested, on random runs of saves and reloads. The notes are saved in the area that Stet says outlasts a killed browser, but no test kills one. Nothing is proved about what the screens draw. Page tests read that back, and try two tabs at once, a phone's width, printing and random use.

## The rules

The page *adapts* words when the coach borrows, pastes, mends a slip, edits a player, or saves the opening or closing. Rules 1, 2, 6 and 9 hold for all of these. Pasted text is adapted only if it's found, letter for letter, in another player's note as that is now or was when the text was copied.

1. **Verbs agree with each player's pronouns.** "She runs hard and never quits" becomes "They run hard and never quit", while "Sam runs" stays as it is. A question on a verb offers both forms, and going between "she" and "he" raises none. A verb that's on purpose, as in "I suggest that she practice", is never changed.
   - **A first verb** changes unasked only if the page knows that it's a verb in the present. A word that it knows isn't one, such as "single-handedly" or "snuck", is left, and any other is asked about. An unfamiliar word hides no verb directly after it, so "They lowkey run" asks about both words.
   - A first verb such as "put" is asked about unless the sentence shows its tense. A past verb or "last week" shows the past. "Are", "have", "always" or "never", directly after "they" or a conjunction, shows the present, so "They never quit." becomes "She never quits." unasked.
   - **A second verb** is looked for after each conjunction or comma, past any adverbs or a phrase such as "after practice". A word there that has the form to agree is changed or asked about, even "pinnies" in "She collects the cones and pinnies". It's left only if it's known not to be the player's verb, as with a name, a past tense or "funny".
   - **"She's" and "he's"** are asked about for a they, with "They're" and "They've" on offer, if the next word past any adverbs could be a past participle. "Been" and "got" take "they've" unasked, and any other word takes "they're".
2. **A teammate who's mentioned on purpose keeps their own name and pronouns.** A teammate's name is flagged until the coach mends it or says that this one mention is on purpose. Each question here offers to keep the word, and a pronoun, a date or a coach's name that's kept isn't flagged.
   - **A word that may not be the player's name** is asked about, as in "proud of April", "Hope you rest", a surname by itself or directly after "Coach", or "long" for a boy called Long. So is a name beside a number that's also a month, a holiday, Summer, Autumn or Winter, as in "June 5" and "Summer 2027". So is a name that two teammates share, when one of them is edited.
   - **A pronoun that fits a teammate** who's named in its sentence or the one before, even by surname, is asked about, as in "Ava got hurt. Maya stayed with her." That includes when the teammate's own pronouns are edited.
   - **A pronoun that could be somebody else's** is asked about if it follows, in its sentence, an unfamiliar capitalized word that isn't the first, as in "His coach Dan says he is ready". Months, days and holidays such as Thanksgiving are familiar. It's also asked about after somebody such as "her mom", in its sentence or at the start of the one before.
   - **A "they" that could be more than one** is asked about, and can be kept with its verbs. That's a "they" or "them" directly before "all", "both" or "each", a "them" after one of those and "of", or any of a they's pronouns when the sentence before names a teammate. One that's kept as "more than one" is on purpose in a she's or a he's note.
   - A doubt goes on from pronoun to pronoun until the player is named or the paragraph ends. Nothing is asked if the word would be spelled the same either way, or if it plainly follows the one teammate who's being edited or mended, as in Maya's "Maya set up Leo for his goal".
3. **Two sentences that differ only in name and pronouns always count as the same sentence.** Capitals and punctuation are ignored too, and so are the verb endings that follow from a pronoun.
   - **A shared passage** is a whole sentence, or five words in a row within one sentence of both notes, not counting names and pronouns.
   - **Two notes are too alike** when 50% of either's counted words are shared with the other, or 20% for siblings. A pair's figure is the larger of its two, and is rounded down, but never to 0%.
   - **An abbreviation doesn't cut a sentence in two.** The periods of dotted letters ("a.m.", "U.S."), "No." and a shortened month end no sentence before a digit or a small letter. "P.S." belongs to the words that follow it on its line. A line break always ends a sentence.
4. **A guess never earns a tick.** No note is ready unless the coach has said that one of its sentences is a specific compliment, and that one is something to work on.
   - A specific compliment names a skill or a moment, and isn't mostly in another child's note. So lending a note's only compliment costs both notes their tick. Advice counts even if another note has it too.
   - While a tick is missing, the page asks in turn about each unanswered sentence that it guesses would earn it. For a compliment the answers are yes, something to work on, and neither. For advice they're yes and no. A sentence that's guessed to be both gets one question, whose answers are compliment, something to work on, both and neither.
   - With nothing left to ask, the page points to **Sentence by sentence**, where any answer can be given or changed. The filters on sentences to borrow go by the guess until the coach overrules it.
   - An answer is saved, is in backups, can be undone, and goes for the same sentence in any note. It holds until the sentence is reworded, which a new name, new pronouns or a new teammate don't do.
5. **Saved notes that can't be read are never lost until the coach discards them.** Until then each such text has a warning, through reloads, with a button that downloads it exactly as it was, and one that discards it after asking.
   - A saved text with no list of players is unreadable, and a backup that has none is refused.
   - What's written meanwhile is saved as usual. If the browser has no room for both, the page keeps the unreadable text, and says that it couldn't save.
6. **No question on wording starts with an answer chosen,** and nothing can be accepted or saved until each has one. A sentence to borrow that would raise a question says so in the list, where its doubtful words are only a guess.
7. **A child's opening and closing have that child's name, pronouns and verbs,** whoever they were written for, and whoever has since joined, left or been edited.
   - Before one is saved, the page asks each question that a she, a he or a they would raise, once for the whole squad. It also asks whether "daughter", "son", "girl", "boy", "young lady", "young woman" or "young man" means the player. If so it changes to suit each child, and if not it's on purpose. "Child" and "kid" suit anyone.
   - A sentence that's left alone, or only moved, keeps its meaning on every card, whichever note it's edited from. One that's changed is read again, and its questions are asked again.
   - A mention on purpose stays one. Where it's spelled like the name or a pronoun of the player whose note it's edited from, and its sentence has been mostly rewritten or both its neighbors changed, the page asks which is meant. To take back an "on purpose", use Undo, or save without its sentence and then write that again.
   - Slips are flagged as in a note, in each player's version, and keep that player from being ready. One mend, or one "It's on purpose", goes for everyone. A verb that's typed in the wrong form is the same on every card until it's mended.
   - One that's left off gives that player no slips and no repeats.
8. **Changing the opening or closing never changes a note, an alike figure, or who has a compliment or something to work on.** They're never shaded or offered to borrow.
   - A note's sentence that counts as the same as one in that player's opening or closing is a *repeat*. It's a slip that can't be on purpose, and otherwise counts as any other sentence does. A sentence that is or would be a repeat isn't offered to borrow.
   - One button takes just the repeats out of every note, as one step for Undo. A paragraph break beside a repeat is kept.
9. **Whenever "her" has to change for a he or a they, the page asks,** with "him" and "his", or "them" and "their", on offer. It skips the question only in three places, and even there it asks if it has a doubt.
   - It writes "him" or "them" where the sentence ends or pauses, or before a word that it knows can't follow "his", such as "the", "to" or "this". "Through", "away", "in", "on" and any unfamiliar word can.
   - It writes "his" or "their" at the start of a sentence, or directly after a comma, a form of "be", or a conjunction such as "and" or "because".
   - It also writes those directly after a verb that the player is surely doing, or after that verb and its preposition, as in "She keeps her head up" and "Maya should work on her left foot".

   "His" is asked about in the same way where it seems to stand alone but the next word can follow it, as in "his through balls", and before an adverb that ends a phrase, as in "The credit is his alone".
10. **A borrowed sentence loses the child's name only at its start, and only directly after a sentence that starts with it.** It gets the child's pronoun there, with no question, so "Leo had a great season." is followed by "He is the calmest passer we have." Nothing but borrowing does this.
    - Borrowing changes no sentence that's already in a note, and is one step for Undo. It adds a line break where a missing period would join two sentences.
    - The name is a first name, a full name or a nickname, and in the sentence before it may have "'s". The opening isn't a sentence before, and after any line break the name stays.
    - It's replaced only where the child's verb comes next, past any adverbs, as in "Leo never gives up". So it stays before "'s", a comma or "and".
    - It also stays wherever the page is in doubt. That's if either word may not be the name, if rule 2 would ask about the pronoun, as in or after "Leo set up Theo", or if the pronoun would get another word flagged. For a they, it's also if a verb is unfamiliar or may not be theirs, as in "Sam makes runs and passes" and "Sam says Leo runs and has fun".
    - The list of sentences to borrow shows the name for as long as some note's copy has it, and a question shows the sentence as it will be written.

## Limits

These are the known gaps. Unless a line says otherwise, the page asks nothing and flags nothing. They apply to the opening and closing too, where one mistake reaches every card.

**Verbs (rule 1)**

- A known verb is taken for the first verb even where it leads to another, as in "They like totally rock". So is "better", and "They better understand spacing now." gives "She better understand spacing now."
- Another verb can mislead about the tense, as in "They hit the post and are still smiling".
- A first verb or a participle after a phrase isn't seen, as in "She in particular deserves it" and "She's in every way earned it".
- Nor is a verb anywhere that rule 1 doesn't look, such as "gets" in "She plays hard and when we lose gets upset", "goes" in "There goes she", or the "'s" of "What's she going to do?"
- A noun can be taken for a second verb, which gives "They are good at tackles and block too". A second verb isn't checked as it's typed.
- In a sentence with a question mark, an "is" before the pronoun is taken for its verb, which gives "What I love are they never quits, you know?"
- A word that ends as "quickly", "improved" or "smiling" does is taken not to be a verb in the present, apart from exceptions such as "rally", "shred" and "swing". Spelling too goes by rule, with exceptions such as "quizzes", so a rare verb can be misspelled.

**Names (rule 2)**

- A word that's probably not a name isn't flagged in a teammate's note. That's "I believe in April", "Hope you rest", a surname with no "the" or title before it, and an everyday name such as "grace" without its capital, which isn't asked about either.
- A name that the note's owner shares is taken to be the owner's. So is the "Grace" of "Grace under pressure" in Grace's own note.
- Somebody who shares a player's first name is renamed with them. Leo's "Leo dribbles like Leo Messi" gives "like Sam Messi", and renaming Sam changes a "Sam Kerr" that's on purpose.
- A month with no number, or a coach's first name, can be replaced, as in "through June" and "Coach Leo". A date that's typed in a teammate's note is flagged as a name.
- Ordinary words that spell a full name, or a nickname of two words, are replaced. Mia Long's "It didn't take Mia long" gives "It didn't take Leo Park".
- Half of a two-word first name stays behind. The list of players takes "Juan Pablo Garcia" for a Juan, so his "Juan Pablo is calm" gives "Maya Pablo is calm". Correcting his name then doubles the "Pablo" in his own note.
- A child with no surname gets their first name in its place, as in "Mrs. Sam" and "the Sams".
- A name whose apostrophe was forgotten stays behind, as in "Mayas passing is great". So do "sister" and "brother", which gives "Leo is a great big sister".

**Pronouns (rules 2 and 9)**

- Somebody else's pronoun can be taken for the child's if that person isn't on the squad and is named first, later or in the sentence before, as in "Dan says he is ready". It can too if their name is a word that the page knows, as in "like Young did when he played", or if they have no name, as in "When another player fell, Leo helped him up".
- A first name that's probably not one, as in "in April", raises no question about a pronoun. The sentence before is the one that rule 3 finds.
- A plural "they" anywhere that rule 2 doesn't list can be taken for the player, as in "They're all fond of Sam" and "Sam found Leo and they celebrated together". A closing's "They are needed for spring", written from a they's note, gives "She is needed for spring".
- In rule 9's three places the form can be wrong. "I saw her to do list" gets "him", and "It was her running the show" and "Dad and her played well" get "his". Likewise "The spot is his next season" gets "her".
- A "him" or "his" that's typed, or already saved, isn't checked for its role. To correct one in an opening or a closing, retype it from a he's note.

**Sentences (rules 3 and 4)**

- A name and a pronoun have to be cut alike, so an abbreviation's period ends a sentence before either, except after a short opening phrase such as "At 8 a.m." So "When we meet at 8 a.m. she is ready" counts as two, though nothing is borrowed into the gap before a small letter.
- That period also ends one before a capital or a mark, as in "the U.S. Open". So does the period of any other short word, such as "approx.", and that of "Jan. 3" if a player is called Jan.
- In the middle of a line, the period of a name such as "T.J." ends a sentence only if a capital follows. So "I gave T.J. Player of the Match" is read as two, and matches its source only by its passages of five words.
- A sentence that such a name cuts in two, or joins to another, needs a new answer under rule 4. So does one whose answer was saved for half of it, cut at an abbreviation.
- An emoji directly after a sentence's last mark joins it to the next, as in "What a season!🎉 Maya scored.", so neither counts as the same as another note's.
- "You" isn't counted as a pronoun, so "You never give up." isn't the same as "Maya never gives up." The same words can also be 0% alike if one note cuts them into very short sentences.

**The opening and closing (rule 7)**

- In Leo's note, a newly typed "Leo" means each player, so a mention of Leo has to be written from somebody else's.

**Borrowing and pasting (rule 10)**

- When it puts a pronoun in place of the name, the page can take a noun for the child's verb, or miss somebody whom the pronoun could mean, as after "Leo thanked his dad". A verb that rule 1 doesn't look at can stay singular after "They".
- It doesn't look at the sentence after, so two in a row can still start with the name. Once written, the pronoun stays even if the sentence before is changed.
- The list to borrow can show a pronoun though another note's copy has the name. That happens if the first note that has the sentence was typed with the pronoun, or has had the sentence before it changed.
- Text that's copied from one squad may not be adapted for one player of the next, and the old name isn't flagged.
- An open question on a borrowed, pasted or mended passage goes on with the old pronouns if another tab changes the child's. The words that it then writes are flagged.

## The code

All of it is in `site/src/`.

- `english/` reads a note and retells it for someone else. Start at `reading.stet`, which calls `agreement.stet` for the verbs and `referents.stet` for whom a pronoun means.
- `rules/` has the squad, slips, borrowing and the comparing of notes, and `on_purpose.stet` there decides which words adapting marks. For the opening and closing, which the code calls bookends, start at `template.stet`, and go on to `redrafting.stet`, `revision.stet` and `frames.stet`. Neither folder has any vars or views.
- `store.stet`, `unreadable.stet`, `lending.stet`, `screens.stet` and `dialogs.stet` hold the state, and `views/` draws it.
- `testing/` has what the tests share. Its `ways.tests` takes a sentence through every way of adapting, with every set of answers. A sentence that the page got wrong goes in `english/corpus.tests`.

A module's own tests are beside it. The rules on wording cross many modules, so their tests are in `by_rule/`. Each topic there has two files, such as `her.tests`, which builds sentences, and `her_page.tests`, which tries the page.

| Rule | Where it's tested |
|-|-|
| 1 | `first_verbs`, `second_verbs` and `is_or_has` in `by_rule/` |
| 2 | `whose_pronoun`, `plural_they` and `dates_and_coaches` in `by_rule/`, and `english/names.tests` |
| 3 | `abbreviations` in `by_rule/`, `rules/wording.tests`, `rules/overlap.tests` and `screens.tests` |
| 4 | `checks.tests` and `rules/checklist.tests` |
| 5 | `unreadable.tests` |
| 6 | `lending.tests`, and each page test that calls `reply` |
| 7 and 8 | `views/bookend.tests`, and the tests beside the bookends' modules in `rules/` |
| 9 | `her` in `by_rule/` |
| 10 | `name_twice` in `by_rule/` |

The page uses Stet's look, icons, dialogs, menus, tabs, toasts, tooltips, file button and undo. It leaves out these parts:

- extra/data_table, since the squad and the pairs are lists of buttons in a fixed order, with no columns to sort.
- extra/diff_view, which marks what differs between two texts, where this page has to mark what's the same.
- extra/panes, since the columns have to stack on a phone, and extra/sortable, since the squad's order means nothing.
- The combobox, since a plain select suits a squad, and the shortcuts' palette, since the only shortcuts are Undo and Redo.
