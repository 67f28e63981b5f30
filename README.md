# A Note for Every Player

An editor for a youth soccer coach's end-of-season notes. It adapts borrowed sentences to each child, and shows when two notes have become too much alike. It runs in the browser with no server, and the notes stay there. It's written in Stet, whose pages are experimental.

    stet run --watch    # serves it at http://127.0.0.1:8080
    stet test           # runs the tests, some of them in Chromium
    stet prove          # proves the claims
    stet release        # writes the site to site/dist

## Using it

It opens on a sample squad. **Start your own squad** takes a pasted list of names.

- **Write.** Pick a player and type. Click a sentence on the right to borrow it, or paste from another note. A borrowed sentence gets a line break where a missing period would join it to its neighbor, and may start with a pronoun in place of the name (rule 10). Shared passages are shaded, and under the note is what it still needs. The squad list shows who lacks a specific compliment or something to work on.
- **Open and close.** The squad has one opening and one closing, which show round each note. Edit either from any player's note, worded for that player, and read anyone's version before saving. Either can be left off for one player, and put back.
- **Compare.** A pitch has a line between each two notes that overlap, and any two can be read side by side.
- **Hand out.** Print the notes as cards, copy one, or download them all. Each has the opening, the note, the closing and the sign-off, and a blank note gets no card.

**Edit player** changes a name, pronouns or siblings, and rewrites the notes, the opening and the closing to match. The last 200 changes can be undone, until the page is closed or reloaded, or another tab changes the squad. A dialog starts over if another tab changes what it shows, apart from the question on a borrowed, pasted or mended passage. The menu saves and opens backups. **Save a backup** is also beside the warning on starting a new squad, and in the question that comes before a player is removed, which is skipped if their note is blank. Saving one closes neither dialog, and clears nothing.

## The rules

1. **Verbs agree with each player's pronouns.** "She runs hard and never quits" becomes "They run hard and never quit", while "Sam runs" stays as it is.
   - **The pronoun's first verb changes unasked only if the page knows that it's a verb in the present.** Otherwise it asks, with both forms on offer, or leaves a word that it knows isn't one, such as "single-handedly" or "snuck". An unfamiliar word hides no verb that comes directly after it, so "They lowkey run" asks about both words. A verb such as "put" or "hurt" is asked about unless the sentence shows its tense, by another verb, a time such as "last week", or an "always" or "never", so "They never quit." becomes "She never quits." unasked. This holds for borrowing, pasting, mending a slip, editing a player, and the opening and closing.
   - **The limit on first verbs:** a known verb is taken for the verb even where it leads to another, as in "They like totally rock", and the other verb can mislead about the tense, as in "They hit the post and are still smiling". A verb after a phrase isn't seen, as in "She in particular deserves it". Nor is one after "better", so "They better understand spacing now." gives "She better understand spacing now."
   - **A second verb is changed or asked about.** When a sentence goes from "she" or "he" to "they", or back, the page takes each word after the player's verb that follows a conjunction or a comma, past any adverbs or an opening phrase such as "after practice". If it has the form of a verb that agrees with the old pronoun, the page either changes it or asks, with both forms on offer. It leaves it unasked only where it knows that it isn't that player's verb, as with a name, a past tense, or "funny". An unfamiliar word is a reason to ask, so it asks about "pinnies" in "She collects the cones and pinnies". Going between "she" and "he" asks nothing about verbs.
   - This holds for borrowing, pasting, mending a slip and editing a player.
   - **The limit on second verbs:** a verb that stands anywhere else isn't looked at, such as "gets" in "She plays hard and when we lose gets upset", or "goes" in "There goes she". A word that ends as "quickly", "improved" or "smiling" does is taken not to be a verb in the present, apart from exceptions such as "rally", "shred" and "swing". A second verb isn't checked as it's typed. Spelling goes by rule, with a list of exceptions such as "quizzes" and "buses", so a rare verb can still be misspelled.
   - **"She's" and "he's" are asked about before a past participle.** Where one changes for a they, and the next word, past any adverbs, could be a past participle, the page offers "They're" and "They've". "Been" and "got" take "they've" unasked, and any other word takes "they're". This holds for borrowing, pasting, mending a slip, editing a player, and the opening and closing. **Its limit:** a participle that comes after a phrase isn't seen, so "She's in every way earned it" gets "They're".
   - A verb that the coach has said is on purpose, as in "I suggest that she practice", is never changed.
2. **A teammate who's mentioned on purpose keeps their own name and pronouns.** Any teammate's name is flagged until the coach mends it or says that this one mention is on purpose.
   - A word that may or may not be the player's name is asked about before it's replaced or left behind, as in "proud of April", "Hope you rest", a surname by itself, or "long" for a boy called Long. So is a name that two teammates share, when one of them is edited.
   - **A date, or the coach's name, isn't taken for the child's.** The page asks, with keeping it on offer, before it replaces a name that's also a month, a holiday, Summer, Autumn or Winter, and stands beside a number, as in "June 5" and "Summer 2027", or a surname directly after "Coach". One that's kept is on purpose. This holds for borrowing, pasting, mending a slip, editing a player, and the opening and closing. **Its limit:** a month or a coach anywhere else can still be replaced, as in "through June" and "Coach Leo", and a date that's typed in a teammate's note is flagged as a name.
   - **A pronoun that fits a teammate who's named in its sentence, or the one before, never becomes the child's unasked.** A surname by itself counts as a name here. The page asks, with keeping it on offer, even if the child is named first, as in "Ava got hurt. Maya stayed with her." It asks when that teammate's pronouns are edited, too.
   - It also asks where a pronoun follows, in its sentence, an unfamiliar capitalized word that isn't the first, as in "His coach Dan says he is ready". Months and days are familiar. And it asks if the pronoun could mean somebody such as "her mom", earlier in its sentence or at the start of the one before. A doubt goes on from pronoun to pronoun until the player is named or the paragraph ends.
   - These hold for borrowing, pasting, mending a slip, editing a player, and the opening and closing. A pronoun that's kept isn't flagged. Nothing is asked if it would be spelled the same either way, or if it plainly follows the one teammate who's being edited or whose name is being mended, as in Maya's "Maya set up Leo for his goal".
   - **The limit on pronouns:** one can still be taken for the child's with no question if its owner is a stranger who's named first, later or in the sentence before, or whose name is a word that the page knows, as in "Dan says he is ready" and "like Young did when he played". So can that of somebody with no name, as in "When another player fell, Leo helped him up". A first name that's probably not one, as in "in April", names no teammate, and the sentence before is the one that rule 3 finds.
   - **A "they" may be more than one.** Before it changes a they player's pronoun, the page also asks, with keeping it and its verbs on offer, in two places. One is where "they" or "them" comes directly before "all", "both" or "each", or "them" comes after one of those and "of". The other is where the sentence before names a teammate of that player, whatever that teammate's pronouns are. This holds for borrowing, pasting, mending a slip and editing a player, and the doubt goes on as any other does. One that's kept as "more than one" counts as on purpose in a she or he player's note. **Its limit:** a plural "they" anywhere else can still be taken for the player with no question, as in "They're all fond of Sam" and "Sam found Leo and they celebrated together".
   - **The limit:** a word that's probably not a name isn't flagged in a teammate's note. That's "in April", "Hope you rest", a surname with no "the" or title before it, and an everyday name such as "grace" without its capital, which isn't asked about either. A name that the note's owner shares is taken to be the owner's. So is the "Grace" of "Grace under pressure" in Grace's own note.
3. **Two sentences that differ only in name and pronouns always count as the same sentence.** Capitals and punctuation are ignored too, and so are the verb endings that follow from a pronoun.
   - **An abbreviation doesn't cut a sentence in two.** The periods of dotted letters ("a.m.", "U.S."), "No." and a shortened month end no sentence before a digit or a small letter. "P.S." belongs to the words that follow it on its line. A line break still ends a sentence.
   - **The limit on abbreviations:** a name and a pronoun have to be treated alike, so such a period ends a sentence before either, unless it ends a short opening phrase such as "At 8 a.m." So "When we meet at 8 a.m. she is ready" counts as two, though nothing is borrowed into the gap before a small letter. The period also ends one before a capital or a mark, as in "the U.S. Open", and so does that of "Jan. 3" if a player is called Jan, or of any other short word, such as "approx." An answer under rule 4 that was saved for half a sentence has to be given again for the whole.
   - **The limit on names:** a name can leave it unclear where a sentence ends. "I gave T.J. Player of the Match" is read as two sentences, while the period of "T.J." ends no sentence in the middle of a line unless a capital follows. Such a sentence then matches its source only by its passages of five words.
4. **A guess never earns a tick.** No note is ready unless the coach has said that one of its sentences is a compliment, and that one is something to work on.
   - While a note has no such compliment of its own, the page quotes the first sentence that it guesses is one and that isn't mostly in another child's note, and asks. The answers are yes, something to work on, and neither. After either of the last two it asks about the next such sentence.
   - While it has nothing that the coach has said is something to work on, the page quotes the first unanswered sentence that it guesses is advice, and asks. A no makes it general, and the page asks about the next. Advice counts even if another note has it too.
   - A sentence that's guessed to be both gets one question, whose answers are compliment, something to work on, both and neither.
   - When a tick is missing and there's nothing to ask, the page points to **Sentence by sentence**.
   - An answer is the same as a choice there, where it can be changed. It's saved, is in backups, can be undone, and holds until the sentence is reworded. A new name, new pronouns or a new teammate don't reword it, though if a name such as "T.J." cuts it in two or joins it to another, it needs a new answer. It goes for the same sentence in any note.
   - The filters on sentences to borrow go by the guess until the coach overrules it.
5. **Saved notes that can't be read are never lost until the coach discards them.** Until then a warning stays, through reloads, with a button that downloads the text exactly as it was, and one that discards it after asking. If there's more than one such text, each has its own warning. A saved text with no list of players is unreadable, and a backup that has none is refused.
   - What's written meanwhile is saved as usual. If the browser has no room for both, the page keeps the unreadable text, and says that it couldn't save.
6. **No question on wording starts with an answer chosen,** and nothing can be accepted or saved until each has one. A sentence to borrow that would raise a question says so in the list, where its doubtful words are only a guess.
7. **A child's opening and closing have that child's name, pronouns and verbs,** whoever they were written for, and whoever has since joined, left or been edited.
   - Before one is saved, the page asks each question that a she, a he or a they would raise, once for the whole squad. It also asks whether "daughter", "son", "girl", "boy", or "young lady", "young woman" or "young man", means the player. If so it changes to suit each child, and if not it's on purpose. "Child" and "kid" suit anyone, and stay as they're typed.
   - A sentence that's left alone, or only moved, stays as it was on every card, whichever note it's edited from. One that's changed is read again, and its questions are asked again.
   - A mention on purpose stays one. Where it's spelled like the name or a pronoun of the player whose note it's edited from, and its sentence has been mostly rewritten or both its neighbors changed, the page asks which is meant. To take back an "on purpose", use Undo, or save without its sentence and then write that again.
   - Slips are flagged as in a note, in each player's version, and keep that player from being ready. One mend, or one "It's on purpose", goes for everyone. A verb that's typed in the wrong form stays as it's typed until it's mended.
   - One that's left off gives that player no slips and no repeats.
   - **The limit:** they're read as a note is, so the limits of rules 1, 2 and 9 apply. In Leo's note, a newly typed "Leo" means each player, so a mention of Leo has to be written from somebody else's.
8. **Changing the opening or closing never changes a note, an alike figure, or who has a compliment or something to work on.** They're never shaded or offered to borrow.
   - A note's sentence that counts as the same as one in that player's opening or closing is a repeat. It's flagged as a slip, and can't be on purpose. Until it's taken out, it counts as any other sentence of the note does.
   - One button takes the repeats out of every note, as one step for Undo, and leaves their other sentences as they were. A paragraph break beside a repeat is kept.
   - A repeat isn't offered to borrow, and nor is a sentence that would be one.
   - A new squad has no opening or closing, and nor has a save or a backup from before there were any.
9. **Whenever "her" has to change for a he or a they, the page asks,** with "him" and "his", or "them" and "their", on offer. Either answer counts as the same sentence. It skips the question only in three places, and even there it asks if it has a doubt.
   - It writes "him" or "them" where the sentence ends or pauses, or before a word that it knows can't follow "his", such as "the", "to" or "this". "Through", "away", "in", "on" and any unfamiliar word can.
   - It writes "his" or "their" at the start of a sentence, or directly after a comma, a form of "be", or a conjunction such as "and" or "because".
   - It also writes those directly after a verb that the player is doing, or after that verb and its preposition, as in "She keeps her head up" and "Maya should work on her left foot". It asks if the "she" could be somebody else.
   - This holds for borrowing, pasting, mending a slip, editing a player, and the opening and closing. Going from one she to another asks nothing about it.
   - "His" is asked about in the same way where it seems to stand alone but the next word can follow it, as in "his through balls", and before an adverb that ends a phrase, as in "The credit is his alone". Nothing else about its role is asked, so "The spot is his next season" gets "her".
   - **The limit:** in those three places the form can still be wrong with no question. "I saw her to do list" gets "him", and "It was her running the show" and "Dad and her played well" get "his". What's already saved isn't checked, and nor is a "him" or "his" that's typed. To correct an opening or a closing, retype the word from a he's note.
10. **A borrowed sentence loses the child's name only at its start, and only directly after a sentence that starts with it.** It gets the child's pronoun there, with no question, so "Leo had a great season." is followed by "He is the calmest passer we have." Borrowing changes no sentence that's already in a note, and is one step for Undo.
    - The name is a first name, a full name or a nickname, and in the sentence before it may have "'s". After a line break the name stays, even if the page added the break. The opening isn't a sentence before.
    - It's replaced only where the child's verb comes next, past any adverbs, as in "Leo is", "Leo never gives up" and "Leo should". So it stays before "'s", a comma or "and".
    - It also stays wherever the page is in doubt: if either word may not be the name, if the pronoun could mean somebody else by rule 2, as in or after "Leo set up Theo", or after "Leo's dad came", if a they's first verb is unfamiliar, or if a second verb may or may not be a they's, as in "Sam makes runs and passes" and "Sam says Leo runs and has fun". Otherwise a they's verbs change to agree. The pronoun adds no question, and isn't used if it would get another word flagged.
    - The list of sentences to borrow shows the name, for as long as some note's copy has it, and a question shows the sentence as it will be written. Typing, pasting, mending a slip, editing a player, and the opening and closing never put a pronoun in place of a name.
    - **The limit:** the page can take a noun for the child's verb, and can miss somebody whom the pronoun could mean, as after "Leo thanked his dad". A verb that rule 1 doesn't look at can stay singular after "They". The page doesn't look at the sentence after, so two in a row can still start with the name. Once it's written, the pronoun is as if it had been typed, so it stays if the sentence before is changed. The list can then show the pronoun too.

The brief left these open:

- Where the page sees two readings, as in "Maya found Ava and *she* scored", it asks before it changes anything.
- A shared passage is a whole sentence, or five words in a row, not counting names and pronouns. Five words in a row count only within one sentence. "You" counts as any other word, so "You never give up." isn't the same as "Maya never gives up."
- Two notes are too alike when 50% of either is in the other. For siblings it's 20%. Figures are rounded down, but never to 0%. Players who share a surname start out as siblings.
- A specific compliment names a skill or a moment, and isn't mostly in another child's note. So lending a note's only compliment costs both notes their tick.
- The pronouns are she, he and they, and a player who's listed without any gets they.

## Other limits

Besides each rule's own, these are known. Unless it says otherwise, the page asks nothing and flags nothing. REVIEWS.md has the reviews that found them, some of whose bugs have since been fixed.

- **Half of a two-word first name stays behind.** The list of players takes "Juan Pablo Garcia" for a Juan, so his "Juan Pablo is calm" gives "Maya Pablo is calm". Correcting his name then doubles the "Pablo" in his own note.
- **A child with no surname gets their first name in its place,** as in "Mrs. Sam" and "the Sams".
- **Somebody who shares a player's first name is renamed with them.** Leo's "Leo dribbles like Leo Messi" gives "like Sam Messi", and renaming Sam changes a "Sam Kerr" that's on purpose.
- **Ordinary words that spell a full name, or a nickname of two words, are replaced.** Mia Long's "It didn't take Mia long" gives "It didn't take Leo Park".
- **A name whose apostrophe was forgotten stays behind,** as in "Mayas passing is great".
- **"Sister" and "brother" aren't changed or flagged,** so "Maya is a great big sister" gives "Leo is a great big sister".
- **Rule 2's limit on a plural "they" reaches every card** from an opening or a closing that's written in a they's note, where "They are needed for spring" gives "She is needed for spring".
- **A noun can be taken for a second verb,** as in "They are good at tackles and block too". In a sentence with a question mark, an "is" before the pronoun is taken for its verb, as in "What I love are they never quits, you know?" The "'s" of "What's she going to do?" is left as it is.
- **An emoji directly after a sentence's last mark joins it to the next,** as in "What a season!🎉 Maya scored.", so neither then counts as the same as another note's.
- **Text that's copied from one squad may not be adapted for one player of the next,** and the old name isn't flagged.
- **An open question goes on with the old pronouns** if another tab changes the child's. The words that it then writes are flagged.
- **The list to borrow can show a pronoun though another note's copy has the name,** if the first note that has the sentence was typed with the pronoun.

## What's proved, and what's only tested

The page first reads a note. It finds where each sentence ends, which words are names, pronouns and verbs, whom each is about, and which could mean more than one thing. **Whether that reading is right is only tested.** It goes by English word lists and rules of thumb, so even an everyday sentence can be misread with no question. It cuts a sentence in two at "approx.", for one, and takes the "he" of "Dan says he is ready" for Leo in Leo's note.

**Whether a new word is the right one is only tested too.** That covers a verb's two forms, such as "tries" and "try", and which words make "she's" a question. It also covers the form of a name, capitals and curly apostrophes. Read a note before you hand it out.

Given that reading and those forms, these are proved for every input. A proof says nothing about a call that panics or never ends.

**Adapting**

- In an adapted passage, the player's name becomes the new player's, and so does each of their pronouns, in the same role. Each verb that's read as that pronoun's takes its plural form for "they", and its singular form otherwise.
- Every other word and space is as it was, including a teammate's name, pronouns and verbs. The two exceptions are that a new name may lose its period before another, and an apostrophe after a new name may gain an "s". When they do is only tested. The preview has the very words that will be written.
- If the page finds two readings of a word that would be written differently, there's a question that offers both. No other word is asked about, and an answer changes the reading of that word alone.
- A borrowed, pasted or mended passage goes into a note only once each of its questions is answered and the answers are accepted. The questions under **Edit player** are only tested, and so is that no answer starts out chosen.
- Each word that's found as a possible second verb of the player's pronoun is either made to agree or asked about, with the form that agrees on offer. This leaves out a verb that comes just before another pronoun, as in "and wasn't he pleased?"
- A "her" that may mean the player is asked about for a he or a they, with both forms on offer, unless it's found to be in one of rule 9's three places. This is proved of one step in reading a sentence. That borrowing, pasting, mending and editing all take that step is only tested, and so is the question on "his".
- The questions on a first verb, on "she's", and on a date or the coach's name are only tested, with generated sentences and by each way of adapting.
- Choosing the passage to adapt, whom it's from and for, and where it goes, is only tested. Pasted text is adapted only if the page finds it, letter for letter, in another player's note as it is now or was when the text was copied.

**A pronoun in place of the name**

- A borrowed sentence loses the child's name only if that's its first word, the sentence before starts with the name too, and no line break comes between. That the page won't have to add a line break there is checked on every call, before any question is answered.
- The name then becomes the child's pronoun, which isn't asked about. Nothing else changes but the child's verbs, and for a they each word that's found as a possible second verb is made to agree. It still counts as the same sentence.
- The rest of rule 10 is only tested. That includes that the name does give way wherever it should, the doubts that keep it, and that the sentences already in the note stay as they were.

**Teammates**

- Every word that's read as a teammate's name is reported as a slip unless it's marked as on purpose, and the player's own name never is. A mark goes for one word in one place, and only while that word is spelled the same.
- Typing, pasting and borrowing keep each mark outside the text that's replaced, at its new place. Typing adds none, and "It's on purpose" adds one for that mention alone.
- A pronoun that fits a teammate whose first name, full name or nickname is read in its sentence, or the one before, either stays as it is or is asked about with keeping it on offer, unless it's that teammate who's being changed. This is proved of a note's reading. That mending, the opening and the closing keep the question is only tested, and so are finding the sentence before, and the questions near a surname or after an unfamiliar capitalized word.
- A teammate's name that's on purpose stays so when it's adapted. No other name becomes so, unless the coach was asked about that word and kept it.
- Adapting also marks two kinds of pronoun as on purpose. One is surely a teammate's, but is spelled like the new player's. The other is a "they" that's kept as a plural in a she or he player's note. Without an answer, it adds no mark to a pronoun that could mean the new player. Which answers add a mark is only tested.
- That those marks are still on their words when the new note is read is only tested.

**The same sentence**

- Two sentences count as the same if their words differ only in names, pronouns, punctuation and the two forms of a verb. A word such as "hi", whose other form would be a different word, is given no other form. That's checked on every call.
- An adapted sentence counts as the same as its source, whoever it's for and whatever the coach answers.
- Two passages that match word for word, apart from names, pronouns and verb endings, are cut into sentences in the same places if their spaces and their other capitals match.
- Those three are about a sentence before it's written into a note. That it still counts as the same once it's there is only tested, with random sentences and awkward names. So is that sentences with other words count as different, and where an abbreviation ends one.

**Comparing**

- A word counts as shared exactly when the other note has its whole sentence, or five words in a row that include it. The five have to be within one sentence in both notes, and names and pronouns aren't counted.
- A note's percentage is the share of its counted words that are shared, rounded down, and is 0 only if none is. A pair's is the larger of its two.
- Each player is checked on their own note, and has exactly the slips of its sentences. The list of pairs has every two notes that share a word in that way and no others, with their true figures. Those that are too alike come first, and siblings first among them.
- While a note is typed in, only that note is read again. This gives the same results as reading them all, apart from a slip in the word that's being typed. That the page hands this step the right note and answers is only tested.
- A word gets the strongest shade exactly when a sibling is among those who share it, and a pair is too alike exactly from the limits above. Putting the shades on the text is only tested, against a slow search.

**The checklist**

- A note is said to have no advice, or no compliment, exactly when none of its sentences is of that kind, by the coach's choice or else by the guess. Choosing advice for a row of dashes doesn't count. A note is ready exactly when it has both ticks, no slips and no note that's too like it. Its repeats count as slips, and so do those of its opening and closing.
- So, apart from a word that's still being typed, a ready note has no unmarked teammate's name, and shares under 50% with any other note and under 20% with a sibling's, in either direction.
- A note has the compliment tick exactly when the coach's saved choice for one of its sentences is a compliment, and no other note has that sentence or over half of it. Until then, the sentence to ask about is the first unanswered guess that isn't shared. Guessing the kinds is only tested.
- A note has the tick for something to work on exactly when the coach's saved choice for one of its sentences says so, and that sentence has a word in it. Until then, the sentence to ask about is the first unanswered guess at advice. Which answers a question offers, and what each one saves, are only tested.
- When names change, a sentence keeps the answer of one in the same note that was the same apart from the old and new names. If two answered sentences have become the same, they get one of the two answers. No other saved answer is added or changed. That a renamed sentence does match its old self, and keeping an answer through reloads, are only tested.
- Writing one player's note changes no other player's, and no two players have the same id.

**The opening and closing**

Each is saved as words with blanks. A blank is for the child's name, or for a pronoun, a verb or a noun in its three forms. What's said here of saving an edit, and of editing a player, is proved for each word by itself. Putting those words together in order is only tested.

- In a child's version, each blank has that child's name or the form for their pronouns, and every other word and space is as it was saved. When a name loses its last period, or an apostrophe after it gains an "s", is only tested.
- A newly typed word that's read as the player's name or pronoun becomes a blank. A pronoun's blank keeps the form that the coach typed, and has the other two forms for the same role. The blank for a verb that agrees is plural for "they" and singular otherwise. Nouns and mending are only tested.
- A word that's found to have been left alone is saved as it was. Finding the sentences that were left alone, and the mentions in those that weren't, is only tested.
- An edit or a mend gives nothing to save until each of its questions has an answer. That these are all the questions that a she, a he or a they would raise is only tested.
- Editing a player turns no blank into anything else, and no other word into a blank. Rewriting their mentions is only tested.
- No opening or closing changes a note, an alike figure, an answer, or who has a compliment or something to work on. That the page's buttons for them write nothing else is only tested.
- A ready player has no unmarked teammate's name in their opening or closing, and no sentence in their note that counts as the same as one there. "It's on purpose" marks one word, and changes nothing else.
- Taking out the repeats, keeping them from being borrowed, and the order on a card are only tested.

**Saving**

- Notes that can't be read are discarded only after a yes in a dialog. Nothing else writes to the browser's storage but the one function that saves the squad, and the one that remembers which note is open. That a save keeps those notes is only tested, on random runs of saves and reloads. So are which texts can't be read, the warning, its download, and the backup that's offered before a note is dropped.

Nothing is proved about what the screens draw. Page tests read back their figures, lists and drawing, and try two tabs at once, a phone's width, printing and random use. The notes are saved in the storage area that Stet says outlasts a killed browser, but no test kills one.

## The code

- `site/src/english/` reads a note and retells it for someone else. `corpus.tests` is the place for a sentence that it gets wrong, and `rules/ways.tests` takes a sentence through every way of adapting.
- `site/src/rules/` has the squad, slips, borrowing and the comparing of notes. For the opening and closing, start at `template.stet` there, and go on to `redrafting.stet`, `revision.stet` and `frames.stet`. Neither folder has any vars or views.
- `site/src/store.stet`, `unreadable.stet`, `lending.stet`, `screens.stet` and `dialogs.stet` hold the state, and `site/src/views/` draws it.

It uses Stet's look, icons, dialogs, menus, tabs, toasts, tooltips, file button and undo. It leaves out these parts:

- extra/data_table, since the squad and the pairs are lists of buttons in a fixed order, with no columns to sort.
- extra/diff_view, which marks what differs between two texts, where this page has to mark what's the same.
- extra/panes, since the columns have to stack on a phone, and extra/sortable, since the squad's order means nothing.
- The combobox, since a plain select suits a squad, and the shortcuts' palette, since the only shortcuts are Undo and Redo.
