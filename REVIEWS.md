# Reviews

## 2027-01-09, at 9777ac9

I adapted about 180 sentences for a they, through the functions that borrowing calls, some 80 of them after a sentence that starts with the name. In Chromium I tried borrowing, pasting, editing a player, the opening and closing, a double click, Undo in a dialog, two tabs, full storage and printing. I also opened a backup that was cut short and one with two players under one id, and replaced a squad and got it back. Thirty notes of 520 words each loaded, and took typing and a borrowed sentence, in under ten seconds all told. I found no lost notes and no panic.

Every bug below was seen in Chromium. Maya and Ava Okafor are she, Leo Park is he, and Sam is they and has no surname. Unless it says otherwise, the page asked nothing and didn't flag the wrong words.

### Bugs, worst first

1. **"She's" gets the wrong verb for a they.**
   - **Input:** Maya's note is "She's accomplished so much this season." Borrow it for Sam.
   - **Right:** "They've accomplished so much this season.", or a question. The spec says that verbs agree for singular "they", and this is the verb directly after the pronoun.
   - **Got:** "They're accomplished so much this season."
   - It goes wrong both ways, on everyday praise. "She's outdone herself", "She's loved playing in goal" and "She's seen as a leader" give "They're outdone themselves", "They're loved playing in goal" and "They've seen as a leader". Changing Maya to they/them writes all four into her own note. The opening "She's meant so much to this team." gives Sam "They're meant so much to this team."
2. **A sentence with "a.m.", "No. 7", "Oct. 3" or "U.S." in it is cut in two, and borrowing can write into the middle of it.**
   - **Input:** Maya's note is "Maya is the calmest passer we have.", and Leo's is "Leo never missed an 8 a.m. practice." With the caret inside "never", borrow hers.
   - **Right:** "Leo never missed an 8 a.m. practice. He is the calmest passer we have." Rule 10 says that borrowing changes no sentence that's already in a note.
   - **Got:** "Leo never missed an 8 a.m. He is the calmest passer we have. practice." With "Leo wears No. 7 with pride." it's "Leo wears No. He is the calmest passer we have. 7 with pride."
   - Verbs go wrong too, against rule 1. Maya's "She arrives at 8 a.m. and never complains.", pasted for Sam, gives "They arrive at 8 a.m. and never complains." The list to borrow offers halves, such as "They scored on Oct." and "3 against Oakwood."
3. **The pronoun of somebody who's named, but isn't on the squad, is changed to the child's.**
   - **Input:** Leo's note is "Leo plays like Messi did when he was young." Borrow it for Ava.
   - **Right:** "Ava plays like Messi did when he was young.", or a question. Rule 2 says that a pronoun is asked about if it could mean somebody in its sentence.
   - **Got:** "Ava plays like Messi did when she was young."
   - Pasting "Leo asked Dan how he takes penalties." gives "Ava asked Dan how she takes penalties." Changing Leo to they/them gives "like Messi did when they were young".
4. **Half of a two-word first name goes into another child's note, and correcting the player doubles it.**
   - **Input:** start a squad with the lines "Juan Pablo Garcia, he" and "Maya Okafor, she". Write "Juan Pablo is the calmest passer we have." for him, and borrow it for her. Then, under **Edit player**, make his first name "Juan Pablo" and his surname "Garcia".
   - **Right:** "Maya is the calmest passer we have.", or else a flag on "Pablo", since the spec says that a teammate's name left behind is caught. His own note should stay as it is.
   - **Got:** "Maya Pablo is the calmest passer we have.", and then "Juan Pablo Pablo is the calmest passer we have." in his.
5. **A child with no surname has their first name used for the family.**
   - **Input:** Maya's note is "Please thank Mr. and Mrs. Okafor for the oranges." Borrow it for Sam.
   - **Right:** a question or a flag, since the page doesn't know Sam's surname, and no parent is called "Mrs. Sam".
   - **Got:** "Please thank Mr. and Mrs. Sam for the oranges." The opening "To the Okafors, with thanks." gives Sam "To the Sams, with thanks."
6. **Somebody who shares a player's first name is renamed with the player.**
   - **Input:** Leo's note is "Leo dribbles like Leo Messi." Open Sam's list to borrow.
   - **Right:** "Sam dribbles like Leo Messi.", or a question. Rule 2 asks about a word that may or may not be the player's name.
   - **Got:** "Sam dribbles like Sam Messi."
   - In Maya's note, "Maya shoots like Sam Kerr." becomes "Maya shoots like Samira Kerr." when Sam is renamed Samira, even after **It's on purpose**.
7. **An open question doesn't start over when another tab changes the child's pronouns.** This one is small, since the result is flagged.
   - **Input:** Maya's note is "Maya asked me to let her rest.", and Leo's is "Leo had a fine season." Borrow hers for Leo. While the question is open, change Leo to they/them in another tab. Then choose "him" and accept.
   - **Right:** README.md says that a dialog starts over if another tab changes what it shows.
   - **Got:** "He asked me to let him rest." is added to the note, with "He" and "him" flagged.

### For the owner to decide

README.md names these gaps. Each wrote the wrong words, or left a name, with no question and no flag on them.

| Rule | Input | What the page did |
|-|-|-|
| 1 | "She plays hard and when we lose gets upset.", for Sam | "They play hard and when we lose gets upset." |
| 1 | "What's she going to do next?", for Sam | "What's they going to do next?" |
| 1 | "She is good at tackles and blocks too.", for Sam | "They are good at tackles and block too." |
| 2 | Sam's "They're all fond of Sam.", for Leo | "He's all fond of Leo." |
| 2 | Sam's "Sam found Ava and they celebrated together.", for Leo | "Leo found Ava and he celebrated together." |
| 2 | "I believe in April." in Leo's note, with April on the squad | It flags nothing. |
| 9 | "I saw her to do list. It was her running the show.", for Leo | "I saw him to do list. It was his running the show." |
| 9 | Leo's "The spot is his next season.", for Ava | "The spot is her next season." |
| 10 | Borrowing after "Leo thanked his dad." | "Leo thanked his dad. He is the calmest passer we have." |

These two may be meant, though README.md reads otherwise:

- **Five words in a row count only within one sentence.** "Maya is quick, brave and kind, runs hard, and never gives up." and "Leo is quick. Brave and kind. Runs hard. And never gives up." have the same words in the same order, and are "0% alike".
- **The list to borrow can show a pronoun though a note's copy has the name.** If Maya's note is "She is the calmest passer we have." and Leo's is "Leo is the calmest passer we have.", a third boy is offered "He is the calmest passer we have."

## 2027-01-09, a second review, at 7677ea6

I looked where the review above didn't: adapting from a they to a she or a he, a pronoun whose teammate is in another sentence, names that are also words or dates, a closing written from an awkward child's note, pasting between squads, emoji, and taking out repeats. I adapted about 100 passages through the functions that pasting calls. I also put 1,500 squads of random notes, with names such as "Emma R." and "T.J. St. John", through the functions for borrowing, mending, editing a player, the opening and the repeats, and none panicked. In Chromium, a note of 500 words with no period loaded, took typing and was borrowed in a few seconds, and Ctrl+Z still worked after the button that had the focus was gone.

Every bug below was seen in Chromium. Maya Okafor, Ava Stone, Mia Long and June Ito are she. Leo Park, Noah Fields and Theo "The Wall" Cruz are he, and Sam Rivera is they. Unless it says otherwise, the page asked nothing and didn't flag the wrong words.

### Bugs, worst first

1. **A teammate who's mentioned on purpose loses her pronoun, if the child's name comes just before it.**
   - **Input:** Maya's note is "Ava got hurt in the final. Maya stayed with her.", with "Ava" on purpose. Paste it for Leo.
   - **Right:** "Ava got hurt in the final. Leo stayed with her.", or a question. The spec says that such a teammate keeps their own pronouns, and this "her" can't be Maya.
   - **Got:** "Ava got hurt in the final. Leo stayed with him."
   - Editing a player goes wrong both ways. Changing Maya to he/him writes "Maya stayed with him", and changing Ava to they/them leaves "her" as it is.
   - Pasting "Ava was new this year. Maya made her feel welcome." does ask, but offers only "him" and "his", so there's no right answer.
   - A teammate who's named later in the sentence is missed too. Borrowing "Maya cheered for her, and Ava never forgot it." gives "Leo cheered for him, and Ava never forgot it."
2. **A word after "they" gets an "s" though it's an adverb or a past tense, which makes words that don't exist.**
   - **Input:** Sam's note is "They single-handedly won the final." Borrow it for Maya.
   - **Right:** "She single-handedly won the final." Only a verb in the present has to change, and rule 1 says that a past tense is left alone.
   - **Got:** "She single-handedlies won the final."
   - "They snuck behind the defense twice", "They far exceeded my hopes" and "They very much deserve this" give "She snucks behind the defense twice", "She fars exceeded my hopes" and "She very muches deserve this". Changing Sam to he/him writes "He fars exceeded" and "He snucks" into Sam's own note. A player who's listed without pronouns starts as a they, so that's an ordinary edit.
   - The other way, the verb after such an adverb is missed. Maya's "She single-handedly keeps us in games." and "She most certainly deserves this." give Sam "They single-handedly keeps" and "They most certainly deserves".
3. **Ordinary words are replaced with a name, if they spell a full name or a two-word nickname.**
   - **Input:** Mia Long's note is "It didn't take Mia long to settle in." Borrow it for Leo.
   - **Right:** "It didn't take Leo long to settle in.", or a question. Rule 2 says that a word which may or may not be the name is asked about, and gives "long" as its example.
   - **Got:** "It didn't take Leo Park to settle in."
   - Noah's "Noah fields every ball cleanly." gives "Leo Park every ball cleanly." Theo's "He never flinches in the wall." gives "She never flinches in Maya."
4. **A date, or a coach's name, becomes each child's name on every card.**
   - **Input:** from June's note, save the closing "The team party is on June 5." Open Leo's note.
   - **Right:** "The team party is on June 5.", or a question before it's saved, as rule 2 has for "proud of April".
   - **Got:** "The team party is on Leo 5." Borrowing "June scored twice on June 5." gives "Leo scored twice on Leo 5."
   - Where a coach is a player's parent, the closing "Coach Park and I thank you.", saved from Leo's note, gives Maya "Coach Okafor and I thank you."
5. **A they's past tense is turned into the present, when the sentence has "never" in it.**
   - **Input:** Sam's note is "They hurt their ankle in May but never complained." Borrow it for Maya.
   - **Right:** "She hurt her ankle in May but never complained.", or a question. The sentence is plainly about the past.
   - **Got:** "She hurts her ankle in May but never complained."
   - "They set up the winner and never stopped running." gives "She sets up the winner and never stopped running."
6. **An emoji after a sentence's last mark hides that two notes are the same.**
   - **Input:** Maya's note is "What a season!🎉 Maya scored twice.⚽ She never gives up.", and Leo's is "What a season! Leo scored twice. He never gives up." Open **Compare**.
   - **Right:** 100% alike. Each of the three sentences differs only in a name, a pronoun or punctuation, which rule 3 says always counts as the same.
   - **Got:** "0% alike", and "These parents can compare all they like."
7. **Text that's copied from one squad isn't adapted for one player of the next, and the old name isn't flagged.**
   - **Input:** start a squad with Maya first, write "Maya is the calmest passer we have. She never gives up." for her, and copy it. Start a new squad of Nina Cole and Zoe Diaz, both she, and paste it for each. I fired the note's copy event, since the test browser has no Ctrl+C.
   - **Right:** both get their own name. README.md says that pasted text is looked for in another player's note as it was when the text was copied.
   - **Got:** Zoe has "Zoe is the calmest passer we have.", but Nina has "Maya is the calmest passer we have.", with no flag.
8. **"P.S." counts as a repeat, and taking out the repeats deletes it.** This is another case of a sentence that's cut in two, as in bug 2 of the review above.
   - **Input:** the closing is "P.S. Please return the jersey.", and Maya's note is "Maya scored twice.", a line break, and "P.S. Say hi to the dog."
   - **Right:** no repeat, since the two postscripts say different things.
   - **Got:** "P.S." is flagged as a repeat, which can't be on purpose and keeps her from being ready. The button leaves "Say hi to the dog." without its "P.S."
9. **In a sentence with a question mark, an "is" before the pronoun is taken for its verb.**
   - **Input:** Maya's note is "What I love is she never quits, you know?" Borrow it for Sam.
   - **Right:** "What I love is they never quit, you know?", by rule 1.
   - **Got:** "What I love are they never quits, you know?"

### For the owner to decide

README.md names the first two gaps, and promises nothing about the others. None of them got a question or a flag.

| Input | What the page did |
|-|-|
| The closing "Please return the jerseys. They are needed for spring.", saved from Sam's note | Maya's is "Please return the jerseys. She is needed for spring." Rule 2's limit on a plural "they" reaches the whole squad here. |
| Sam's "We played Oakwood and they were tough.", for Leo | "We played Oakwood and he was tough." |
| "Mayas passing is great.", with its apostrophe forgotten, for Leo | Leo's note says "Mayas passing is great." |
| "Maya is a great big sister.", for Leo | "Leo is a great big sister.", though "daughter" and "girl" would be flagged. |
| "Maya never gives up." in her note, and "You never give up." in Leo's | "0% alike", since "you" isn't counted as a pronoun. |

Bug 3 of the review above also reaches somebody with no name. Leo's "When another player fell, Leo helped him up." gives "When another player fell, Maya helped her up."
