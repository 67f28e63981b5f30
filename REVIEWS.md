# Reviews

## 2027-01-09, at 9777ac9

I adapted about 180 sentences for a they, through the functions that borrowing calls, some 80 of them after a sentence that starts with the name. In Chromium I tried borrowing, pasting, editing a player, the opening and closing, a double click, Undo in a dialog, two tabs, full storage and printing. I also opened a backup that was cut short and one with two players under one id, and replaced a squad and got it back. Thirty notes of 520 words each loaded, and took typing and a borrowed sentence, in under ten seconds all told. I found no lost notes and no panic.

Every bug below was seen in Chromium. Maya and Ava Okafor are she, Leo Park is he, and Sam is they and has no surname. Unless it says otherwise, the page asked nothing and didn't flag the wrong words.

### Bugs, worst first

1. **"She's" gets the wrong verb for a they.**
   - **Input:** Maya's note is "She's accomplished so much this season." Borrow it for Sam.
   - **Right:** "They've accomplished so much this season.", or a question. The spec says that verbs agree for singular "they", and this is the verb directly after the pronoun.
   - **Got:** "They're accomplished so much this season."
   - It goes wrong both ways, on everyday praise. "She's outdone herself", "She's loved playing in goal" and "She's seen as a leader" give "They're outdone themselves", "They're loved playing in goal" and "They've seen as a leader". Changing Maya to they/them writes all four into her own note. The opening "She's meant so much to this team." gives Sam "They're meant so much to this team."
2. **A sentence with "a.m.", "No. 7", "Oct. 3" or "U.S." in it is cut in two, and borrowing can write into the middle of it.**
   - **Input:** Maya's note is "Maya is the calmest passer we have.", and Leo's is "Leo never missed an 8 a.m. practice." With the caret inside "never", borrow hers.
   - **Right:** "Leo never missed an 8 a.m. practice. He is the calmest passer we have." Rule 10 says that borrowing changes no sentence that's already in a note.
   - **Got:** "Leo never missed an 8 a.m. He is the calmest passer we have. practice." With "Leo wears No. 7 with pride." it's "Leo wears No. He is the calmest passer we have. 7 with pride."
   - Verbs go wrong too, against rule 1. Maya's "She arrives at 8 a.m. and never complains.", pasted for Sam, gives "They arrive at 8 a.m. and never complains." The list to borrow offers halves, such as "They scored on Oct." and "3 against Oakwood."
3. **The pronoun of somebody who's named, but isn't on the squad, is changed to the child's.**
   - **Input:** Leo's note is "Leo plays like Messi did when he was young." Borrow it for Ava.
   - **Right:** "Ava plays like Messi did when he was young.", or a question. Rule 2 says that a pronoun is asked about if it could mean somebody in its sentence.
   - **Got:** "Ava plays like Messi did when she was young."
   - Pasting "Leo asked Dan how he takes penalties." gives "Ava asked Dan how she takes penalties." Changing Leo to they/them gives "like Messi did when they were young".
4. **Half of a two-word first name goes into another child's note, and correcting the player doubles it.**
   - **Input:** start a squad with the lines "Juan Pablo Garcia, he" and "Maya Okafor, she". Write "Juan Pablo is the calmest passer we have." for him, and borrow it for her. Then, under **Edit player**, make his first name "Juan Pablo" and his surname "Garcia".
   - **Right:** "Maya is the calmest passer we have.", or else a flag on "Pablo", since the spec says that a teammate's name left behind is caught. His own note should stay as it is.
   - **Got:** "Maya Pablo is the calmest passer we have.", and then "Juan Pablo Pablo is the calmest passer we have." in his.
5. **A child with no surname has their first name used for the family.**
   - **Input:** Maya's note is "Please thank Mr. and Mrs. Okafor for the oranges." Borrow it for Sam.
   - **Right:** a question or a flag, since the page doesn't know Sam's surname, and no parent is called "Mrs. Sam".
   - **Got:** "Please thank Mr. and Mrs. Sam for the oranges." The opening "To the Okafors, with thanks." gives Sam "To the Sams, with thanks."
6. **Somebody who shares a player's first name is renamed with the player.**
   - **Input:** Leo's note is "Leo dribbles like Leo Messi." Open Sam's list to borrow.
   - **Right:** "Sam dribbles like Leo Messi.", or a question. Rule 2 asks about a word that may or may not be the player's name.
   - **Got:** "Sam dribbles like Sam Messi."
   - In Maya's note, "Maya shoots like Sam Kerr." becomes "Maya shoots like Samira Kerr." when Sam is renamed Samira, even after **It's on purpose**.
7. **An open question doesn't start over when another tab changes the child's pronouns.** This one is small, since the result is flagged.
   - **Input:** Maya's note is "Maya asked me to let her rest.", and Leo's is "Leo had a fine season." Borrow hers for Leo. While the question is open, change Leo to they/them in another tab. Then choose "him" and accept.
   - **Right:** README.md says that a dialog starts over if another tab changes what it shows.
   - **Got:** "He asked me to let him rest." is added to the note, with "He" and "him" flagged.

### For the owner to decide

README.md names these gaps. Each wrote the wrong words, or left a name, with no question and no flag on them.

| Rule | Input | What the page did |
|-|-|-|
| 1 | "She plays hard and when we lose gets upset.", for Sam | "They play hard and when we lose gets upset." |
| 1 | "What's she going to do next?", for Sam | "What's they going to do next?" |
| 1 | "She is good at tackles and blocks too.", for Sam | "They are good at tackles and block too." |
| 2 | Sam's "They're all fond of Sam.", for Leo | "He's all fond of Leo." |
| 2 | Sam's "Sam found Ava and they celebrated together.", for Leo | "Leo found Ava and he celebrated together." |
| 2 | "I believe in April." in Leo's note, with April on the squad | It flags nothing. |
| 9 | "I saw her to do list. It was her running the show.", for Leo | "I saw him to do list. It was his running the show." |
| 9 | Leo's "The spot is his next season.", for Ava | "The spot is her next season." |
| 10 | Borrowing after "Leo thanked his dad." | "Leo thanked his dad. He is the calmest passer we have." |

These two may be meant, though README.md reads otherwise:

- **Five words in a row count only within one sentence.** "Maya is quick, brave and kind, runs hard, and never gives up." and "Leo is quick. Brave and kind. Runs hard. And never gives up." have the same words in the same order, and are "0% alike".
- **The list to borrow can show a pronoun though a note's copy has the name.** If Maya's note is "She is the calmest passer we have." and Leo's is "Leo is the calmest passer we have.", a third boy is offered "He is the calmest passer we have."
