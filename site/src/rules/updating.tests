import ../english/pronouns { Pronouns, form_of }
import ../testing/answering { texts_of }
import ../testing/examples { leo, maya, sam }
import ../testing/fixtures { squad_with, written }
import ../testing/picking { pick }
import ./note { Note }

// What each of Maya's sentences has been said to be, after a change that the page has saved.
fn answers_after(text: Str, answers: [Kind?], make_change: fn(edit Squad, Review)) -> List<Kind?> {
  var squad = squad_with([text])
  for at, sentence in Review(squad).drafts[0].sentences {
    if answers[at] is some(kind) { squad.labels[sentence.outline.whole] = kind }
  }

  before = Review(squad)
  make_change(edit squad, before)
  carry_labels(edit squad, before)
  Review(squad).drafts[0].sentences.map(sentence => sentence.label)
}

fn rename(edit squad: Squad, person: Person, before: Review) {
  squad.set_person(person)
  for rewrite in rewrites_for(person, before) { squad.write(rewrite.owner.id, rewrite.note()) }
}

test "an answer is kept when a new name joins two other sentences" {
  text = "T.J. Cole found her. Her run on the wing was superb."
  expect answers_after(text, [none, none, :compliment], (edit squad, _) => {
    squad.add(Person { id: 0, name: "T.J.", surname: "Cole", nickname: "Wing", pronouns: :he })
  }) == [none, :compliment]
}

test "an answer doesn't slide onto the next sentence when one is cut and two are joined" {
  text = "I gave Maya Player of the Match. Her passing is poor. Her shot is superb. T.J. rocks."
  expect answers_after(text, [none, :advice, :compliment, none, none], (edit squad, before) => {
    rename(edit squad, Person { ..maya, name: "T.J." }, before)
  }) == [none, none, :advice, :compliment, none]
}

table Name   | text: Str {
  same       | "Maya"
  verb       | "Chase"
  noun       | "Wing"
  stranger   | "Nia"
  hyphenated | "Mary-Jo"
  two_words  | "de Wit"
  letter     | "G"
}

test "no new names or pronouns change an answer" (
  name: Name,
  surname: Name,
  nickname: Name,
  pronouns: Pronouns,
  answers: (Kind?, Kind?, Kind?, Kind?),
) {
  text = "Maya chases every ball for Nia. She was on the wing with Mary-Jo de Wit. The Okafor family met us at the park. Thanks, Maya Okafor!"
  given = [answers.0, answers.1, answers.2, answers.3]
  person = Person {
    id: 1,
    name: name.text,
    surname: surname.text,
    nickname: nickname.text,
    pronouns,
  }

  expect answers_after(text, given, (edit squad, before) => rename(edit squad, person, before))
    == given
}

test "a note is asked about even if the likelier reading would leave it as it is" {
  review = Review(squad_with(["", "Maya found Ava and she scored."]))
  [rewrite] =
    rewrites_for(Person { ..maya, pronouns: :they }, review) else panic("Leo's note is in doubt")
  expect rewrite.note().text == "Maya found Ava and she scored."
  expect rewrite.doubts().map(doubt => doubt.choices.map(choice => choice.text))
    == [["she", "they"]]
}

test "a new name asks about a word that's only perhaps the old one" {
  review = Review(squad_with(["Okafor is a name to know."]))
  [rewrite] = rewrites_for(Person { ..maya, surname: "Obi" }, review) else panic("it's in doubt")
  expect rewrite.doubts().map(doubt => doubt.choices.map(choice => choice.text))
    == [["Obi", "Okafor"]]
}

// What Leo's note can become when a player is changed, by each way of answering the questions.
fn outcomes_for_leo(squad: Squad, person: Person) -> List<Text> {
  rewrite = rewrites_for(person, Review(squad)).first_where(rewrite => rewrite.owner.id == 2)
    else return [squad.players[1].note.text]
  texts_of(rewrite)
}

test "a change to one Maya doesn't rewrite a mention of the other" {
  var squad = squad_with(["", "Leo set up Maya for her goal."])
  squad.add(Person { ..maya, surname: "Ruiz" })
  expect outcomes_for_leo(squad, Person { ..maya, name: "Mia", pronouns: :they })
    .has("Leo set up Maya for her goal.")
}

test "whichever of two namesakes a teammate meant, a change to either can come out right" (
  sets: (Pronouns, Pronouns),
  is_nickname: (Bool, Bool),
  new_set: Pronouns,
  meant: Bool,
  changed: Bool,
) {
  var squad = squad_with([]), namesakes = List<Person>()
  for (set, as_nickname) in [(sets.0, is_nickname.0), (sets.1, is_nickname.1)] {
    var person = Person { id: 0, name: "Kim", pronouns: set }
    if as_nickname { (person.name, person.nickname) = ("Kimani", "Kim") }
    person.id = squad.add(person)
    namesakes.push(person)
  }

  before = namesakes[if meant { 1 } else { 0 }]
  text = "Leo set up Kim for {form_of(before.pronouns, :possessive)} goal."
  squad.write(2, Note { text })
  after = Person {
    ..namesakes[if changed { 1 } else { 0 }],
    name: "Jo",
    nickname: "Jo",
    pronouns: new_set,
  }

  wanted = if meant == changed {
    "Leo set up Jo for {form_of(new_set, :possessive)} goal."
  } else {
    text
  }

  expect outcomes_for_leo(squad, after).has(wanted)
}

test "a pronoun that's in doubt is still asked about after somebody else's have changed" {
  var squad = squad_with(["", "James found Leo and he scored."])
  rename(edit squad, Person { ..sam, pronouns: :she }, Review(squad))
  expect outcomes_for_leo(squad, Person { ..leo, pronouns: :they })
    .has("James found Leo and they scored.")
}

// Edits a player as the page does, when the opening raises no question.
fn edit_player(edit squad: Squad, person: Person) {
  for update in updates_for(person, squad.bookends, squad.cast()) {
    expect update.rewrite.doubts().is_empty()
    squad.bookends.at(update.end).template = update.template()
  }

  squad.set_person(person)
}

test "a mention in the opening follows its player, even through the reader's own pronouns" {
  var squad = squad_with([])
  squad.bookends.opening.template =
    written("James' flag flew as he ran. Maya knows she shone.", maya)
  for (name, set, mention) in [
    ("Jo", Pronouns.she, "Jo's flag flew as she ran."),
    ("T.J.", :he, "T.J.'s flag flew as he ran."),
    ("Maya", :they, "Maya's flag flew as they ran."),
  ] {
    edit_player(edit squad, Person { id: 5, name, pronouns: set })
    expect squad.bookends.opening.text_for(maya) == "{mention} Maya knows she shone."
    expect squad.bookends.opening.text_for(leo) == "{mention} Leo knows he shone."
  }
}

type Event = join(Name, Pronouns) | leave(u8) | change(u8, Name, Pronouns)
type Events = List<Event> where it.size <= 6

test "everyone's opening is their own, whoever has joined, left or been edited" (
  author: u8,
  events: Events,
) {
  var squad = squad_with([])
  writer = pick(squad.players, author).person
  squad.bookends.opening.template = written(opening_for(writer), writer)
  for event in events {
    match event {
      :join(name, pronouns) => squad.add(Person { id: 0, name: name.text, pronouns })
      :leave(id) => squad.remove(Int(id) % 8)
      :change(id, name, pronouns) =>
        edit_player(edit squad, Person { id: Int(id) % 8, name: name.text, pronouns })
    }

    for player in squad.players {
      expect squad.bookends.opening.text_for(player.person) == opening_for(player.person)
    }
  }
}

fn opening_for(child: Person) -> Text {
  rest = match child.pronouns {
    :she => "She works hard and never loses her smile."
    :he => "He works hard and never loses his smile."
    :they => "They work hard and never lose their smile."
  }

  "We enjoyed coaching {child.name} this year. {rest}"
}
