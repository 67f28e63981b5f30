import ../testing/examples { april, ava, cast, leo, maya }
import ../testing/picking { pick }
import ./corpus { outcomes }
import ./retelling

// Each name that's found, with its player's id.
fn found(text: Str, owner: Person = maya, among: Cast = cast()) -> Text {
  marked = among.words_in(text, owner.id)
  expect words.joined(marked) == text
  marked
    .filter_map(word => if word.sense is :name(id, _) { "{word.text}={id}" } else { none })
    .join(" ")
}

expect found("Maya Okafor found Leo's head, and JIMMY scored.") == "Maya Okafor=1 Leo=2 JIMMY=5"
expect found("leo and zoe-may") == "leo=2 zoe-may=8"
expect found("Leon is the same as Samuel.") == ""
expect found("T.J. runs. I like T.J. He runs.") == "T.J.=7 T.J=7"

test "a name that's also a word is told from the word" {
  expect found("I hope they chase it in April. Hope you rest! Chase the ball.") == ""
  expect found("Chase her down. Chase him down. Chase them down.") == ""
  expect found("P.S. Hope\nThe end.") == "Hope=6"
  expect found("Hope is quick, like Chase and April.") == "Hope=6 Chase=9 April=10"
}

test "a surname counts when it means the family" {
  expect found("We met the Park family at Riverside Park, and Mrs. Okafor.") == "Park=2 Okafor=1"
  expect found("Thanks to the Okafor family.", owner: ava) == "Okafor=4"
  ana = Person { id: 20, name: "Ana", surname: "de la Cruz", pronouns: :she }
  expect found("Thanks to the de la Cruz family.", among: Cast([ana])) == "de la Cruz=20"
}

test "a shared first name is the owner's, unless a surname says otherwise" {
  other = Person { id: 20, name: "Maya", surname: "Ruiz", pronouns: :she }
  both = Cast([maya, other])
  expect found("Maya found Maya Okafor.", owner: other, among: both) == "Maya=20 Maya Okafor=1"
}

const max_weber = Person {
  id: 20,
  name: "Maximilian",
  nickname: "Max",
  surname: "Weber",
  pronouns: :he,
}

test "a name isn't left behind because of the words round it" {
  both = Cast([max_weber, leo])
  expect outcomes("I am so proud of April.", april, leo).has("I am so proud of Leo.")
  expect outcomes("Max you were a star.", max_weber, leo, among: both).has("Leo you were a star.")
  expect outcomes("Max Weber is brave.", max_weber, leo, among: both) == ["Leo Park is brave."]
  expect outcomes("Thanks to the Okafors.", maya, leo) == ["Thanks to the Parks."]
  expect outcomes("Okafor is a name to know.", maya, leo).has("Park is a name to know.")
}

test "nor does it go unnoticed in a teammate's note" {
  expect found("I am so proud of April, and of the Parks.") == "April=10 Parks=2"
  expect found("Max you were a star.", among: Cast([max_weber])) == "Max=20"
}

const befores: List<Text> = [
  "", "Well done. ", "Hello\n", "Go ", "Proud of ", "A pass from ", "We believe in ", "Next to ",
  "We met the ",
]

const afters: List<Text> = [
  ".",
  " is brave.",
  "’s goal.",
  " you are brave.",
  " your shot is hard.",
  " this year was brave.",
  " to me is brave.",
]

// Each gives one way of writing a name, and the same for Leo Park, whose nickname is Lion.
fn ways_to_write(person: Person) -> List<(Text, Text)> {
  [
    (person.name, "Leo"),
    (person.nickname, "Lion"),
    (person.surname, "Park"),
    ("{person.name} {person.surname}", "Leo Park"),
    ("{person.nickname} {person.surname}", "Lion Park"),
  ]
}

test "a name that has its capital is changed or asked about, whatever it is and wherever it stands" (
  name: u8,
  surname: u8,
) {
  names = lexicon.everyday_names.keys().map(key => retelling.styled_like(key, "Name"))
  surnames: List<Text> = ["Weber", "Jones", "Smith-Jones", "de la Cruz", "Field"]
  person = Person {
    id: 20,
    name: pick(names, name),
    nickname: pick(names, Int(name) + 1),
    surname: pick(surnames, surname),
    pronouns: :he,
  }

  lion = Person { ..leo, nickname: "Lion" }
  both = Cast([person, lion])
  for (written, wanted) in ways_to_write(person) {
    for before in befores {
      for after in afters {
        expect outcomes("{before}{written}{after}", person, lion, among: both)
          .has("{before}{wanted}{after}")
      }
    }
  }
}

test "a word isn't replaced because it's spelled like the player's name" {
  long = Person { id: 20, name: "Long", pronouns: :he }
  expect outcomes("He hits long passes.", long, maya, among: Cast([long, maya]))
    .has("She hits long passes.")
}

type Letter = a | e | l | n | o | s

test "a word without a capital can always be kept, whoever has it for a name" (
  letters: (Letter, Letter, Letter),
  form: NameForm,
) {
  word = "z{letters.0.name}{letters.1.name}{letters.2.name}"
  name = retelling.styled_like(word, "Name")
  person = match form {
    :first | :full => Person { ..leo, name }
    :nickname | :familiar => Person { ..leo, nickname: name }
    :surname | :plural => Person { ..leo, surname: name }
  }

  for before in befores {
    for after in afters {
      text = "{before}{word}{after}"
      expect outcomes(text, person, maya, among: Cast([person, maya])).has(text)
    }
  }
}

test "a surname of several words isn't given a verb's ending" {
  ana = Person { id: 20, name: "Ana", surname: "de la Cruz", pronouns: :they }
  among = Cast([ana, maya])
  expect outcomes("hi they de la Cruz", ana, maya, among: among)
    == ["hi she Okafor", "hi she de la Cruz"]
  expect outcomes("They pass and de la Cruz scores.", ana, maya, among: among)
    == ["She passes and Okafor scores.", "She passes and de la Cruz scores."]
}
