import ../testing/examples { ava, cast, everyone, james, leo, maya, sam, tj }
import ./reading

fn read_for(text: Str, owner: Person) -> List<Word> {
  reading.read_text(text, owner, cast()).flatten()
}

fn told(text: Str, from: Person, to: Person) -> Text {
  words.joined(adapted(read_for(text, from), :player(from.id), to))
}

// The same sentence about Maya, Leo and Sam.
const triples: List<(Text, Text, Text)> = [
  (
    "Maya is quick, and she never gives up.",
    "Leo is quick, and he never gives up.",
    "Sam is quick, and they never give up.",
  ),
  (
    "She pushes herself, so the spot is hers.",
    "He pushes himself, so the spot is his.",
    "They push themselves, so the spot is theirs.",
  ),
  (
    "I trust her, and Maya's team trusts her touch.",
    "I trust him, and Leo's team trusts his touch.",
    "I trust them, and Sam's team trusts their touch.",
  ),
  (
    "She’s brave and she doesn’t hide.",
    "He’s brave and he doesn’t hide.",
    "They’re brave and they don’t hide.",
  ),
  ("She's grown, hasn't she?", "He's grown, hasn't he?", "They've grown, haven't they?"),
  ("Was she ever tired?", "Was he ever tired?", "Were they ever tired?"),
  (
    "She watches, tries it and gets it right.",
    "He watches, tries it and gets it right.",
    "They watch, try it and get it right.",
  ),
  (
    "When Maya has the ball, she goes for goal.",
    "When Leo has the ball, he goes for goal.",
    "When Sam has the ball, they go for goal.",
  ),
  ("SHE SCORES! GO MAYA!", "HE SCORES! GO LEO!", "THEY SCORE! GO SAM!"),
  (
    "She'll lead, and she'd love it.",
    "He'll lead, and he'd love it.",
    "They'll lead, and they'd love it.",
  ),
  ("She is a player who listens.", "He is a player who listens.", "They are a player who listens."),
]

test "a sentence can be retold from any pronouns to any others" {
  for (hers, his, theirs) in triples {
    versions = [(maya, hers), (leo, his), (sam, theirs)]
    for (from, text) in versions {
      for (to, expected) in versions { expect told(text, from, to) == expected }
    }
  }
}

test "a teammate keeps their own name, pronouns and verbs" {
  text = "Maya finds Leo when he runs, and she cheers his goals."
  expect told(text, maya, sam) == "Sam finds Leo when he runs, and they cheer his goals."
  expect told("Leo helps Sam, and they thank him.", leo, maya)
    == "Maya helps Sam, and they thank her."
  expect told("Her dad says he loves it.", maya, sam) == "Their dad says he loves it."
}

test "each form of a name becomes the same form of the other" {
  expect told("Maya Okafor, of the Okafor family", maya, leo) == "Leo Park, of the Park family"
  expect told("Jimmy's run and James' goal", james, maya) == "Maya's run and Maya's goal"
  expect told("We shout 'Go James' a lot.", james, maya) == "We shout 'Go Maya' a lot."
  expect told("Maya runs. I like Maya.", maya, tj) == "T.J. runs. I like T.J."
  expect told("T.J. runs. I like T.J.", tj, maya) == "Maya runs. I like Maya."
}

test "punctuation is only mended where a new name doesn't fit it" {
  expect told("She found T.J... and scored.", maya, leo) == "He found T.J... and scored."
  expect told("She yells 'it's the kids' turn, Leo' a lot.", maya, james)
    == "He yells 'it's the kids' turn, Leo' a lot."
  expect told("We shout \"'Go Maya'\" a lot.", maya, sam) == "We shout \"'Go Sam'\" a lot."
  expect told("Maya‘s goal", maya, sam) == "Sam‘s goal"
  expect told("James’ goal", james, sam) == "Sam’s goal"
}

test "retelling a sentence for its own player changes nothing" {
  for (hers, _, theirs) in triples {
    expect told(hers, maya, maya) == hers and told(theirs, sam, sam) == theirs
  }
}

test "a doubt is raised only when its answer matters" {
  var passage = read_for("Maya found Ava and she scores.", maya)
  expect doubts(passage, :player(maya.id), maya).is_empty()

  [doubt] = doubts(passage, :player(maya.id), sam) else panic("one word is in doubt")
  expect doubt.choices.map(choice => choice.text) == ["she", "they"]
  expect words.joined(retell(passage, :player(maya.id), sam)) == "Sam found Ava and they score."

  choose(edit passage, doubt.start, doubt.choices[0].sense)
  expect words.joined(retell(passage, :player(maya.id), sam)) == "Sam found Ava and she scores."
  expect doubts(passage, :player(maya.id), sam) == [doubt]
}

test "a word with a curly apostrophe reads back as the form that was meant" {
  keys = [
    "'s", "'re", "'ve", "isn't", "aren't", "wasn't", "weren't", "hasn't", "haven't", "doesn't",
    "don't",
  ]
  for key in keys {
    for model in ["can’t", "Can’t", "CAN’T", "’ll"] {
      text = styled_like(key, model)
      expect words.key_of(text) == key and text.contains("’")
    }
  }
}
