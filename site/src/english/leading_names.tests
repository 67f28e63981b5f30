import ./examples { april, ava, cast, chase, hope, james, leo, maya, tj }
import ./person { Person }
import ./reading

// What a sentence from one note becomes in another, or none if it keeps the name.
fn retold(text: Str, from: Person, to: Person) -> Text? {
  who = Who.player(from.id)
  sentence = try with_pronoun(reading.read_text(text, from, cast())[0], who, to.pronouns)
  words.joined(retelling.adapted(sentence, who, to))
}

test "the name gives way where the child is plainly doing or being something" {
  rest = each(
    "is the calmest passer we have.",
    "isn’t afraid.",
    "never gives up.",
    "NEVER gives up.",
    "really, really cares.",
    "of course was there.",
    "should rest.",
    "can't be stopped.",
    "did it!",
    "has had a great year.",
    "scored twice.",
    "took every corner.",
    "set up three goals.",
    "tracks back.",
    "thanks the referee.",
    "thinks of others.",
    "stays focused.",
    "zigzags past defenders.",
    "exudes confidence.",
    "makes runs and passes.",
  )
  expect retold("Maya {rest}", maya, leo) == "He {rest}"
  expect retold("Maya Okafor {rest}", maya, ava) == "She {rest}"
  expect retold("Jimmy {rest}", james, ava) == "She {rest}"
}

test "it stays before anything else" {
  rest = each(
    "'s passing is superb.",
    "’s quick.",
    ", thank you for everything.",
    ", our captain, is quick.",
    " and I talked about corners.",
    " or Leo takes the corners.",
    " (our captain) is quick.",
    ": quick and brave.",
    " - runs all day.",
    "-inspired goals won it.",
    "!",
    "",
    " again.",
    " the brave scored.",
    " at left back is a wall.",
    " running at you is a sight.",
    " it is!",
    " Jones is quick.",
    " Kelly scored.",
    " Reed scored.",
    " JONES SCORED.",
    " you are a star.",
    " keep it up!",
    " never give up!",
    " don't ever change.",
    " have a great summer.",
    " be proud.",
    " will you come back?",
    " thanks for everything.",
    " congratulations on the cup.",
    " passes are crisp.",
    " shot was a rocket.",
    " can-do spirit won it.",
    " goals win games.",
    " fans everywhere agree.",
    " highlights include a hat trick.",
    " moments: the header.",
  )
  expect retold("Maya{rest}", maya, leo) is none
}

test "it stays unless the first word is surely the child's own name" {
  (text, from) = each(
    ("Today Maya is quick.", maya),
    ("\"Maya is quick,\" I said.", maya),
    ("Ava is quick.", maya),
    ("Okafor is quick.", maya),
    ("maya is quick.", maya),
    ("Hope you rest.", hope),
    ("Chase the ball.", chase),
    ("April and May were wet.", april),
  )
  expect retold(text, from, leo) is none
}

test "a later name stays, and the pronoun is shouted only if the name was" {
  expect retold("Maya knows I trust Maya.", maya, leo) == "He knows I trust Leo."
  expect retold("MAYA IS QUICK!", maya, leo) == "HE IS QUICK!"
  expect retold("T.J. is quick.", tj, ava) == "She is quick."
}
