import ../testing/examples { april, ava, cast, chase, hope, james, leo, maya, sam, tj, zoe }
import ./person { Person }
import ./reading
import ./words { Mark }

// What a sentence from one note becomes in another, or none if it keeps the name.
fn retold(text: Str, from: Person, to: Person) -> Text? {
  who = Who.player(from.id)
  sentence = try with_pronoun(reading.read_text(text, from, cast())[0], who, to.pronouns)
  words.joined(retelling.adapted(sentence, who, to))
}

test "the name gives way where the child is plainly doing or being something" {
  rest = each(
    "is the calmest passer we have.",
    "isn’t afraid.",
    "never gives up.",
    "NEVER gives up.",
    "really, really cares.",
    "of course was there.",
    "should rest.",
    "can't be stopped.",
    "did it!",
    "has had a great year.",
    "scored twice.",
    "took every corner.",
    "set up three goals.",
    "tracks back.",
    "thanks the referee.",
    "thinks of others.",
    "stays focused.",
    "zigzags past defenders.",
    "exudes confidence.",
    "makes runs and passes.",
  )
  expect retold("Maya {rest}", maya, leo) == "He {rest}"
  expect retold("Maya Okafor {rest}", maya, ava) == "She {rest}"
  expect retold("Jimmy {rest}", james, ava) == "She {rest}"
}

test "it stays before anything else" {
  rest = each(
    "'s passing is superb.",
    "’s quick.",
    ", thank you for everything.",
    ", our captain, is quick.",
    " and I talked about corners.",
    " or Leo takes the corners.",
    " (our captain) is quick.",
    ": quick and brave.",
    " - runs all day.",
    "-inspired goals won it.",
    "!",
    "",
    " again.",
    " the brave scored.",
    " at left back is a wall.",
    " running at you is a sight.",
    " it is!",
    " Jones is quick.",
    " Kelly scored.",
    " Reed scored.",
    " JONES SCORED.",
    " you are a star.",
    " keep it up!",
    " never give up!",
    " don't ever change.",
    " have a great summer.",
    " be proud.",
    " will you come back?",
    " thanks for everything.",
    " congratulations on the cup.",
    " passes are crisp.",
    " shot was a rocket.",
    " can-do spirit won it.",
    " goals win games.",
    " fans everywhere agree.",
    " highlights include a hat trick.",
    " moments: the header.",
  )
  expect retold("Maya{rest}", maya, leo) is none
}

test "it stays unless the first word is surely the child's own name" {
  (text, from) = each(
    ("Today Maya is quick.", maya),
    ("\"Maya is quick,\" I said.", maya),
    ("Ava is quick.", maya),
    ("Okafor is quick.", maya),
    ("maya is quick.", maya),
    ("Hope you rest.", hope),
    ("Chase the ball.", chase),
    ("April and May were wet.", april),
  )
  expect retold(text, from, leo) is none
}

test "a later name stays, and the pronoun is shouted only if the name was" {
  expect retold("Maya knows I trust Maya.", maya, leo) == "He knows I trust Leo."
  expect retold("MAYA IS QUICK!", maya, leo) == "HE IS QUICK!"
  expect retold("T.J. is quick.", tj, ava) == "She is quick."
}

test "the name's verbs agree with they, and nobody else's change" {
  (mayas, sams) = each(
    ("is the calmest passer we have.", "are the calmest passer we have."),
    ("DOESN’T quit.", "DON’T quit."),
    ("should rest.", "should rest."),
    ("put in the work.", "put in the work."),
    ("scored and was thrilled.", "scored and were thrilled."),
    ("works hard, passes well and never quits.", "work hard, pass well and never quit."),
    ("runs, scores goals and never quits.", "run, score goals and never quit."),
    ("times her tackles and is always fair.", "time their tackles and are always fair."),
    ("is a star, isn't she?", "are a star, aren't they?"),
    ("is quick, and she runs and never quits.", "are quick, and they run and never quit."),
    ("helps Leo and cheers him on.", "help Leo and cheer him on."),
    ("was brave, and Leo was too.", "were brave, and Leo was too."),
    ("knows Maya is needed.", "know Sam is needed."),
  )
  expect retold("Maya {mayas}", maya, sam) == "They {sams}"
}

test "a name's verb is singular even if the lender is a they" {
  expect retold("Sam tries hard, and they never quit.", sam, zoe)
    == "They try hard, and they never quit."
  expect retold("Sam tries hard, and they never quit.", sam, leo)
    == "He tries hard, and he never quits."
}

test "a they keeps the name if a later verb may or may not be theirs" {
  rest = each(
    "makes runs and passes.",
    "is kind and cares about everyone.",
    "is quick and so is Leo.",
    "is a player who works hard and never quits.",
    "found Ava and she scores and celebrates.",
    "says Leo runs and passes the ball.",
    "says Leo scored and is happy.",
    "makes sure everyone plays and has fun.",
    "makes sure the team warms up and stays focused.",
    "is quick and her shot dips and is hard to stop.",
    "smiles as the ball flies in and hits the net.",
    "plays hard and when we lose gets upset.",
    "plays hard and after we lose is kind.",
  )
  expect retold("Maya {rest}", maya, sam) is none
  expect retold("Maya {rest}", maya, ava) == "She {rest}"
}

test "a verb that's there on purpose keeps the name, since it can't be changed" {
  mark = each(Mark { start: 5, key: "runs" }, Mark { start: 20, key: "quits" })
  sentence = reading.read_text("Maya runs and never quits.", maya, cast(), [mark])[0]
  expect with_pronoun(sentence, :player(maya.id), :they) is none
}
