import ../rules/rewrite { Rewrite }
import ../testing/answering { texts_of }
import ../testing/examples { leo, maya }
import ./corpus { outcomes }
import ./person
import ./reading

test "him is written unasked where the sentence ends or pauses, or his can't go on" {
  for rest in [
    "", "!", " 😢", ", truly.", " - truly.", "—truly.", "... a lot.", " a lot.", " at practice.",
    " and the twins.", " when it rains.",
  ] {
    expect outcomes("We will miss her{rest}", maya, leo) == ["We will miss him{rest}"]
  }
}

test "his is written unasked in each of its places" {
  for lead in [
    "Above all,",
    "It's",
    "That must have been",
    "We won because",
    "I love that",
    "She never drops",
    "She doesn't drop",
    "She's improved",
    "She has been working on",
    "She needs to trust",
    "She works hard and trusts",
    "I hope she trusts",
    "Next year she should really work on",
    "Next year, Maya should try to improve",
    "Maya has improved",
  ] {
    his = lead.replace("She", "He").replace("she", "he").replace("Maya", "Leo")
    expect outcomes("{lead} her left foot.", maya, leo) == ["{his} his left foot."]
  }

  expect outcomes("\"Her left foot!\"", maya, leo) == ["\"His left foot!\""]
}

test "it asks where the verb may be somebody else's, or a place only looks like one of those" {
  for (hers, his) in [
    ("Ava let her rest.", "Ava let him rest."),
    ("Maya's mom let her rest.", "Leo's mom let him rest."),
    ("Her mom came. She let her rest.", "His mom came. She let him rest."),
    ("Coaching Maya showed her potential.", "Coaching Leo showed him potential."),
    ("Everyone but Maya wished her success.", "Everyone but Leo wished him success."),
    ("The coach she had let her rest.", "The coach he had let him rest."),
    ("Those faster than she caused her trouble.", "Those faster than he caused him trouble."),
    ("She brings with her real joy.", "He brings with him real joy."),
    ("She checks behind her first.", "He checks behind him first."),
    ("Dad let's her rest.", "Dad let's him rest."),
    ("Her and Dad make a pair.", "Him and Dad make a pair."),
    ("Who scored? Her.", "Who scored? Him."),
  ] {
    all = outcomes(hers, maya, leo)
    expect all.has(his) and all.has(his.replace("him", "his").replace("Him", "His"))
  }
}

test "a teammate's her is asked about, after a verb that the player is doing" {
  edited = person.Person { ..examples.ava, pronouns: :he }
  passage =
    reading.read_text("Maya saw Ava, so Maya let her rest.", maya, examples.cast()).flatten()
  expect texts_of(Rewrite { passage, from: :player(edited.id), to: edited, owner: maya })
    .has("Maya saw Ava, so Maya let him rest.")
}
