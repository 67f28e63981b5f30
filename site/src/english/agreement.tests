import ../testing/examples { cast, maya }

// Puts the other form of each verb that's found in brackets, with a "?" if that's only a guess.
// A "?" by itself is a word that might be a verb, but probably isn't.
fn verbs_in(text: Str) -> Text {
  var sentence = with_verbs(cast().words_in(text, maya.id))
  for edit word in sentence {
    doubt = if word.other_senses.is_empty() { "" } else { "?" }
    word.text = match word.sense {
      :verb(_, forms) if forms.singular == word.key => "[{forms.plural}{doubt}]"
      :verb(_, forms) => "[{forms.singular}{doubt}]"
      else => "{word.text}{doubt}"
    }
  }

  words.joined(sentence)
}

test "the verb after a pronoun is found, and the one after a name isn't" {
  expect verbs_in("Maya runs and she tries.") == "Maya runs and she [try]."
  expect verbs_in("They really always watch.") == "They really always [watches]."
  expect verbs_in("He no longer hides.") == "He no longer [hide]."
  expect verbs_in("She, more than anyone, deserves it.") == "She, more than anyone, [deserve] it."
  expect verbs_in("They high-five us.") == "They high-[fives] us."
  expect verbs_in("They rally the team.") == "They [rallies] the team."
  expect verbs_in("They like to win.") == "They [likes] to win."
}

test "verbs that never change are left" {
  for text in [
    "They ran and scored.",
    "They can shoot.",
    "She put it away.",
    "If she were taller.",
    "Leo and she are a wall.",
    "She and Leo are a wall.",
    "Her dad and she both run.",
    "They set up a goal last week.",
    "They'll go.",
  ] {
    expect verbs_in(text) == text
  }

  expect verbs_in("They need time, and they read play.")
    == "They [needs] time, and they [reads?] play."
}

test "a verb can come before its pronoun" {
  expect verbs_in("Does she ever rest?") == "[do] she ever rest?"
  expect verbs_in("They try, don't they?") == "They [tries], [doesn't] they?"
  expect verbs_in("Not only are they quick.") == "Not only [is] they quick."
  expect verbs_in("Can they run!") == "Can they run!"
  expect verbs_in("The truth is she cares.") == "The truth is she [care]."
}

test "an apostrophe and s is told to be is or has, or has the likelier first" {
  expect verbs_in("She's quick, and she's really grown.")
    == "She['re] quick, and she['ve?] really grown."
  expect verbs_in("He's determined, and he's improved.")
    == "He['re?] determined, and he['ve?] improved."
  expect verbs_in("She's loved every game.") == "She['ve?] loved every game."
  expect verbs_in("She's two-footed.") == "She['re?] two-footed."
  expect verbs_in("She's blossomed.") == "She['ve?] blossomed."
}

test "later verbs with the same subject are found" {
  expect verbs_in("She runs hard, passes well and never quits.")
    == "She [run] hard, [pass] well and never [quit]."
  expect verbs_in("They listen and learn.") == "They [listens] and [learns]."
  expect verbs_in("She worked hard and was rewarded.") == "She worked hard and [were] rewarded."
  expect verbs_in("They are kind and help everyone.") == "They [is] kind and [helps] everyone."
  expect verbs_in("I love how she looks up and finds space.")
    == "I love how she [look] up and [find] space."
}

test "words that are known not to be the verb are left" {
  expect verbs_in("She gets assists and goals.") == "She [get] assists and goals."
  expect verbs_in("They are brave and calm.") == "They [is] brave and calm."
  expect verbs_in("They have speed and stamina.") == "They [has] speed and stamina."
  expect verbs_in("They wear 7 and 11.") == "They [wears] 7 and 11."
  expect verbs_in("She runs and I cheer and it helps.") == "She [run] and I cheer and it helps."
}

test "a word that's probably not the verb is left, but asked about" {
  expect verbs_in("She wins headers and duels.") == "She [win] headers and duels?."
  expect verbs_in("They have speed and grit.") == "They [has] speed and grit?."
  expect verbs_in("She tries hard and parents love it.") == "She [try] hard and parents? love it."
}

test "a later verb that's open to doubt is marked as a guess" {
  expect verbs_in("She makes runs and passes.") == "She [make] runs and passes?."
  expect verbs_in("They love to run and pass.") == "They [loves] to run and pass?."
  expect verbs_in("She is a kid who tries and listens.")
    == "She [are] a kid who tries and listens?."
  expect verbs_in("Maya runs when she can and never complains.")
    == "Maya runs when she can and never complains?."
  expect verbs_in("She scores when it counts and never brags.")
    == "She [score] when it counts and never [brag?]."
}
