const known: List<(Text, Text)> = [
  ("runs", "run"), ("passes", "pass"), ("tries", "try"), ("plays", "play"), ("goes", "go"),
  ("watches", "watch"), ("pushes", "push"), ("fixes", "fix"), ("loses", "lose"), ("uses", "use"),
  ("ties", "tie"), ("sees", "see"), ("buzzes", "buzz"), ("amazes", "amaze"), ("focuses", "focus"),
  ("is", "are"), ("wasn't", "weren't"), ("has", "have"), ("doesn't", "don't"), ("shoos", "shoo"),
  ("eyes", "eye"), ("assesses", "assess"), ("eases", "ease"), ("tiptoes", "tiptoe"),
]

test "either form of a verb gives both" {
  for (singular, plural) in known {
    expect conjugate(singular) == Verb { singular, plural }
    expect conjugate(plural) == Verb { singular, plural }
  }
}

test "both forms of a verb have one stem, which other verbs don't share" {
  for (singular, plural) in known {
    expect stem(singular) == stem(plural)
    expect known.count(other => stem(other.0) == stem(singular)) == 1
  }
}

type Letter = a | c | e | h | i | o | s | t | u | x | y | z

test "a made-up verb's forms have one stem too" (first: Letter, last: (Letter, Letter, Letter)) {
  verb = conjugate("b{first.name}{last.0.name}{last.1.name}{last.2.name}")
  expect stem(verb.singular) == stem(verb.plural)
}

test "a word isn't given a form that's really another word" {
  for key in ["hi", "ha", "doe", "dos", "haves", "y", "x", "etc", "mrs"] {
    expect conjugate(key) == Verb { singular: key, plural: key }
  }
}
