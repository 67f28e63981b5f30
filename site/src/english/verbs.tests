const known: List<(Text, Text)> = [
  ("runs", "run"), ("passes", "pass"), ("tries", "try"), ("plays", "play"), ("goes", "go"),
  ("watches", "watch"), ("pushes", "push"), ("fixes", "fix"), ("loses", "lose"), ("uses", "use"),
  ("ties", "tie"), ("sees", "see"), ("buzzes", "buzz"), ("amazes", "amaze"), ("focuses", "focus"),
  ("is", "are"), ("wasn't", "weren't"), ("has", "have"), ("doesn't", "don't"), ("shoos", "shoo"),
  ("eyes", "eye"), ("assesses", "assess"), ("eases", "ease"), ("tiptoes", "tiptoe"),
]

test "either form of a verb gives both" {
  for (singular, plural) in known {
    expect conjugate(singular) == Verb { singular, plural }
    expect conjugate(plural) == Verb { singular, plural }
  }
}

test "both forms of a verb have one stem, which other verbs don't share" {
  for (singular, plural) in known {
    expect stem(singular) == stem(plural)
    expect known.count(other => stem(other.0) == stem(singular)) == 1
  }
}

type Letter = a | c | e | h | i | o | s | t | u | x | y | z

test "a made-up verb's forms have one stem too" (first: Letter, last: (Letter, Letter, Letter)) {
  verb = conjugate("b{first.name}{last.0.name}{last.1.name}{last.2.name}")
  expect stem(verb.singular) == stem(verb.plural)
}

test "a word isn't given a form that's really another word" {
  for key in ["hi", "ha", "doe", "dos", "haves", "y", "x", "etc", "mrs"] {
    expect conjugate(key) == Verb { singular: key, plural: key }
  }
}

// Spelling can't tell "buses" from "uses", or "quizzes" from "buzzes", so this has verbs with each
// ending that hisses, as a dictionary gives them.
const hissing = """
  quiz:quizzes whiz:whizzes buzz:buzzes fizz:fizzes jazz:jazzes razz:razzes blitz:blitzes
  waltz:waltzes amaze:amazes freeze:freezes seize:seizes size:sizes doze:dozes bronze:bronzes
  bus:buses gas:gases bias:biases focus:focuses refocus:refocuses chorus:choruses caucus:caucuses
  use:uses abuse:abuses fuse:fuses cause:causes chase:chases base:bases rise:rises sense:senses
  pass:passes fuss:fusses miss:misses box:boxes relax:relaxes push:pushes catch:catches ache:aches
  """

test "a verb that hisses is spelled rightly from either form, and the two count as one word" {
  for entry in hissing.words() {
    (plural, some(singular)) = entry.cut(':') else panic("it has both forms")
    expect [conjugate(singular), conjugate(plural)].all(verb => verb == Verb { singular, plural })
    expect stem(singular) == stem(plural)
  }
}

test "a verb's other accepted spelling counts as the same word" {
  for (other, plural) in [("busses", "bus"), ("gasses", "gas"), ("focusses", "focus")] {
    expect conjugate(other).plural == plural and stem(other) == stem(plural)
  }

  expect conjugate("whizz").singular == "whizzes" and stem("whizz") == stem("whiz")
}

// Answers are saved under their sentences' stems.
test "the stems of other words stay as they were saved" {
  expect ["buzzes", "amazes", "blitz", "buses", "quizzes", "whizzes"].map(key => stem(key))
    == ["buzz", "amaz", "blitz", "bu", "quizz", "whizz"]
}
