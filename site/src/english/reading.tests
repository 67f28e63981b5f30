import ../testing/examples { cast, leo, maya, sam }
import ../testing/picking { picked_text }
import ./corpus { outcomes, version }
import ./lexicon
import ./words { Sense }

fn describe(sense: Sense, shows_role: Bool) -> Text {
  match sense {
    :pronoun(_, role) if shows_role => role.name
    :pronoun(:player(id), _) => cast().person(id)?.name else "?"
    :pronoun(:outsider, _) => "other"
    :pronoun(:several, _) => "several"
    else => "nobody"
  }
}

// Each pronoun's candidates, with the likeliest first.
fn pronouns_in(text: Str, owner: Person, shows_role: Bool = false) -> Text {
  all = read_text(text, owner, cast()).flatten().filter(word => word.sense is :pronoun(_, _))
  all
    .map(word => {
      var found = Set.of([describe(word.sense, shows_role)])
      for sense in word.other_senses { found.add(describe(sense, shows_role)) }
      found.keys().join("/")
    })
    .join(" ")
}

fn role_of(text: Str, owner: Person = maya) -> Text { pronouns_in(text, owner, shows_role: true) }

test "her is told to be an object or a possessive, or has the likelier role first" {
  for text in ["I thank her.", "I gave her the armband."] { expect role_of(text) == "object" }
  expect role_of("Her smile helps.") == "possessive"
  expect role_of("It was her very best.") == "possessive"

  for text in [
    "Pass to her in space.",
    "It was fun to watch her play.",
    "That makes her special.",
    "We rely on her completely.",
    "I saw her grow.",
  ] {
    expect role_of(text) == "object/possessive"
  }

  for text in [
    "I love her left foot.",
    "It made her first goal.",
    "It helps her team.",
    "We need her never-say-die spirit.",
  ] {
    expect role_of(text) == "possessive/object"
  }

  expect role_of("I hope to see her next season.") == "object/possessive"
  expect role_of("Watch her passing.") == "possessive/object"
}

test "his is told to have a noun or to stand alone" {
  expect role_of("His pace made the day his.", owner: leo) == "possessive standalone"
  expect role_of("The spot is his to lose, on his every run.", owner: leo)
    == "standalone possessive"
}

test "a pronoun that fits just one person means that person" {
  expect pronouns_in("Maya set up Leo for his goal, and she cheered him.", maya) == "Leo Maya Leo"
  expect pronouns_in("Maya found Leo. He scored. He thanked her.", maya) == "Leo Leo Maya"
  expect pronouns_in("After his injury, Leo leaned on her.", maya) == "Leo Maya"
  expect pronouns_in("Sam runs hard and they never tire.", sam) == "Sam"
  expect pronouns_in("Her dad said he was proud.", maya) == "Maya other"
  expect pronouns_in("She beats defenders before they move.", maya) == "Maya other"
  expect pronouns_in("Maya is quick. He never tires.", maya) == "nobody"
}

test "a pronoun that fits two people keeps both" {
  expect pronouns_in("Maya found Ava and she scored.", maya) == "Maya/Ava"
  expect pronouns_in("Maya found Ava and hugged her.", maya) == "Ava/Maya"
  expect pronouns_in("When Ava lost her boot, Maya helped.", maya) == "Ava/Maya"
  expect pronouns_in("James found Leo and he scored.", maya) == "Leo/James"
  expect pronouns_in("Maya found Ava. She scored.", maya) == "Maya/Ava"
  expect pronouns_in("Sam finds teammates and cheers them on.", sam) == "other/Sam"
  expect pronouns_in("Sam and Leo know they are a wall.", sam) == "other/Sam"
}

test "a pronoun that's there on purpose isn't the owner's" {
  sentences = read_text("Maya found Ava and she scored.", maya, cast(), on_purpose: [
    Mark { start: 19, key: "she" },
  ])
  expect sentences[0][4].sense == :pronoun(:player(4), :subject)
  expect sentences[0][4].other_senses.is_empty()
}

test "reading loses nothing" (text: Text) {
  expect words.joined(read_text(text, maya, cast()).flatten()) == text
}

// Each is about somebody other than Maya, with [a|b] for "she" and for "they".
const asides: List<Text> = [
  " [She|They] scored.",
  " [She|They] scored [her|their] first goal.",
  " [Her|Their] smile said that [she was|they were] proud.",
  " I told [her|them] that the day was [hers|theirs].",
]

type Asides = List<u8> where it.size <= 3

test "somebody who's been brought up can keep their pronouns for as long as the note goes on about them" (
  picks: Asides,
) {
  about = picked_text(asides, picks)
  for (owner, side, opening) in [
    (maya, 0, "I thank Ava."),
    (maya, 0, "Maya set up Ava."),
    (maya, 0, "Grandma came along."),
    (maya, 0, "Maya's sister came along."),
    (sam, 1, "Sam set up Zoë-May."),
    (sam, 1, "The twins came along."),
  ] {
    rest = version(about, side)
    expect outcomes("{opening}{rest}", owner, leo).has("{opening.replace(owner.name, "Leo")}{rest}")
  }
}

test "a doubt ends with the owner's name, or with the paragraph" {
  expect pronouns_in("Maya found Ava. She scored. She smiled.", maya) == "Maya/Ava Maya/Ava"
  expect pronouns_in("Maya found Ava. She scored. Maya smiled. She ran.", maya) == "Maya/Ava Maya"
  expect pronouns_in("Maya found Ava. She scored.\nShe ran.", maya) == "Maya/Ava Maya"
  expect pronouns_in("Sam takes corners. They never tire.", sam) == "Sam"
}

test "her can be an object whatever verb, time or title comes next" {
  for verb in lexicon.verbs.keys() + lexicon.verbs_or_nouns.keys() + ["zork"] {
    expect role_of("Coaching her {verbs.conjugate(verb).singular} me a lot.").contains("object")
  }

  for verb in lexicon.irregular_pasts.keys() + ["spurred", "zorked"] {
    expect role_of("Having her {verb} the team on.").contains("object")
  }

  for lead in ["I saw", "We missed", "We will need", "I spoke to"] {
    for time in ["yesterday", "tomorrow", "tonight", "Monday", "Saturday", "Sunday"] {
      expect role_of("{lead} her {time}.").contains("object")
    }
  }

  for lead in ["I made", "We named", "The team voted", "We are making", "I picked"] {
    for title in ["captain", "goalie", "MVP", "Player of the Week"] {
      expect role_of("{lead} her {title}.").contains("object")
    }
  }
}

test "a doubt over a plural goes on in the same way, and starts nowhere else" {
  for (text, expected) in [
    ("Sam found Leo. They click. They win.", "Sam/several Sam/several"),
    ("Sam found Leo. They click.\nThey win.", "Sam/several Sam"),
    ("Sam found Leo. Sam knows they click.", "Sam/several"),
    ("Sam found Leo. Sam smiled. They click.", "Sam"),
    ("They all love Sam. They smile.", "several/Sam Sam"),
    ("Sam found Leo and they scored.", "Sam"),
    ("Sam joined in April. They click.", "Sam"),
  ] {
    expect pronouns_in(text, sam) == expected
  }

  expect pronouns_in("Maya found Leo. She ran. I thank her each day.", maya) == "Maya Maya"
  expect pronouns_in("Maya found Sam. They click.", maya) == "Sam/several"
  expect pronouns_in("They all love Maya.", maya) == "nobody/several"
}
