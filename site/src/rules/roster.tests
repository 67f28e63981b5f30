import ../english/pronouns { form_of }
import ../testing/picking { pick }

fn listed(text: Str) -> List<Text> {
  read_roster(text)
    .map(person => "{person.name}|{person.nickname}|{person.surname}|{person.pronouns.name}")
}

expect listed("Maya Okafor, she\n\nLeo (He/Him)\r\nSam")
  == ["Maya||Okafor|she", "Leo|||he", "Sam|||they"]

expect listed("7. Maximilian \"Max\" de Vries\the") == ["Maximilian|Max|de Vries|he"]
expect listed("Lily He\nLily He she") == ["Lily||He|they", "Lily||He|she"]
expect listed("Ana, she, Ben, 9, Cy") == ["Ana|||she", "Ben|||they", "Cy|||they"]
expect listed("Ana\nhe\n---\n12") == ["Ana|||they"]

test "a list from a web page or a form gives each child once, with the right name" {
  expect listed("Maya\u{a0}Okafor,\u{a0}she") == ["Maya||Okafor|she"]
  expect listed("Maya Okafor (she, her)\nLeo Park: he / him")
    == ["Maya||Okafor|she", "Leo||Park|he"]
  expect listed("Max \"Big Mac\" Weber") == ["Max|Big Mac|Weber|they"]
}

test "every player who's read has a name" (text: Text) {
  expect read_roster(text).all(person => has_letter(person.name))
}

test "a player reads back the same however their line is written" (
  set: Pronouns,
  picks: (u8, u8, u8, u8, u8, u8),
) {
  (subject, object) = (form_of(set, :subject), form_of(set, :object))
  number = pick(["", "7. ", "7.", "#7 ", "7) ", "- ", "• "], picks.0)
  nickname = pick(["", "Mac", "Big Mac"], picks.1)
  surname = pick(["", "Weber", "de la Cruz", "Jr."], picks.2)
  stated = pick(
    [subject, "{subject}.", "{subject}/{object}", "{subject} / {object}", "{subject}, {object}"],
    picks.3,
  )

  quoted = if nickname.is_empty() { "" } else { "“{nickname}”" }
  ending = pick([" {stated}", ", {stated}", " ({stated})", ": {stated}", " - {stated}"], picks.4)
  line = "{number}Max {quoted} {surname}".trim() + ending
  expect listed(line.replace(" ", pick([" ", "\t", "\u{a0}", "  "], picks.5)))
    == ["Max|{nickname}|{surname}|{set.name}"]
}
