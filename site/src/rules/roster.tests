fn listed(text: Str) -> List<Text> {
  read_roster(text)
    .map(person => "{person.name}|{person.nickname}|{person.surname}|{person.pronouns.name}")
}

expect listed("Maya Okafor, she\n\nLeo (He/Him)\r\nSam")
  == ["Maya||Okafor|she", "Leo|||he", "Sam|||they"]

expect listed("7. Maximilian \"Max\" de Vries\the") == ["Maximilian|Max|de Vries|he"]
expect listed("Lily He\nLily He she") == ["Lily||He|they", "Lily||He|she"]
expect listed("Ana, she, Ben, 9, Cy") == ["Ana|||she", "Ben|||they", "Cy|||they"]
expect listed("Ana\nhe\n---\n12") == ["Ana|||they"]

test "a list from a web page or a form gives each child once, with the right name" {
  expect listed("Maya\u{a0}Okafor,\u{a0}she") == ["Maya||Okafor|she"]
  expect listed("Maya Okafor (she, her)\nLeo Park: he / him")
    == ["Maya||Okafor|she", "Leo||Park|he"]
  expect listed("Max \"Big Mac\" Weber") == ["Max|Big Mac|Weber|they"]
}

test "every player who's read has a name" (text: Text) {
  expect read_roster(text).all(person => has_letter(person.name))
}
