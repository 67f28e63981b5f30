import ../testing/examples { ava, james, leo, maya, sam }

fn squad_of(people: [Person]) -> Squad {
  var squad = Squad()
  for person in people { squad.add(person) }
  squad
}

fn siblings(squad: Squad) -> List<List<Int>> {
  squad.players.map(player => squad.siblings_of(player))
}

test "a shared surname makes siblings, and the coach can say otherwise" {
  var squad = squad_of([maya, leo, ava, sam, james])
  expect siblings(squad) == [[3], [], [1], [], []]
  squad.set_sibling(2, 3)
  squad.set_sibling(1, none)
  expect siblings(squad) == [[], [3], [2], [], []]
}

test "a player who has left is still known by name" {
  var squad = squad_of([maya, leo])
  squad.remove(2)
  expect squad.players.size == 1 and squad.name_of(2) == "Leo"
  expect squad.cast().person(2)?.name == "Leo"
}

test "two players with one name are told apart" {
  squad = squad_of([maya, Person { ..leo, name: "Maya" }])
  expect [squad.name_of(1), squad.name_of(2)] == ["Maya Okafor", "Maya Park"]
}

test "no text reads as a squad unless it has a list of players" (
  sample: json.Sample,
  left_out: u8,
) {
  fields: List<Text> = [
    `"team":"Otters"`, `"labels":{}`, `"next_id":9`, `"departed":[]`, `"Players":[]`,
    `"notes":{"players":[]}`, `"other":` + json.encode(sample.tree()),
  ]
  var kept = List<Text>()
  for at, field in fields {
    if (left_out >> at) & 1 == 0 { kept.push(field) }
  }

  expect squad_with_fields(kept) is none
  for players in [`"players":null`, `"players":{}`, `"players":"Maya"`] {
    expect squad_with_fields(kept + [Text(players)]) is none
  }

  expect squad_with_fields(kept + [Text(`"players":[]`)]) is not none
}

fn squad_with_fields(fields: [Text]) -> Squad? { Squad.from_saved("\{{fields.join(",")}}") }

test "what's on purpose is read and saved under the names that older saves have" {
  note = `{"text":"Hi Leo","deliberate":[{"start":3,"key":"leo"}]}`
  piece = `{"filling":{"fixed":"Leo"},"space":"","is_deliberate":true}`
  person = `{"id":1,"name":"Maya","pronouns":"she"}`
  squad = squad_with_fields([
    `"players":[{"person":` + person + `,"family":1,"note":` + note + `}]`,
    `"bookends":{"closing":{"template":{"pieces":[` + piece + `]}}}`,
    `"next_id":2`,
  ]) else panic("it's a squad")
  expect squad.players[0].note.on_purpose == [words.Mark { start: 3, key: "leo" }]
  expect squad.bookends.closing.template.pieces[0].is_on_purpose
  expect json.encode(squad).contains(note) and json.encode(squad).contains(piece)
}
