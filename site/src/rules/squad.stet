// Everything that's saved: the players, their notes, what goes round those, and the coach's labels.

import json { Json }
import ../english/names { Cast }
import ../english/person { Person }
import ../english/words
import ./bookends { Bookends }
import ./kinds { Kind }
import ./note { Note }

// Siblings are the players who have the same `family`.
pub data Player { person: Person, family: Int, note: Note = Note {} }
pub Player is Json

pub fn Player.id(self) -> Int { @person.id }

pub fn are_siblings(one: Player, other: Player) -> Bool {
  one.id() != other.id() and one.family == other.family
}

pub type Squad {
  pub team: Text = "",
  pub sign_off: Text = "",
  pub bookends: Bookends = Bookends {},
  pub is_sample: Bool = false,
  pub readonly players: List<Player> = [],
  // Players who were removed, whose names may still be in other notes.
  departed: List<Person> = [],
  // The kinds that the coach has given to sentences, by their wording.
  pub labels: Map<Text, Kind> = Map(),
  // This numbers both players and families.
  next_id: Int = 1,
}
  claim every player in @players { player.id() < @next_id and player.family < @next_id }
  // allow(slow-guard): A squad has a few dozen players at most.
  claim every later in 0..@players.size {
    every earlier in 0..later { @players[earlier].id() != @players[later].id() }
  }

pub Squad is Json

pub fn Squad.new() -> Squad { Squad {} }

// Every field of a squad has a default, so any JSON object would pass for an empty one.
data Listed { players: List<Player> }
Listed is Json

// None for a text that isn't a squad, such as one that has no list of players.
pub fn Squad.from_saved(text: Str) -> Squad? {
  if json.try_decode<Listed>(text) is none { none } else { json.try_decode<Squad>(text) }
}

pub fn Squad.player(self, id: Int) -> read Player? {
  @players.first_where(player => player.id() == id)
}

pub fn Squad.cast(self) -> Cast { Cast(@players.map(player => player.person) + @departed) }

pub fn Squad.siblings_of(self, player: Player) -> List<Int> {
  @players.filter_map(other => if are_siblings(player, other) { other.id() } else { none })
}

// A first name, with the surname if a teammate has that name too.
pub fn Squad.name_of(self, id: Int) -> Text {
  person =
    @player(id)?.person else @departed.first_where(person => person.id == id) else return "someone"
  is_shared = @players.any(other => other.id() != id and other.person.name == person.name)
  person.called(if is_shared { :full } else { :first })
}

// Adds someone under a new id, as the sibling of anyone who has their surname.
pub fn Squad.add(edit self, person: Person) -> ignorable Int {
  id = @next_id
  family = @players.first_where(other => share_surname(other.person, person))?.family else id
  @next_id += 1
  @players.push(Player { person: Person { ..person, id }, family })
  id
}

fn share_surname(one: Person, other: Person) -> Bool {
  not one.surname.is_empty() and words.key_of(one.surname) == words.key_of(other.surname)
}

pub fn Squad.remove(edit self, id: Int) {
  at = @players.find_where(player => player.id() == id) else return
  @departed.push(@players.remove(at).person)
}

pub fn Squad.write(edit self, id: Int, note: Note) {
  // Writing one child's note never touches another's.
  claim @players.size == (old @players).size
  claim every at, before in old @players {
    @players[at] == if before.id() == id { Player { ..before, note } } else { before }
  }

  at = @players.find_where(player => player.id() == id) else return
  @players[at].note = note
}

pub fn Squad.set_person(edit self, person: Person) {
  at = @players.find_where(player => player.id() == person.id) else return
  @players[at].person = person
}

// Moves a player into a teammate's family, or else into one of their own.
pub fn Squad.set_sibling(edit self, id: Int, sibling: Int?) {
  at = @players.find_where(player => player.id() == id) else return
  family = @players.first_where(player => player.id() == sibling)?.family else @next_id
  @next_id += 1
  @players[at].family = family
}
