// Who a pronoun could mean. referents.stet goes on to say which of them is likeliest.

import ./mention { Mention }
import ./outsiders { names_outsider }
import ./person { Person }
import ./referents { is_teammate_in }
import ./roles
import ./sentences
import ./words { Who, Word, key_at }

pub data Candidates {
  fits_owner: Bool,
  rivals: List<Who>,          // Those whom the wording points to, with the nearest first.
  teammates: List<Who>,       // Each whom it fits, and who's named in either sentence.
  has_unfamiliar_name: Bool,  // It follows a word that could be an outsider's name.
}

// There's always a rival if the pronoun doesn't fit the owner.
pub fn Candidates.new(mention: Mention) -> Candidates {
  claim has_teammates_near(result.teammates, mention)

  fits_owner = mention.set == mention.owner.pronouns and not mention.is_on_purpose()
  by_name = teammates_among(named_in(mention.sentence) + named_in(mention.previous), mention)
  by_surname =
    teammates_among(surnamed_in(mention.sentence) + surnamed_in(mention.previous), mention)
  var rivals = rivals_for(mention)
  if rivals.is_empty() and not fits_owner { rivals = last_resort(mention, by_name) }

  Candidates {
    fits_owner,
    rivals,
    teammates: by_name + by_surname,
    has_unfamiliar_name: outsiders.follows_unfamiliar_name(mention),
  }
}

// They include each teammate whom the pronoun fits, and who's named in either sentence.
pub spec fn has_teammates_near(people: [Who], mention: Mention) -> Bool {
  every id: Int {
    if is_teammate_in(mention.sentence, id, mention.set, mention.owner, mention.cast)
        or is_teammate_in(mention.previous, id, mention.set, mention.owner, mention.cast) {
      people.has(:player(id))
    }
  }
}

// Those of these players whom the pronoun fits, apart from the owner.
fn teammates_among(ids: [Int], mention: Mention) -> List<Who> {
  ids
    .filter(id => id != mention.owner.id and mention.cast.person(id)?.pronouns == mention.set)
    .map(id => Who.player(id))
}

// The players whose first name, full name or nickname is in the passage.
fn named_in(passage: [Word]) -> List<Int> {
  claim every word in passage {
    if word.sense is :name(id, :first | :full | :nickname | :familiar) { result.has(id) }
  }

  passage.filter(word => word.sense is :name(_, _)).flat_map(players_in)
}

// A surname with no title is read as an ordinary word first, but "Ito got hurt" may be about June.
fn surnamed_in(passage: [Word]) -> List<Int> {
  passage
    .filter(word => word.sense == :plain and word.could_be_name())
    .flat_map(word => word.other_senses)
    .filter_map(sense => if sense is :name(id, :surname) { id } else { none })
}

// Those who have a name or a pronoun in the passage, from its end back to its start.
fn teammates_last_mentioned(passage: [Word], mention: Mention) -> List<Who> {
  teammates_among(Set.of(passage.reversed().flat_map(players_in)).keys(), mention)
}

// The nearest people whom the pronoun fits, other than the owner.
fn rivals_for(mention: Mention) -> List<Who> {
  var rivals = teammates_last_mentioned(mention.before(), mention)

  // In "everyone around them", "them" is whoever is in the middle.
  before_crowd =
    mention.at - (if roles.follows_crowd(mention.sentence, mention.at) { 2 } else { 0 })
  if names_outsider(mention.sentence[..before_crowd], mention) { rivals.push(:outsider) }
  if not rivals.is_empty() or mention.before().any(word => is_surely(word, mention.owner)) {
    return rivals
  }

  // The name comes later in "After his injury, Leo came back."
  rest = mention.sentence[mention.at..]
  if mention.at > 0 and rest.find_where(word => word.key == ",") is some(comma) {
    rivals = teammates_last_mentioned(rest[comma..].first_items(2), mention)
  }

  if rivals.is_empty() { rivals_from_previous(mention) } else { rivals }
}

fn rivals_from_previous(mention: Mention) -> List<Who> {
  previous = mention.previous
  var rivals = Set.of(teammates_last_mentioned(previous, mention))
  if mention.set != mention.owner.pronouns { return rivals.keys() }

  // As in "Her mom came along" and "Maya's mom came along".
  body = previous[sentences.body_start(previous)..]
  subject = body.first_items(if key_at(body, 1) == "'s" { 3 } else { 2 })
  if names_outsider(subject, mention) { rivals.add(:outsider) }

  // A doubt goes on from pronoun to pronoun, until the paragraph ends.
  if mention.continues_paragraph() {
    for word in previous {
      if player_in(word) != mention.owner.id { continue }
      for who in others_meant(word) { rivals.add(who) }
    }
  }

  rivals.keys()
}

// Whom a pronoun means if it fits neither the owner nor anybody near it.
fn last_resort(mention: Mention, named: [Who]) -> List<Who> {
  later = teammates_last_mentioned(mention.sentence, mention)
  if not later.is_empty() { return later }
  if mention.is_on_purpose() or names_outsider(mention.previous, mention) { return [:outsider] }
  if named.first() is some(teammate) { [teammate, :outsider] } else { [:unclaimed] }
}

fn is_surely(word: Word, person: Person) -> Bool {
  player_in(word) == person.id and others_meant(word).is_empty()
}

// Whom a pronoun could mean, besides the likeliest. plural_they.stet tracks its own doubts.
fn others_meant(word: Word) -> List<Who> {
  :pronoun(likeliest, _) = word.sense else return []
  word.other_senses.filter_map(
    sense => if sense is :pronoun(who, _) and who != likeliest and who != :several {
      who
    } else {
      none
    }
  )
}

// The player whom a name or a pronoun means. A surname means a whole family.
pub fn player_in(word: Word) -> Int? {
  match word.sense {
    :name(_, form) if form.is_family() => none
    :name(id, _) | :pronoun(:player(id), _) => id
    else => none
  }
}

// The same, and then anyone else whom a name could mean.
fn players_in(word: Word) -> List<Int> {
  claim if word.sense is :name(id, :first | :full | :nickname | :familiar) { result.has(id) }

  first = player_in(word) else return []
  [first] + word.other_senses.filter_map(sense => if sense is :name(id, _) { id } else { none })
}
