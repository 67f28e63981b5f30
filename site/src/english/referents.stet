// Works out whom each pronoun means. It's the note's owner unless the pronouns don't fit, or
// somebody else nearby fits too. Then every candidate is kept, with the likeliest first.

import ./agreement { is_marked }
import ./classes { is_name }
import ./lexicon
import ./names { Cast }
import ./person { Person }
import ./pronouns { Pronouns, Role }
import ./roles
import ./sentences
import ./verbs
import ./words { Sense, Who, Word, key_at }

pub fn mark_pronouns(edit sentence: List<Word>, previous: [Word], owner: Person, cast: Cast) {
  claim is_marked(sentence, old sentence)
  claim every at, word in old sentence {
    pronouns.pronoun_of(word.key) is not none or sentence[at] == word
  }

  claim heeds_teammates(sentence, previous, owner, cast)

  for at in 0..sentence.size {
    invariant every each, word in old sentence {
      if word.sense is :name(_, _) or sentence[each].sense is :name(_, _) { sentence[each] == word }
    }

    invariant every done in 0..at {
      may_mean_teammates(sentence[done], old sentence, previous, owner, cast)
    }

    if is_name(sentence, at) { continue }
    (set, usual_role) = pronouns.pronoun_of(sentence[at].key) else continue
    possible_roles = roles.roles_at(sentence, at, usual_role)
    role = possible_roles[0]
    mention = Mention { sentence, at, previous, set, role }
    people = everyone_meant(mention, owner, cast)

    senses = possible_roles.flat_map(each => people.map(who => Sense.pronoun(who, each)))
    (sentence[at].sense, sentence[at].other_senses) = (senses[0], senses[1..].list())
  }
}

// Each pronoun can mean any teammate whom it fits, and who's named in either sentence.
pub spec fn heeds_teammates(sentence: [Word], previous: [Word], owner: Person, cast: Cast) -> Bool {
  every word in sentence { may_mean_teammates(word, sentence, previous, owner, cast) }
}

spec fn may_mean_teammates(
  word: Word,
  sentence: [Word],
  previous: [Word],
  owner: Person,
  cast: Cast,
) -> Bool {
  :pronoun(_, role) = word.sense else return true
  (set, _) = pronouns.pronoun_of(word.key) else return true
  every id: Int {
    if is_teammate_in(sentence, id, set, owner, cast)
        or is_teammate_in(previous, id, set, owner, cast) {
      words.has_sense(word, :pronoun(:player(id), role))
    }
  }
}

// The passage names this player, who has these pronouns and isn't the owner.
pub spec fn is_teammate_in(
  passage: [Word],
  id: Int,
  set: Pronouns,
  owner: Person,
  cast: Cast,
) -> Bool {
  id != owner.id and cast.person(id)?.pronouns == set and any word in passage {
    word.sense is :name(named, :first | :full | :nickname | :familiar) and named == id
  }
}

// The one that comes before the next. A row of dashes doesn't count.
pub fn last_sentence(done: [List<Word>]) -> [Word] {
  at = done.find_last_where(sentence => sentence.any(word => word.is_spoken())) else return []
  done[at]
}

// A pronoun, and the words around it.
data Mention { sentence: [Word], at: Int, previous: [Word], set: Pronouns, role: Role }

fn Mention.before(self) -> [Word] { @sentence[..@at] }

fn Mention.continues_paragraph(self) -> Bool { @previous.last()?.space.has('\n') == false }

// A guess decides who comes first, but never leaves out somebody who's named nearby.
fn everyone_meant(mention: Mention, owner: Person, cast: Cast) -> List<Who> {
  claim every id: Int {
    if is_teammate_in(mention.sentence, id, mention.set, owner, cast)
        or is_teammate_in(mention.previous, id, mention.set, owner, cast) {
      result.has(:player(id))
    }
  }

  named = teammates_named(mention.sentence, mention.set, owner, cast)
    + teammates_named(mention.previous, mention.set, owner, cast)
  var people = candidates(mention, owner, cast)
  if people == [Who.unclaimed] and not named.is_empty() { people = [named[0], :outsider] }

  nearby = named + teammates_by_surname(mention, owner, cast)
  for at, who in nearby {
    invariant every done in nearby[..at] { people.has(done) }

    if not people.has(who) { people.push(who) }
  }

  people = with_several(people, mention, owner)
  if follows_stranger(mention) and not people.has(:outsider) { people.push(:outsider) }
  people
}

fn teammates_named(passage: [Word], set: Pronouns, owner: Person, cast: Cast) -> List<Who> {
  claim every id: Int {
    if is_teammate_in(passage, id, set, owner, cast) { result.has(:player(id)) }
  }

  ids = passage.filter(word => word.sense is :name(_, _)).flat_map(players_in)
  prove every id: Int {
    if is_teammate_in(passage, id, set, owner, cast) { ids.has(id) }
  }

  ids.filter(id => id != owner.id and cast.person(id)?.pronouns == set).map(id => Who.player(id))
}

// A surname with no title is read as an ordinary word first, but "Ito got hurt" may be about June.
fn teammates_by_surname(mention: Mention, owner: Person, cast: Cast) -> List<Who> {
  [mention.sentence, mention.previous]
    .flat_map(passage => passage.filter(word => word.sense == :plain and word.could_be_name()))
    .flat_map(word => word.other_senses)
    .filter_map(sense => if sense is :name(id, :surname) { id } else { none })
    .filter(id => id != owner.id and cast.person(id)?.pronouns == mention.set)
    .map(id => Who.player(id))
}

// As in "His coach Dan says he is ready." The first word has a capital whatever it is.
fn follows_stranger(mention: Mention) -> Bool {
  before = mention.sentence[sentences.body_start(mention.sentence)..mention.at]
  first = before.find_where(word => word.is_spoken()) else return false
  any at in first + 1..before.size {
    before[at].is_capitalized() and not is_name(before, at) and could_be_stranger(before[at].key)
  }
}

fn could_be_stranger(key: Str) -> Bool {
  if lexicon.dates.has(key) { return false }
  lexicon.everyday_names.has(key) or not classes.is_listed(key)
}

fn candidates(mention: Mention, owner: Person, cast: Cast) -> List<Who> {
  me = Who.player(owner.id)
  rivals = rivals_for(mention, owner, cast)
  if mention.set == owner.pronouns and not mention.sentence[mention.at].is_on_purpose {
    return if rivals.first() is some(rival) and prefers_rival(mention, rival, me) {
      rivals + [me]
    } else {
      [me] + rivals
    }
  }

  if not rivals.is_empty() { return rivals }
  named_later = teammates_in(mention.sentence, mention.set, owner, cast)
  if named_later.is_empty() { [unknown(mention)] } else { named_later }
}

// Adds the plural reading of a "they", unless it can already be kept as somebody else's.
fn with_several(take people: List<Who>, mention: Mention, owner: Person) -> List<Who> {
  claim every who in old people { result.has(who) }

  if mention.set != :they or people.has(:outsider) { return people }

  is_counted = has_count(mention.sentence, mention.at)
  if is_counted and people == [Who.player(owner.id)] { return [Who.several] + people }

  // A pronoun that fits nobody becomes the owner's when it's mended.
  player = if people[0] is :player(id) { id } else { owner.id }
  follows_teammate = mention.previous.any(word => names_other_than(word, player))
  if is_counted or follows_teammate or follows_several(mention, player) { people.push(:several) }
  people
}

// As in "they all", "them both" and "each of them".
fn has_count(sentence: [Word], at: Int) -> Bool {
  key = sentence[at].key
  (key is "they" | "them" and is_count(key_at(sentence, at + 1)))
    or (key == "them" and key_at(sentence, at - 1) == "of" and is_count(key_at(sentence, at - 2)))
}

fn is_count(key: Str) -> Bool { key is "all" | "both" | "each" }

fn names_other_than(word: Word, player: Int) -> Bool {
  word.sense is :name(_, _) and word.senses().any(sense => sense is :name(id, _) and id != player)
}

// This doubt too goes on from pronoun to pronoun, until the player is named or the paragraph ends.
fn follows_several(mention: Mention, player: Int) -> Bool {
  ends_on_several(mention.before(), player)
    else (mention.continues_paragraph() and ends_on_several(mention.previous, player) == true)
}

// None if the passage has neither such a pronoun nor the player's name.
fn ends_on_several(passage: [Word], player: Int) -> Bool? {
  for word in reverse passage {
    if word.sense is :name(id, _) and id == player { return false }
    if word.sense is :pronoun(_, role) and word.senses().has(:pronoun(:several, role)) {
      return true
    }
  }

  none
}

fn unknown(mention: Mention) -> Who {
  is_explained =
    mention.sentence[mention.at].is_on_purpose or names_outsider(mention.previous, mention)
  if is_explained { :outsider } else { :unclaimed }
}

// Everybody other than the owner whom the pronoun could mean.
fn rivals_for(mention: Mention, owner: Person, cast: Cast) -> List<Who> {
  var rivals = teammates_in(mention.before(), mention.set, owner, cast)

  // In "everyone around them", "them" is whoever is in the middle.
  before_crowd =
    mention.at - (if roles.follows_crowd(mention.sentence, mention.at) { 2 } else { 0 })
  if names_outsider(mention.sentence[..before_crowd], mention) { rivals.push(:outsider) }
  if not rivals.is_empty() or mention.before().any(word => is_surely(word, owner)) { return rivals }

  // The name comes later in "After his injury, Leo came back."
  rest = mention.sentence[mention.at..]
  if mention.at > 0 and rest.find_where(word => word.key == ",") is some(comma) {
    rivals = teammates_in(rest[comma..].first_items(2), mention.set, owner, cast)
  }

  if rivals.is_empty() { rivals_from_previous(mention, owner, cast) } else { rivals }
}

fn rivals_from_previous(mention: Mention, owner: Person, cast: Cast) -> List<Who> {
  previous = mention.previous
  var rivals = Set.of(teammates_in(previous, mention.set, owner, cast))
  if mention.set != owner.pronouns { return rivals.keys() }

  // As in "Her mom came along" and "Maya's mom came along".
  body = previous[sentences.body_start(previous)..]
  subject = body.first_items(if key_at(body, 1) == "'s" { 3 } else { 2 })
  if names_outsider(subject, mention) { rivals.add(:outsider) }

  // A doubt goes on from pronoun to pronoun, until the paragraph ends.
  if mention.continues_paragraph() {
    for word in previous {
      if player_in(word) != owner.id { continue }
      for who in others_meant(word) { rivals.add(who) }
    }
  }

  rivals.keys()
}

fn is_surely(word: Word, person: Person) -> Bool {
  player_in(word) == person.id and others_meant(word).is_empty()
}

// Whom a pronoun could mean, besides the likeliest. `with_several` keeps track of its own doubts.
fn others_meant(word: Word) -> List<Who> {
  :pronoun(likeliest, _) = word.sense else return []
  word.other_senses.filter_map(
    sense => if sense is :pronoun(who, _) and who != likeliest and who != :several {
      who
    } else {
      none
    }
  )
}

// The player whom a name or a pronoun means. A surname means a whole family.
fn player_in(word: Word) -> Int? {
  match word.sense {
    :name(_, form) if form.is_family() => none
    :name(id, _) | :pronoun(:player(id), _) => id
    else => none
  }
}

// The same, and then anyone else whom a name could mean.
fn players_in(word: Word) -> List<Int> {
  claim if word.sense is :name(id, :first | :full | :nickname | :familiar) { result.has(id) }

  first = player_in(word) else return []
  [first] + word.other_senses.filter_map(sense => if sense is :name(id, _) { id } else { none })
}

// The teammates in these words who have these pronouns, from the last that's mentioned.
fn teammates_in(passage: [Word], set: Pronouns, owner: Person, cast: Cast) -> List<Who> {
  ids = Set.of(passage.reversed().flat_map(players_in)).keys()
  ids.filter(id => id != owner.id and cast.person(id)?.pronouns == set).map(id => Who.player(id))
}

fn names_outsider(passage: [Word], mention: Mention) -> Bool {
  if mention.set == :they and names_a_pair(passage) { return true }
  any at in 0..passage.size {
    (passage[at].sense == :plain and is_outsider(passage, at, mention))
      or (passage[at].sense is :name(_, :plural) and mention.set == :they)
  }
}

fn is_outsider(passage: [Word], at: Int, mention: Mention) -> Bool {
  (key, before) = (key_at(passage, at), key_at(passage, at - 1))

  // "The keeper" is somebody else, but "our keeper" and "a great teammate" are the owner.
  if lexicon.positions.has(key) {
    return before is "the" | "their" | "other" or key == "coach" and passage[at].is_capitalized()
  }

  if lexicon.strangers.has(key) {
    return before is "a" | "an" | "the" | "any" | "his" | "her" | "their"
  }

  match mention.set {
    :she => lexicon.women.has(key)
    :he => lexicon.men.has(key)
    :they =>
      lexicon.groups.has(key) or (mention.role != :possessive and is_plural_noun(passage, at))
  }
}

fn is_plural_noun(passage: [Word], at: Int) -> Bool {
  key = passage[at].key
  if not verbs.has_s_ending(key) or verbs.auxiliary(key) is not none { return false }
  if classes.is_function_word(key) or classes.is_adverb(key) { return false }

  // The word after a name is its verb.
  not any subject in 0..at {
    is_name(passage, subject) and classes.skip_adverbs(passage, subject + 1) == at
  }
}

// "Maya and Leo" can be "they" together.
fn names_a_pair(passage: [Word]) -> Bool {
  any at in 1..passage.size {
    passage[at].key == "and" and is_name(passage, at + 1) and is_name(passage, at - 1)
  }
}

// A sentence's pronouns tend to mean its subject, which is whoever it mentions first. An object is
// the exception, since the subject would be "herself".
fn prefers_rival(mention: Mention, rival: Who, me: Who) -> Bool {
  before = mention.before()
  if rival == :outsider and names_a_pair(before) { return true }
  is_object = mention.role == :object
  match before.filter_map(player_in).first() {
    some(subject) => (Who.player(subject) == me) == is_object
    none => rival == :outsider and not is_object and is_about_others(before)
  }
}

// As in "Defenders never know where they are."
fn is_about_others(before: [Word]) -> Bool {
  before[sentences.body_start(before)..].first_items(2).any(word => lexicon.groups.has(word.key))
}
