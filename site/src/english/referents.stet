// Works out whom each pronoun means. It's the note's owner unless the pronouns don't fit, or
// somebody else nearby fits too. Then every candidate is kept, with the likeliest first.

import ./agreement { is_marked }
import ./candidates { Candidates }
import ./classes { is_name }
import ./lexicon
import ./mention { Mention }
import ./names { Cast }
import ./outsiders
import ./person { Person }
import ./plural_they
import ./pronouns { Pronouns, Role }
import ./roles
import ./sentences
import ./verbs
import ./words { Sense, Who, Word, key_at }

pub fn mark_pronouns(edit sentence: List<Word>, previous: [Word], owner: Person, cast: Cast) {
  claim is_marked(sentence, old sentence)
  claim every at, word in old sentence {
    pronouns.pronoun_of(word.key) is not none or sentence[at] == word
  }

  claim heeds_teammates(sentence, previous, owner, cast)

  for at in 0..sentence.size {
    invariant every each, word in old sentence {
      if word.sense is :name(_, _) or sentence[each].sense is :name(_, _) { sentence[each] == word }
    }

    invariant every done in 0..at {
      may_mean_teammates(sentence[done], old sentence, previous, owner, cast)
    }

    if is_name(sentence, at) { continue }
    (set, usual_role) = pronouns.pronoun_of(sentence[at].key) else continue
    possible_roles = roles.roles_at(sentence, at, usual_role)
    role = possible_roles[0]
    mention = Mention { sentence, at, previous, set, role, owner, cast }
    people = everyone_meant(mention)

    senses = possible_roles.flat_map(each => people.map(who => Sense.pronoun(who, each)))
    (sentence[at].sense, sentence[at].other_senses) = (senses[0], senses[1..].list())
  }
}

// Each pronoun can mean any teammate whom it fits, and who's named in either sentence.
pub spec fn heeds_teammates(sentence: [Word], previous: [Word], owner: Person, cast: Cast) -> Bool {
  every word in sentence { may_mean_teammates(word, sentence, previous, owner, cast) }
}

spec fn may_mean_teammates(
  word: Word,
  sentence: [Word],
  previous: [Word],
  owner: Person,
  cast: Cast,
) -> Bool {
  :pronoun(_, role) = word.sense else return true
  (set, _) = pronouns.pronoun_of(word.key) else return true
  every id: Int {
    if is_teammate_in(sentence, id, set, owner, cast)
        or is_teammate_in(previous, id, set, owner, cast) {
      words.has_sense(word, :pronoun(:player(id), role))
    }
  }
}

// The passage names this player, who has these pronouns and isn't the owner.
pub spec fn is_teammate_in(
  passage: [Word],
  id: Int,
  set: Pronouns,
  owner: Person,
  cast: Cast,
) -> Bool {
  id != owner.id and cast.person(id)?.pronouns == set and any word in passage {
    word.sense is :name(named, :first | :full | :nickname | :familiar) and named == id
  }
}

// The one that comes before the next. A row of dashes doesn't count.
pub fn last_sentence(done: [List<Word>]) -> [Word] {
  at = done.find_last_where(sentence => sentence.any(word => word.is_spoken())) else return []
  done[at]
}

// Who could be meant, and then who is likeliest.
fn everyone_meant(mention: Mention) -> List<Who> {
  claim candidates.has_teammates_near(result, mention)

  ranked(Candidates(mention), mention)
}

// The candidates, with the likeliest first. A guess decides their order, but leaves nobody out.
fn ranked(found: Candidates, mention: Mention) -> List<Who> {
  claim every who in found.teammates { result.has(who) }

  var people = favorites(found, mention)
  for who in found.teammates {
    if not people.has(who) { people.push(who) }
  }

  // The last two are only there so that the word can be kept, and an outsider's already can.
  if people.has(:outsider) { return people }
  if mention.set == :they { people = with_several(people, mention) }
  if found.has_unfamiliar_name { people.push(:outsider) }
  people
}

// The owner and the rivals, who come before anybody else.
fn favorites(found: Candidates, mention: Mention) -> List<Who> {
  me = Who.player(mention.owner.id)
  if not found.fits_owner { return found.rivals }
  if found.rivals.first() is some(rival) and prefers_rival(mention, rival, me) {
    found.rivals + [me]
  } else {
    [me] + found.rivals
  }
}

// Whether a "they" could be plural depends on who is likeliest, so it's judged after the ranking.
fn with_several(take people: List<Who>, mention: Mention) -> List<Who> {
  claim every who in old people { result.has(who) }

  if people == [Who.player(mention.owner.id)] and plural_they.has_count(mention) {
    return [Who.several] + people
  }

  // A pronoun that fits nobody becomes the owner's when it's mended.
  player = if people[0] is :player(id) { id } else { mention.owner.id }
  if plural_they.could_be_several(mention, player) { people.push(:several) }
  people
}

// A sentence's pronouns tend to mean its subject, which is whoever it mentions first. An object is
// the exception, since the subject would be "herself".
fn prefers_rival(mention: Mention, rival: Who, me: Who) -> Bool {
  before = mention.before()
  if rival == :outsider and outsiders.names_a_pair(before) { return true }
  is_object = mention.role == :object
  match before.filter_map(candidates.player_in).first() {
    some(subject) => (Who.player(subject) == me) == is_object
    none => rival == :outsider and not is_object and is_about_others(before)
  }
}

// As in "Defenders never know where they are."
fn is_about_others(before: [Word]) -> Bool {
  before[sentences.body_start(before)..].first_items(2).any(word => lexicon.groups.has(word.key))
}
