// The mistakes that borrowing leaves behind.

import ../english/person { Person }
import ../english/pronouns { Pronouns }
import ../english/retelling
import ../english/words { Word }

pub type Fault =
  | name(player: Int)  // A teammate's name, which the coach hasn't said is on purpose.
  | pronoun            // A pronoun that fits nobody nearby.
  | verb(right: Text)  // A verb that doesn't agree with its pronoun.
  | noun(right: Text)  // A word such as "daughter", which may have been meant for another child.

pub data Slip { key start: Int, text: Text, fault: Fault }

pub fn slips_in(sentence: [Word], owner: Person) -> List<Slip> {
  claim every word in sentence {
    if word.sense is :name(id, _) and id != owner.id and not word.is_on_purpose {
      result.has(Slip { start: word.start, text: word.text, fault: :name(id) })
    }
  }

  // The player's own name is never a slip, and nor is a word that's there on purpose.
  claim every slip in result {
    slip.fault != :name(owner.id)
      and any word in sentence { word.start == slip.start and not word.is_on_purpose }
  }

  sentence.filter_map(word => slip_at(word, sentence, owner))
}

fn slip_at(word: Word, sentence: [Word], owner: Person) -> Slip? {
  if word.is_on_purpose { return none }
  fault = match word.sense {
    :name(id, _) if id != owner.id => Fault.name(id)
    :pronoun(:unclaimed, _) => Fault.pronoun
    :verb(_, _) => Fault.verb(try agreeing_form(word, sentence))
    :plain => Fault.noun(try fitting_noun(word, sentence, owner))
    else => return none
  }

  Slip { start: word.start, text: word.text, fault }
}

// None if the verb is already in that form.
fn agreeing_form(word: Word, sentence: [Word]) -> Text? {
  :verb(subject, forms) = word.sense else return none
  pronoun = try sentence.first_where(other => other.start == subject)
  right = forms.after((try pronouns.pronoun_of(pronoun.key)).0)
  if right == word.key { none } else { retelling.styled_like(right, word.text) }
}

table noun_for(key: Str, set: Pronouns) -> Str? {
  "girl" or "boy"            | :she  => "girl"
  "girl" or "boy"            | :he   => "boy"
  "girl" or "boy"            | :they => "kid"
  "daughter" or "son"        | :she  => "daughter"
  "daughter" or "son"        | :he   => "son"
  "daughter" or "son"        | :they => "child"
  "lady" or "woman" or "man" | :she  => "woman"
  "lady" or "woman" or "man" | :he   => "man"
  "lady" or "woman" or "man" | :they => "person"
  _                          | _     => none
}

// These are only pointed out, and never changed unasked, since they often mean somebody else.
fn fitting_noun(word: Word, sentence: [Word], owner: Person) -> Text? {
  before = sentence.last_where(other => other.start < word.start)?.key else return none
  right = try noun_as(word, before, owner.pronouns)
  if right == word.text { none } else { right }
}

// How a word such as "daughter" is written for a child with these pronouns. None for other words.
pub fn noun_as(word: Word, before: Str, set: Pronouns) -> Text? {
  right = try noun_for(word.key, set)

  // A "young man" is a child, but not a "man of the match".
  if word.key is "lady" | "woman" | "man" and before != "young" { return none }
  if (word.key, right) == ("lady", "woman") { return word.text }
  retelling.styled_like(right, word.text)
}
