// The signs that a "they" could mean more than one, though no word nearby stands for them.

import ./mention { Mention }
import ./words { Word, key_at }

// `player` is whom it would otherwise mean.
pub fn could_be_several(mention: Mention, player: Int) -> Bool {
  has_count(mention)
    or mention.previous.any(word => names_other_than(word, player))
    or follows_several(mention, player)
}

// As in "they all", "them both" and "each of them".
pub fn has_count(mention: Mention) -> Bool {
  Mention { sentence, at, .. } = mention
  key = sentence[at].key
  (key is "they" | "them" and is_count(key_at(sentence, at + 1)))
    or (key == "them" and key_at(sentence, at - 1) == "of" and is_count(key_at(sentence, at - 2)))
}

fn is_count(key: Str) -> Bool { key is "all" | "both" | "each" }

fn names_other_than(word: Word, player: Int) -> Bool {
  word.sense is :name(_, _) and word.senses().any(sense => sense is :name(id, _) and id != player)
}

// This doubt too goes on from pronoun to pronoun, until the player is named or the paragraph ends.
fn follows_several(mention: Mention, player: Int) -> Bool {
  ends_on_several(mention.before(), player)
    else (mention.continues_paragraph() and ends_on_several(mention.previous, player) == true)
}

// None if the passage has neither such a pronoun nor the player's name.
fn ends_on_several(passage: [Word], player: Int) -> Bool? {
  for word in reverse passage {
    if word.sense is :name(id, _) and id == player { return false }
    if word.sense is :pronoun(_, role) and word.senses().has(:pronoun(:several, role)) {
      return true
    }
  }

  none
}
