// "She's quick" becomes "they're quick", but "she's grown" becomes "they've grown".

import ./classes { skip_adverbs, skip_aside, skip_fillers }
import ./lexicon
import ./words { Word, key_at }

// What the "'s" at `at` can be for a they. A guess decides which comes first, but not whether the
// coach is asked.
pub fn plurals_at(sentence: [Word], at: Int) -> List<Text> {
  next = participle_after(sentence, at) else return ["'re"]
  if sentence[next].key is "been" | "got" | "gotta" { return ["'ve"] }
  if seems_to_describe(sentence, next) { ["'re", "'ve"] } else { ["'ve", "'re"] }
}

// The position of the past participle that an "'s" leads to, if there could be one.
fn participle_after(sentence: [Word], apostrophe: Int) -> Int? {
  var at = skip_aside(sentence, skip_adverbs(sentence, apostrophe + 1))
  loop {
    at = classes.last_part(sentence, skip_fillers(sentence, at))
    key = key_at(sentence, at)
    if classes.could_be_participle(key) or key == "gotta" { return at }
    if not (classes.could_be_adverb(key) or classes.is_unfamiliar(sentence, at)) { return none }

    at += 1
  }
}

// As in "She's determined", "She's two-footed" and "She's loved by all".
fn seems_to_describe(sentence: [Word], participle: Int) -> Bool {
  key = sentence[participle].key
  if key_at(sentence, participle + 1) == "by" { return true }
  if classes.starts_object(sentence, participle + 1) { return false }
  lexicon.describing_participles.has(key)
    or key is "known" | "set" | "hurt"
    or classes.is_hyphenated(sentence, participle - 2)
}
