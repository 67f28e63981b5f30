// What a sentence does for a note. This goes by its words, so the coach can overrule it.

import json { Json }
import ../english/lexicon { word_set }
import ../english/sentences
import ../english/verbs
import ../english/words { Word }

pub table Kind | label: Str {
  compliment   | "Specific compliment"
  advice       | "Something to work on"
  both         | "Compliment and advice"
  general      | "General"
}

pub Kind is Json

pub fn Kind.is_compliment(self) -> Bool { self is :compliment | :both }
pub fn Kind.is_advice(self) -> Bool { self is :advice | :both }

fn stems(list: Str) -> Set<Text> { Set.of(list.words().list().map(word => verbs.stem(word))) }

// A compliment is specific when it names a skill, a habit or a moment.
const particulars = stems("""
  assist assisted ball block blocked box breakaway captain catch cheer cheered clearance cleared
  communication cone control corner cross crossing defend defended defender defending defense dive
  diving dribble dribbled dribbling drill encourage encouraged equalizer feet final finish finishing
  foot footwork fullback goal goalie goalkeeping halftime hat header heading helped hustle interception
  juggle juggling keeper kick marking midfield overlap pace pass passed passing penalty positioning
  press pressing punt rain save saved score scored scrimmage semifinal shoot shooting shootout shot
  space speed sportsmanship sprint sprinted striker tackle tackled tackling throw touch tournament
  track tracking turn vision volley wing winger winner
  accuracy anticipation dribbler finisher leadership passer scorer shooter stamina tackler teamwork
  """)

const praise = word_set("""
  amazing awesome beautiful best brave brilliant calm clean clever confident excellent fantastic
  fastest fearless good great impressed impressive improved love loved lovely outstanding perfect
  proud quick sharp smart strong superb terrific wonderful
  """)

const faults = word_set("bad forgets lacks missed misses poor sloppy slow struggled struggles weak")

const advice_phrases: List<Text> = [
  "work on", "working on", "focus on", "keep practicing", "keep practising", "next step", "need to",
  "needs to", "should", "could improve", "can improve", "to improve", "would help", "will help",
  "would benefit", "'d like", "would like", "'d love to see", "would love to see", "want to see",
  "try to", "remember to", "challenge for", "my challenge", "homework", "room to grow",
  "goal for next", "needs work", "needs more", "i encourage", "don't be afraid", "next thing",
]

// These only give advice at the start of a clause: "Practice with both feet", but not "at
// practice".
const orders = word_set("aim challenge keep learn practice practise remember spend try")

// "Should be proud" and "keep it up" ask for nothing.
const empty_advice: List<Text> = [
  "should be proud",
  "should be so proud",
  "should be very proud",
  "should have seen",
  "keep it up",
  "keep up the",
  "keep smiling",
  "keep being",
  "keep playing",
  "would like to thank",
  "'d like to thank",
  "hard work on",
  "her work on",
  "his work on",
  "their work on",
  "your work on",
]

pub fn kind_of(sentence: [Word]) -> Kind {
  // The two halves of "Her shot is great, but she needs to look up" are judged apart.
  clauses = sentence[sentences.body_start(sentence)..].split_where(word => word.key is "but" | ";")
  gives_advice = clauses.any(is_advice)
  gives_compliment = clauses.any(clause => not is_advice(clause) and is_compliment(clause))
  if gives_advice and gives_compliment { return :both }
  if gives_advice { :advice } else if gives_compliment { :compliment } else { :general }
}

fn is_advice(clause: [Word]) -> Bool {
  line = " {clause.map(word => word.key).join(" ")} "
  if empty_advice.any(phrase => line.contains(" {phrase} ")) { return false }
  if advice_phrases.any(phrase => line.contains(" {phrase} ")) { return true }
  any at, word in clause {
    orders.has(word.key)
      and words.key_at(clause, at - 1) is "" | "," | ":" | "now"
      and words.key_at(clause, at + 1) is not "is" | "was"
  }
}

fn is_compliment(clause: [Word]) -> Bool {
  names_particular =
    clause.any(word => word.sense is not :name(_, _) and particulars.has(verbs.stem(word.key)))
  has_praise = clause.any(word => praise.has(word.key))
  is_about_someone = clause.any(word => word.sense != :plain or word.key is "you" | "your")
  names_particular
    and (has_praise or is_about_someone)
    and not clause.any(word => faults.has(word.key))
}
