// The three sets of pronouns, and the form that each has in each role.

import json { Json }

// In order: "she ran", "thank her", "her boots", "the ball is hers" and "she pushes herself".
pub type Role = subject | object | possessive | standalone | reflexive

pub table Pronouns | label: Str {
  she              | "she/her"
  he               | "he/him"
  they             | "they/them"
}

pub Pronouns is Json

pub table form_of(pronouns: Pronouns, role: Role) -> Str {
  :she  | :subject    => "she"
  :she  | :object     => "her"
  :she  | :possessive => "her"
  :she  | :standalone => "hers"
  :she  | :reflexive  => "herself"
  :he   | :subject    => "he"
  :he   | :object     => "him"
  :he   | :possessive => "his"
  :he   | :standalone => "his"
  :he   | :reflexive  => "himself"
  :they | :subject    => "they"
  :they | :object     => "them"
  :they | :possessive => "their"
  :they | :standalone => "theirs"
  :they | :reflexive  => "themselves"
}

// "Her" and "his" each have two roles. This gives the possessive, and the sentence has to settle
// it.
pub table pronoun_of(key: Str) -> (Pronouns, Role)? {
  "she"                      => (:she, :subject)
  "her"                      => (:she, :possessive)
  "hers"                     => (:she, :standalone)
  "herself"                  => (:she, :reflexive)
  "he"                       => (:he, :subject)
  "him"                      => (:he, :object)
  "his"                      => (:he, :possessive)
  "himself"                  => (:he, :reflexive)
  "they"                     => (:they, :subject)
  "them"                     => (:they, :object)
  "their"                    => (:they, :possessive)
  "theirs"                   => (:they, :standalone)
  "themselves" or "themself" => (:they, :reflexive)
  else                       => none
}

// Whatever the page writes for a player, it later recognizes as one of that player's pronouns.
claim every pronouns: Pronouns {
  every role: Role { pronoun_of(form_of(pronouns, role))?.0 == pronouns }
}
