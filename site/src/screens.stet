// Which screen is showing, and which two notes are being compared.

import ./store

pub table Screen | label: Str {
  write          | "Write"
  compare        | "Compare"
  hand_out       | "Hand out"
}

pub var current = Screen.write
var picked: (Int, Int)? = none

// Until the coach picks two, it's the two that most need attention.
pub live compared: (Int, Int)? = match @picked {
  some((one, other))
    if store.squad.player(one) is not none and store.squad.player(other) is not none => (one, other)
  else => first_pair()
}

fn first_pair() -> (Int, Int)? {
  if store.review.pairs.first() is some(pair) { return (pair.first, pair.second) }
  [one, other, ..] = store.squad.players else return none
  (one.id(), other.id())
}

pub fn show(screen: Screen) {
  @current = screen
  @picked = none
}

pub fn compare(one: Int, other: Int) {
  @current = :compare
  @picked = (one, other)
  Window.scroll_into_view("verdict")
}

pub fn write_to(id: Int) {
  store.open(id)
  @current = :write
  Window.focus("note")
}
