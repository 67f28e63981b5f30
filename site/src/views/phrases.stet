// Bits of English that several views need.

import ../store

// As in "Leo", "Leo and Sam" or "Leo, Sam and 3 others".
pub fn names_of(ids: [Int]) -> Text {
  match ids.map(id => store.squad.name_of(id)) {
    [] => "nobody"
    [only] => only
    [first, second] => "{first} and {second}"
    [first, second, third] => "{first}, {second} and {third}"
    [first, second, ..] => "{first}, {second} and {ids.size - 2} others"
  }
}
