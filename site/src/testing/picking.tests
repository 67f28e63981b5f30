// Turns a test's generated numbers into choices from a list.

pub fn pick<T: Copy>(choices: [T], number: Int) -> T { choices[number % choices.size] }

// One piece for each number, run together.
pub fn picked_text(pieces: [Text], numbers: [u8]) -> Text {
  numbers.map(number => pick(pieces, number)).join("")
}
