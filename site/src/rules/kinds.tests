import ../testing/examples { cast, maya }
import ./note { Note }

fn kind(text: Str) -> Kind { kind_of(Note { text }.sentences(maya, cast()).flatten()) }

test "a compliment has to name something" {
  for text in [
    "Maya's first touch is the best on the team.",
    "She scored twice in the final.",
    "Your tackling was fearless.",
    "What a great save that was!",
    "Her hard work on corners paid off.",
  ] {
    expect kind(text) == :compliment
  }

  for text in [
    "Maya is a great kid.",
    "She had a wonderful season.",
    "We lost the final.",
    "Her passing is sloppy.",
    "She should be proud.",
    "Keep it up!",
    "Practice was fun.",
    "",
  ] {
    expect kind(text) == :general
  }
}

test "advice is told from praise, though it names a skill" {
  for text in [
    "She should work on her passing.",
    "This summer, practice with the left foot.",
    "I'd like her to call for the ball.",
    "Her next step is shooting early.",
  ] {
    expect kind(text) == :advice
  }

  expect kind("Her shot is great, but she needs to look up.") == :both
}
