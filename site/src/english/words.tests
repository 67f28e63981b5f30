fn keys(text: Str) -> Text { split(text).map(word => word.key).join("|") }

expect keys("She’s two-footed, isn't she?") == "she|'s|two|-|footed|,|isn't|she|?"
expect keys("Zoë O'Neil's 'big' goal ⚽") == "zoe|o'neil|'s|'|big|'|goal|⚽"
expect keys("  James' run") == "|james|'|run"
expect keys("") == ""

test "splitting loses nothing, and each word knows where it is" (text: Text) {
  words = split(text)
  expect joined(words) == text
  for word in words { expect text[word.start..word.end()] == word.text }
}
