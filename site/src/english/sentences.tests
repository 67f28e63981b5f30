import ./words

fn cut(text: Str) -> List<Text> {
  split(words.split(text)).map(sentence => Text(words.joined(sentence).trim()))
}

expect cut("She ran. she won! Did we?! Yes") == ["She ran.", "she won!", "Did we?!", "Yes"]
expect cut("Dear Maya,\nWell done") == ["Dear Maya,", "Well done"]
expect cut("Mr. Ito saw us vs. Oakwood. We won 2.5 times.").size == 2
expect cut("She yells \"Mine!\" and wins it. \"Go!\" We did.").size == 3
expect cut("She waited... and scored.We won.") == ["She waited... and scored.", "We won."]

test "every word is in one sentence" (text: Text) {
  all = words.split(text)
  expect split(all).flatten() == all
}
