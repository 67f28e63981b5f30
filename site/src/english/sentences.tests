import ../testing/examples { everyone }
import ./names { Cast }
import ./person { Person }
import ./words

fn cut(text: Str) -> List<Text> {
  split(words.split(text)).map(sentence => Text(words.joined(sentence).trim()))
}

expect cut("She ran. she won! Did we?! Yes") == ["She ran.", "she won!", "Did we?!", "Yes"]
expect cut("Dear Maya,\nWell done") == ["Dear Maya,", "Well done"]
expect cut("Mr. Ito saw us vs. Oakwood. We won 2.5 times.").size == 2
expect cut("She yells \"Mine!\" and wins it. \"Go!\" We did.").size == 3
expect cut("She waited... and scored.We won.") == ["She waited... and scored.", "We won."]
expect cut("She yells “Mine”.We cheer (a lot).See p.A").size == 3
expect cut("Shots etc\n. and more") == ["Shots etc"] + cut(". and more")
expect cut("She waited… and scored… We won.") == ["She waited… and scored…", "We won."]

test "every word is in one sentence" (text: Text) {
  all = words.split(text)
  expect split(all).flatten() == all
}

test "a sentence ends in the same place beside any name or pronoun" {
  cast = Cast(everyone + [Person { id: 20, name: "G", nickname: "JR", pronouns: :he }])
  for who in ["Maya", "maya", "her", "G", "JR"] {
    text = "Well done to {who}. you rock.{who} won.Thanks to {who}.Bye."
    expect split(cast.words_in(text, 1)).map(sentence => sentence.size) == [5, 3, 3, 4, 2]
  }
}
