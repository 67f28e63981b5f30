import ../testing/examples { ava, cast, everyone, hope, james, leo, maya, sam }
import ../testing/fixtures { answered, written }
import ../testing/picking { pick }
import ./redrafting

fn version_for(saved: Template, child: Person) -> Version {
  Version(:opening, saved, child, cast())
}

// The slips in the versions for Maya, Leo, Sam and James.
fn flagged_words(saved: Template) -> List<Text> {
  [maya, leo, sam, james].map(
    child => version_for(saved, child).slips.map(slip => slip.text).join(" ")
  )
}

fn mend_first(saved: Template, child: Person, picks: [Str] = []) -> Template {
  version = version_for(saved, child)
  answered(mended(version, version.slips[0], cast()) else panic("it can be mended"), picks: picks)
}

test "a slip is flagged wherever a note would have it, and one mark clears them all" {
  for (text, slips) in [
    ("Thanks to Leo's dad. Maya should rest.", ["Leo", "", "Leo", "Leo"]),
    ("We won. They are a fine team.", ["They", "They", "", "They"]),
    ("I suggest that she practice.", ["practice", "practice", "", "practice"]),
    ("Thanks to Ava Okafor.", ["Ava Okafor", "Ava Okafor", "Ava Okafor", "Ava Okafor"]),
  ] {
    saved = written(text, maya)
    expect flagged_words(saved) == slips.map(slip => Text(slip))
    version = version_for(saved, james)
    after = marked_on_purpose(version, version.slips[0])
    expect flagged_words(after) == ["", "", "", ""] and after.text_for(maya) == text
  }
}

test "what the coach has answered is no slip for anyone" {
  for saved in [
    written("Your daughter met my son.", maya, picks: ["daughter"]),
    written("Her mom came. She sang. She clapped. She left.", maya, picks: ["She"]),
    written("They all tried.", sam, picks: ["They"]),
    written("Hope she rests.", hope, picks: ["Hope"]),
    written("She collects the cones and pinnies.", maya, picks: ["pinnies"]),
  ] {
    expect everyone.all(child => version_for(saved, child).slips.is_empty())
  }
}

test "one mend goes for everyone, from anyone's version" {
  (text, sams, avas) = each(
    ("Leo is quick. He knows it.", "Sam is quick. They know it.", "Ava is quick. She knows it."),
    ("James' shot won it.", "Sam's shot won it.", "Ava's shot won it."),
    ("He tries, and Maya wins.", "They try, and Sam wins.", "She tries, and Ava wins."),
    ("She run hard.", "They run hard.", "She runs hard."),
  )
  saved = written(text, maya)
  for child in everyone {
    if version_for(saved, child).slips.is_empty() { continue }
    after = mend_first(saved, child)
    expect [after.text_for(sam), after.text_for(ava)] == [Text(sams), Text(avas)]
    expect flagged_words(after) == ["", "", "", ""]
  }
}

test "a mend asks what other pronouns would raise, though the player's own would raise nothing" {
  saved = written("He is kind and cares about everyone.", maya)
  version = version_for(saved, maya)
  expect mended(version, version.slips[0], cast())?.template() is none
  expect mend_first(saved, maya, picks: ["care"]).text_for(sam)
    == "They are kind and care about everyone."
}

test "a teammate's verb is mended to agree with that teammate" {
  var saved = written("Maya finds Leo when he run.", maya)
  saved = marked_on_purpose(version_for(saved, maya), version_for(saved, maya).slips[0])
  expect mend_first(saved, ava).text_for(sam) == "Sam finds Leo when he runs."
}

test "a word that was fixed and no longer suits can be mended" {
  saved = Template { pieces: words.split("Your son shone.").flat_map(template.fixed_pieces) }
  expect mend_first(saved, maya).text_for(sam) == "Your child shone."
}

test "the text that's flagged is the text that's handed out" (text: Text, reader: u8) {
  saved = redrafting.redraft(Template {}, "Maya {text}", maya, cast()).template() else return
  child = pick(everyone, reader)
  expect version_for(saved, child).stretches().map(stretch => stretch.text).join("")
    == saved.text_for(child)
}

test "so is that of any template, since a backup may have been edited by hand" (saved: Template) {
  expect version_for(saved, leo).stretches().map(stretch => stretch.text).join("")
    == saved.text_for(leo)
}
