// Turns words about one player into words about another.

import unicode
import ./person { Person }
import ./pronouns { form_of }
import ./words { Sense, Who, Word, are_alike, is_well_read }

// Whether a word is someone's name or pronoun, or a verb that agrees with that pronoun.
pub fn is_about(word: Word, who: Who, passage: [Word]) -> Bool {
  match word.sense {
    :plain => false
    :name(id, _) => who == :player(id)
    :pronoun(meant, _) => meant == who
    :verb(subject, _) => passage.any(other => other.start == subject and is_pronoun_of(other, who))
  }
}

fn is_pronoun_of(word: Word, who: Who) -> Bool { word.sense is :pronoun(meant, _) and meant == who }

pub fn retell(passage: [Word], from: Who, to: Person) -> List<Word> {
  claim result.size == passage.size
  claim every at in 0..passage.size { is_retold(passage[at], result[at], passage, from, to) }
  claim every at, word in passage {
    Word { ..result[at], text: word.text, key: word.key } == word
  }

  claim every at, word in passage {
    result[at].text == text_as(word, word.sense, passage, from, to)
  }

  // It changes nothing but names, pronouns and verb endings.
  claim every at, word in passage {
    if is_well_read(word) { are_alike(word, result[at]) }
  }

  passage.map(word => if is_about(word, from, passage) { respelled(word, to) } else { word })
}

// The rules of retelling, for one word.
spec fn is_retold(before: Word, after: Word, passage: [Word], from: Who, to: Person) -> Bool {
  match before.sense {
    :plain => after == before
    :name(id, form) if from == :player(id) => after.text == name_like(to.called(form), before.text)
    :pronoun(who, role) if who == from =>
      after.text == styled_like(form_of(to.pronouns, role), before.text)
    // A teammate keeps their own name and pronouns.
    :name(_, _) | :pronoun(_, _) => after == before
    :verb(subject, forms) => {
      is_theirs = any word in passage {
        word.start == subject and word.sense is :pronoun(who, _) and who == from
      }

      form = if to.pronouns == :they { forms.plural } else { forms.singular }
      if is_theirs { after.text == styled_like(form, before.text) } else { after == before }
    }
  }
}

fn respelled(word: Word, to: Person) -> Word {
  key = match word.sense {
    :plain => return word
    :name(_, form) => {
      text = name_like(to.called(form), word.text)
      return Word { ..word, text, key: words.key_of(text) }
    }
    :pronoun(_, role) => form_of(to.pronouns, role)
    :verb(_, forms) => forms.after(to.pronouns)
  }

  Word { ..word, text: styled_like(key, word.text), key }
}

// "MAYA" is shouted, but "TJ" and "T.J." aren't.
pub fn name_like(name: Str, model: Str) -> Text {
  if model.size > 2 and not model.has('.') and is_all_capitals(model) {
    unicode.upper(name)
  } else {
    name
  }
}

// Gives a word the capitals and the kind of apostrophe that the one it replaces had.
pub fn styled_like(key: Str, model: Str) -> Text {
  // Without accents or a curly apostrophe, it reads back as the word that was meant.
  claim if not model.contains("’") and every byte in key.bytes { byte is 'a'..='z' | '\'' } {
    words.key_of(result) == key
  }

  if words.key_of(model) == key { return model }

  text = if model.contains("’") { key.replace("'", "’") } else { key }
  if is_all_capitals(model) { return unicode.upper(text) }
  if not words.starts_upper(model) { return text }
  first = text.first_chars(1)
  "{unicode.upper(first)}{text.trim_prefix(first)}"
}

pub fn is_all_capitals(text: Str) -> Bool {
  text == unicode.upper(text) and text != unicode.lower(text)
}

// Retells a passage, and mends the punctuation that a new name doesn't fit: "T.J.." and "Maya'
// goal".
pub fn adapted(passage: [Word], from: Who, to: Person) -> List<Word> {
  claim result.size == passage.size
  claim every at in 0..passage.size { is_adapted(result[at], passage, at, from, to) }
  claim every at, word in passage {
    if is_well_read(word) { are_alike(word, result[at]) }
  }

  var all = retell(passage, from, to), is_quoting = false
  spec retold = all
  for at, word in passage {
    invariant every done in 0..passage.size { is_tidied(all[done], retold, passage, done) }
    invariant every later in at..passage.size { all[later] == retold[later] }
    invariant if at > 0 and passage[at - 1].sense is :name(_, _) { all[at - 1] == retold[at - 1] }

    follows_new_name = at > 0
      and passage[at - 1].space.is_empty()
      and passage[at - 1].sense is :name(_, _)
      and all[at - 1].text != passage[at - 1].text
    if word.key == "." and follows_new_name { all[at - 1].text = all[at - 1].text.trim_suffix(".") }

    if word.key is not "'" | "‘" { continue }

    if word.key == "'"
        and word.sense == :plain
        and follows_new_name
        and not is_quoting
        and needs_s(passage[at - 1], all[at - 1]) {
      all[at].text.add("s")
    }

    is_quoting = word.space.is_empty() and (at == 0 or not passage[at - 1].space.is_empty())
  }

  all
}

pub spec fn is_adapted(after: Word, passage: [Word], at: Int, from: Who, to: Person) -> Bool {
  is_tidied(after, retell(passage, from, to), passage, at)
}

// A word is as `retell` left it, except that a new name may lose its period before another, and an
// apostrophe after a new name may gain an "s".
spec fn is_tidied(after: Word, retold: [Word], passage: [Word], at: Int) -> Bool {
  word = retold[at]
  loses_period = is_new_name(retold, passage, at)
    and at + 1 < passage.size
    and passage[at + 1].key == "."
    and word.text == "{after.text}."
  gains_s = at > 0
    and is_new_name(retold, passage, at - 1)
    and passage[at].key == "'"
    and after.text == "{word.text}s"
  Word { ..after, text: word.text } == word and (after.text == word.text or loses_period or gains_s)
}

spec fn is_new_name(retold: [Word], passage: [Word], at: Int) -> Bool {
  passage[at].sense is :name(_, _) and retold[at].text != passage[at].text
}

// A lone apostrophe makes a possessive of a name such as "James" or "Max". After any other, it ends
// a quotation.
fn needs_s(old_name: Word, new_name: Word) -> Bool {
  old_name.key.bytes.last() is some('s' | 'x' | 'z') and not new_name.key.ends_with("s")
}

// A word that could be read in ways that retell it differently, so the coach has to choose.
pub data Doubt { key start: Int, choices: List<Choice> }
pub data Choice { sense: Sense, text: Text }

// How a word is written if it's read in this sense.
pub spec fn text_as(word: Word, sense: Sense, passage: [Word], from: Who, to: Person) -> [u8] {
  match sense {
    :name(id, form) if from == :player(id) => name_like(to.called(form), word.text)
    :pronoun(who, role) if who == from => styled_like(form_of(to.pronouns, role), word.text)
    :verb(subject, forms) if has_pronoun_at(passage, subject, from) =>
      styled_like(if to.pronouns == :they { forms.plural } else { forms.singular }, word.text)
    else => word.text
  }
}

pub spec fn has_pronoun_at(passage: [Word], start: Int, who: Who) -> Bool {
  any word in passage {
    word.start == start and word.sense is :pronoun(meant, _) and meant == who
  }
}

pub spec fn offers(questions: [Doubt], word: Word, text: [u8]) -> Bool {
  any doubt in questions {
    doubt.start == word.start and any choice in doubt.choices { choice.text == text }
  }
}

pub fn doubts(passage: [Word], from: Who, to: Person) -> List<Doubt> {
  // If any reading of a word would be written differently, both ways are on offer.
  claim every word in passage {
    every sense in word.other_senses {
      chosen = text_as(word, word.sense, passage, from, to)
      other = text_as(word, sense, passage, from, to)
      if other != chosen { offers(result, word, chosen) and offers(result, word, other) }
    }
  }

  // Nothing else is asked, and each choice shows what its reading would write.
  claim every doubt in result {
    doubt.choices.size > 1 and any word in passage {
      word.start == doubt.start and are_choices_for(doubt.choices, word, passage, from, to)
    }
  }

  var found = List<Doubt>()
  for word in passage {
    if word.other_senses.is_empty() { continue }

    choices = choices_for(word, passage, from, to)
    if choices.size > 1 { found.push(Doubt { start: word.start, choices }) }
  }

  found
}

// There's one choice for each way of writing the word.
spec fn are_choices_for(
  choices: [Choice],
  word: Word,
  passage: [Word],
  from: Who,
  to: Person,
) -> Bool {
  choices.all_distinct(choice => choice.text)
    and (every choice in choices {
      word.senses().has(choice.sense)
        and choice.text == text_as(word, choice.sense, passage, from, to)
    })
    and every sense in word.senses() {
      any choice in choices { choice.text == text_as(word, sense, passage, from, to) }
    }
}

fn choices_for(word: Word, passage: [Word], from: Who, to: Person) -> List<Choice> {
  claim are_choices_for(result, word, passage, from, to)

  var choices = List<Choice>()
  for sense in word.senses() {
    tried = Word { ..word, sense, other_senses: [] }
    text = if is_about(tried, from, passage) { respelled(tried, to).text } else { word.text }
    if not choices.any(choice => choice.text == text) { choices.push(Choice { sense, text }) }
  }

  // The order doesn't depend on which is chosen, so the choices stay still on the page.
  choices.sorted_by(choice => choice.text)
}

// Reads the word at `start` in one of its other senses.
pub fn choose(edit passage: List<Word>, start: Int, sense: Sense) {
  claim every at, word in old passage {
    if is_well_read(word) { is_well_read(passage[at]) }
  }

  claim passage.size == (old passage).size
  claim every at, word in old passage {
    if word.start == start and word.other_senses.has(sense) {
      passage[at] == Word { ..word, sense, other_senses: passage[at].other_senses }
        and every each: Sense { passage[at].senses().has(each) == word.senses().has(each) }
    } else {
      passage[at] == word
    }
  }

  for edit word in passage {
    if word.start == start and word.other_senses.find(sense) is some(at) {
      word.other_senses[at] = replace(edit word.sense, sense)
    }
  }
}
