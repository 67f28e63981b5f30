// A change to an opening or a closing, which may still have questions for the coach.

import unicode
import ../english/names { Cast }
import ../english/person { Person }
import ../english/pronouns { Pronouns, form_of }
import ../english/retelling { styled_like }
import ../english/sentences
import ../english/words { Sense, Who, Word }
import ./on_purpose
import ./rewrite { Rewrite }
import ./slips
import ./template { Filling, Forms, Piece, Template }
import ./template_reading { Reading, Source, Standing }
import ../english/verbs

// A word such as "daughter", and the coach's answer about it.
pub data Noun { key start: Int, text: Text, forms: Forms, means_player: Bool? = none }

// The rewrite's passage is the whole text, and what it would change is to become blanks. Those
// words have the name and pronouns of `subject`.
pub data Revision {
  rewrite: Rewrite,
  subject: Person,
  sources: Map<Int, Source>,
  nouns: List<Noun> = [],
}

// Whichever pronouns a text has, one other set raises every question that any would. "She" and "he"
// have the same verbs, and "they" has another form for each role.
pub table contrast(set: Pronouns) -> Pronouns {
  :she or :he => :they
  :they       => :she
}

pub fn Revision.new(
  passage: [Word],
  sources: Map<Int, Source>,
  from: Who,
  subject: Person,
) -> Revision {
  to = template_reading.unnamed(contrast(subject.pronouns))
  Revision { rewrite: Rewrite { passage: passage.list(), from, to, owner: to }, subject, sources }
}

// For a draft whose unsettled words the coach has typed, as they'd be for this child.
pub fn Revision.typed(
  draft: Template,
  standings: [Standing],
  child: Person,
  cast: Cast,
) -> Revision {
  Reading { sentences: all, sources } = Reading(draft, child, cast, standings: standings)
  passage = all.flatten().map(word => {
    source = sources[word.start]
    if source.standing == :settled and not source.is_blank() { word.unread() } else { word }
  })

  var revision = Revision(passage, sources, :player(template_reading.anyone), child)
  for at, word in passage {
    if sources[word.start].standing == :settled or word.is_on_purpose { continue }
    if word.sense is :name(_, _) { continue }
    if noun_forms(passage, at) is some(forms) {
      revision.nouns.push(Noun { start: word.start, text: word.text, forms })
    }
  }

  revision
}

pub fn noun_forms(passage: [Word], at: Int) -> Forms? {
  (word, before) = (passage[at], words.key_at(passage, at - 1))
  Forms {
    she: try slips.noun_as(word, before, :she),
    he: try slips.noun_as(word, before, :he),
    they: try slips.noun_as(word, before, :they),
  }
}

// An answer about one word, or one noun.
pub type Reply = sense(Sense) | means_player(Bool)

pub fn Revision.reply(edit self, start: Int, reply: Reply) {
  match reply {
    :sense(sense) => @rewrite.choose(start, sense)
    :means_player(is_so) => for edit noun in @nouns {
      if noun.start == start { noun.means_player = is_so }
    }
  }
}

// The rewrite, with only the sentences that have a question.
pub fn Revision.questions(self) -> Rewrite {
  doubts = @rewrite.doubts()
  asked = sentences.split(@rewrite.passage)
    .filter(sentence => sentence.any(word => doubts.any(doubt => doubt.start == word.start)))
  Rewrite { ..@rewrite, passage: asked.flatten() }
}

pub fn Revision.sentence_at(self, start: Int) -> List<Word> {
  sentences.split(@rewrite.passage).last_where(sentence => sentence[0].start <= start) else []
}

// What's to be saved. There's nothing until every question has an answer.
pub fn Revision.template(self) -> Template? {
  claim (result is not none)
    == ((every doubt in @rewrite.doubts() { @rewrite.answered.has(doubt.start) })
      and every noun in @nouns { noun.means_player is not none })

  if not @rewrite.is_settled() or @nouns.any(noun => noun.means_player is none) { return none }

  retold = retelling.adapted(@rewrite.passage, @rewrite.from, @rewrite.to)
  var pieces = List<Piece>()
  for at, word in @rewrite.passage { pieces += @pieces_of(word, retold[at].text) }
  Template { pieces }
}

// `retold` is the word as the rewrite would have it.
fn Revision.pieces_of(self, word: Word, retold: Str) -> List<Piece> {
  // What was settled stays as it was, and no new name or pronoun of the player's is left fixed.
  spec saved = @sources[word.start]
  claim if saved.standing == :settled {
    result == saved.pieces
  } else if word.sense is :name(_, _) | :pronoun(_, _)
      and retelling.is_about(word, @rewrite.from, @rewrite.passage) {
    result.size == 1 and result[0].is_blank()
  }

  source = @sources[word.start]
  if source.standing == :settled { return source.pieces }
  if @blank_for(word, retold) is some(filling) { return [Piece { filling, space: word.space }] }

  var pieces = source.pieces
  if on_purpose.is_added_by_revision(word, self) { pieces[0].is_on_purpose = true }
  pieces
}

fn Revision.blank_for(self, word: Word, retold: Str) -> Filling? {
  if retelling.is_about(word, @rewrite.from, @rewrite.passage) {
    return blank_about(word, retold, @subject)
  }

  if word.key == "'" and retold != word.text { return :apostrophe(word.text) }
  noun = try @nouns.first_where(noun => noun.start == word.start and noun.means_player == true)
  :forms(noun.forms)
}

// The blank that takes the place of a word about the subject.
fn blank_about(word: Word, retold: Str, subject: Person) -> Filling? {
  claim if word.sense is :name(_, form) { result is some(:name(same, _)) and same == form }

  // For the subject's own pronouns, a word stays as it was typed, as "themself" should.
  claim if word.sense is :pronoun(_, role) {
    result is some(:forms(forms)) and every set: Pronouns {
      forms.of(set)
        == if set == subject.pronouns {
          word.text
        } else {
          styled_like(form_of(set, role), word.text)
        }
    }
  }

  // A verb that disagrees gets no blank. It's a slip, unless it's on purpose.
  claim if word.sense is :verb(_, verb) and verb.after(subject.pronouns) == word.key {
    result is some(:forms(forms))
      and forms.she == styled_like(verb.singular, word.text)
      and forms.he == forms.she
      and forms.they == styled_like(verb.plural, word.text)
  }

  match word.sense {
    :plain => none
    :name(_, form) =>
      :name(form, retold == unicode.upper(retold) and word.text != subject.called(form))
    :pronoun(_, role) => :forms(Forms {
      she: pronoun_as(word, role, :she, subject),
      he: pronoun_as(word, role, :he, subject),
      they: pronoun_as(word, role, :they, subject),
    })
    :verb(_, verb) if verb.after(subject.pronouns) != word.key => none
    :verb(_, verb) => :forms(verb_forms(verb, word))
  }
}

fn pronoun_as(word: Word, role: pronouns.Role, set: Pronouns, subject: Person) -> Text {
  if set == subject.pronouns { word.text } else { styled_like(form_of(set, role), word.text) }
}

pub fn verb_forms(verb: verbs.Verb, word: Word) -> Forms {
  singular = styled_like(verb.singular, word.text)
  Forms { she: singular, he: singular, they: styled_like(verb.plural, word.text) }
}
