// One player's opening and closing, once they've been read. They're kept out of the review, so that
// they count in none of its figures.

import ../english/names { Cast }
import ../english/person { Person }
import ../english/reading
import ../english/words { Word }
import ./bookends { Bookends, End }
import ./overlap { Outline }
import ./review { Draft, Sentence }
import ./shading { Stretch }
import ./slips { Slip }
import ./template { Template }
import ./template_reading { Reading, anyone }
import ./wording { Names }

pub data Version {
  key end: End,
  template: Template,
  child: Person,
  reading: Reading,
  slips: List<Slip>,
}

pub fn Version.new(end: End, template: Template, child: Person, cast: Cast) -> Version {
  claim result.end == end and result.template == template and result.child == child
  claim has_every_name(result)

  // A mention of Leo is no slip in Leo's own.
  claim every slip in result.slips { slip.fault != :name(child.id) }

  version = Reading(template, child, cast)
  owner = template_reading.stand_in(child)
  found = version.sentences.flat_map(sentence => slips.slips_in(sentence, owner))
  Version {
    end,
    template,
    child,
    slips: found.filter(slip => slip.fault != :name(child.id)),
    reading: version,
  }
}

// Each teammate's name that isn't on purpose is a slip.
pub spec fn has_every_name(version: Version) -> Bool {
  every sentence in version.reading.sentences {
    every word in sentence {
      if word.sense is :name(id, _)
          and id != anyone
          and id != version.child.id
          and not word.is_on_purpose {
        version.slips.has(Slip { start: word.start, text: word.text, fault: :name(id) })
      }
    }
  }
}

pub fn Version.sentence_at(self, start: Int) -> Text {
  sentence = @reading.sentences.last_where(each => each[0].start <= start) else return ""
  words.joined(sentence).trim()
}

// Its text, with the slips picked out and nothing shaded.
pub fn Version.stretches(self) -> List<Stretch> {
  var all = List<Stretch>()
  for word in @reading.sentences.flatten() {
    is_slip = @slips.any(slip => slip.start == word.start)
    shading.extend(edit all, Stretch { text: word.text, is_slip })
    shading.extend(edit all, Stretch { text: word.space })
  }

  all
}

// It has no version of one that's blank, or left off for this player.
pub data Frame { versions: List<Version> = [], wordings: Set<Text> = Set() }

pub fn Frame.new(bookends: Bookends, child: Person, cast: Cast, names: Names) -> Frame {
  claim every end: End {
    (any version in result.versions { version.end == end })
      == not (bookends.at(end).is_blank() or bookends.at(end).left_off.has(child.id))
  }

  claim every version in result.versions {
    version.template == bookends.at(version.end).template
      and version.child == child
      and has_every_name(version)
  }

  claim every whole: Text {
    result.wordings.has(whole)
      == (wordings_in(bookends.opening.text_for(child), child, cast, names).has(whole)
        or wordings_in(bookends.closing.text_for(child), child, cast, names).has(whole))
  }

  opening = wordings_in(bookends.opening.text_for(child), child, cast, names)
  closing = wordings_in(bookends.closing.text_for(child), child, cast, names)
  var frame = Frame { wordings: Set.of(opening + closing) }
  for end in End.all {
    bookend = bookends.at(end)
    if bookend.is_blank() or bookend.left_off.has(child.id) { continue }
    frame.versions.push(Version(end, bookend.template, child, cast))
  }

  frame
}

// The text is read just as it would be if it were pasted into the child's note.
fn wordings_in(text: Str, child: Person, cast: Cast, names: Names) -> List<Text> {
  reading.read_text(text, child, cast)
    .filter(sentence => sentence.any(word => word.is_spoken()))
    .map(sentence => Outline(wording.wording_of(sentence, names)).whole)
}

// A note's sentence counts as the same as one of the opening's or the closing's.
pub fn Frame.is_repeated_by(self, sentence: Sentence) -> Bool {
  @wordings.has(sentence.outline.whole) and sentence.is_spoken()
}

pub fn Frame.repeats_in(self, draft: Draft) -> List<Sentence> {
  claim every sentence: Sentence {
    result.has(sentence)
      == (draft.sentences.has(sentence)
        and sentence.is_spoken()
        and @wordings.has(sentence.outline.whole))
  }

  draft.sentences.filter(sentence => @is_repeated_by(sentence))
}

pub fn Frame.version(self, end: End) -> read Version? {
  @versions.first_where(version => version.end == end)
}

pub fn Frame.slip_count(self) -> Int { @versions.sum(version => Int(version.slips.size)) }
