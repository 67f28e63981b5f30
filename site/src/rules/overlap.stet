// How much of one note is also in another.

// A passage is a whole sentence, or this many words in a row. Names and pronouns aren't counted.
pub const run_size = 5

// A sentence's wording, in the forms that are looked up in other notes.
pub type Outline {
  pub readonly size: Size,
  pub readonly whole: Text,
  pub readonly runs: List<Text>,
}
  claim @runs.size == max(@size - run_size + 1, 0)

pub fn Outline.new(wording: [Text]) -> Outline {
  claim result.size == wording.size and result.whole == wording.join(" ")
  claim every at, run in result.runs { run == wording[at..at + 5].join(" ") }

  run_count = max(wording.size - run_size + 1, 0)
  runs = List.filled_by(run_count, at => wording[at..at + run_size].join(" "))
  Outline { size: wording.size, whole: wording.join(" "), runs }
}

// All the passages of one note.
pub type Passages { wholes: Set<Text>, runs: Set<Text> }

pub fn Passages.new(sentences: [Outline]) -> Passages {
  claim every sentence in sentences { result.has_sentence(sentence) }
  claim every other: Outline {
    if result.has_sentence(other) {
      any sentence in sentences { sentence.whole == other.whole }
    }
  }

  claim every run: Text {
    result.runs.has(run) == any sentence in sentences { sentence.runs.has(run) }
  }

  var passages = Passages { wholes: Set(), runs: Set() }
  for sentence in sentences { passages.wholes.add(sentence.whole) }

  passages.runs = Set.of(sentences.flat_map(sentence => sentence.runs))
  passages
}

pub fn Passages.has_sentence(self, sentence: Outline) -> Bool { @wholes.has(sentence.whole) }

// Says, for each word of a sentence's wording, whether it's in a passage that this note has too.
pub fn Passages.covered(self, sentence: Outline) -> List<Bool> {
  claim result.size == sentence.size
  claim if @has_sentence(sentence) {
    every is_covered in result { is_covered }
  }

  // Otherwise a word is covered exactly when it's one of five in a row that this note has.
  claim if not @has_sentence(sentence) {
    every word, is_covered in result {
      is_covered == any at, run in sentence.runs { at <= word < at + 5 and @runs.has(run) }
    }
  }

  if @has_sentence(sentence) { return List.filled(sentence.size, true) }

  var covered = List.filled(sentence.size, false)
  for at, run in sentence.runs {
    if @runs.has(run) { covered[at..at + run_size].fill(true) }
  }

  covered
}

// The share of a note's words that are in another note's passages, rounded down but not to 0.
pub fn percent_shared(note: [Outline], other: Passages) -> Int {
  claim 0 <= result <= 100

  // A note that's all borrowed from one other never passes for anything less.
  claim if (every sentence in note { other.has_sentence(sentence) })
      and (any sentence in note { sentence.size > 0 }) {
    result == 100
  }

  spec all_words = note.sum(sentence => Int(sentence.size))
  spec covered_words = note.sum(sentence => other.covered(sentence).count(is_covered => is_covered))

  // A note that shares anything never passes for one that shares nothing.
  claim (result == 0) == (covered_words == 0)

  // From 1% on, it's the greatest whole percentage that the covered words reach.
  claim if 100 * covered_words < all_words or all_words == 0 {
    result <= 1
  } else {
    result * all_words <= 100 * covered_words < (result + 1) * all_words
  }

  total = note.sum(sentence => Int(sentence.size))
  shared = note.sum(sentence => other.covered(sentence).count(is_covered => is_covered))
  if shared == 0 { 0 } else { max(shared * 100 / total, 1) }
}

// Siblings' notes go on the same fridge, so they get much less leeway.
pub table limit_for(are_siblings: Bool) -> Int {
  true  => 20
  false => 50
}

// `percent` is the larger of the two notes' shares, since a long note can't excuse a short one.
pub data Pair { first: Int, second: Int, are_siblings: Bool, percent: Int }

pub fn Pair.is_too_alike(self) -> Bool {
  claim if @percent >= 50 { result }
  claim if @percent < 20 { not result }
  claim if 20 <= @percent < 50 { result == @are_siblings }

  @percent >= limit_for(@are_siblings)
}

pub fn Pair.includes(self, id: Int) -> Bool { @first == id or @second == id }

pub fn Pair.other_than(self, id: Int) -> Int {
  if @first == id { @second } else { @first }
}

// From the faintest to the strongest.
pub type Shade = clear | one_note | several_notes | sibling

// The shade of a word that's shared with these players' notes.
pub fn shade_for(sharers: [Int], siblings: [Int]) -> Shade {
  claim (result == :clear) == sharers.is_empty()
  claim (result == :sibling) == any id in sharers { siblings.has(id) }
  claim if result == :one_note { sharers.size == 1 }
  claim if result == :several_notes { sharers.size > 1 }

  if sharers.any(id => siblings.has(id)) { return :sibling }
  match sharers.size {
    0 => :clear
    1 => :one_note
    else => :several_notes
  }
}
