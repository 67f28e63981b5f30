// Tries every set of answers to a rewrite's questions.

import ../rules/rewrite { Rewrite }

// The questions are worked out again after each answer, as they are on the page.
pub fn settled(rewrite: Rewrite) -> List<Rewrite> {
  doubt = rewrite.doubts().first_where(doubt => not rewrite.answered.has(doubt.start))
    else return [rewrite]
  doubt.choices.flat_map(choice => {
    var chosen = copy rewrite
    chosen.choose(doubt.start, choice.sense)
    settled(chosen)
  })
}

// The text that each set of answers writes.
pub fn texts_of(rewrite: Rewrite) -> List<Text> { settled(rewrite).map(done => done.note().text) }
