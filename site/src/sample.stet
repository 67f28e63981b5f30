// The squad that a first visit shows, partway through the job.

import ./english/person { Person }
import ./english/pronouns { Pronouns }
import ./english/words { Mark }
import ./rules/note { Note }
import ./rules/overlap { Outline }
import ./rules/redrafting
import ./rules/squad { Squad }
import ./rules/template { Template }
import ./rules/wording { Names }

// A star comes before each name that's there on purpose.
const roster: List<(Text, Text, Pronouns, Text)> = [
  (
    "Maya",
    "Okafor",
    :she,
    """
      Maya has been a joy to coach this season. Her run down the wing against Riverside, past three defenders in the pouring rain, is the thing I'll remember longest. She never gives up on a ball, and she makes everyone around her braver.

      Leo always stays behind to collect the cones. Over the summer, I'd like her to practice crossing with her left foot.
      """,
  ),
  (
    "Zuri",
    "Okafor",
    :she,
    """
      Zuri has been a joy to coach this season. She reads the game like someone twice her age, and her interception in the semifinal saved our afternoon. She never gives up on a ball, and she makes everyone around her braver. Her next step is to call out what she sees.
      """,
  ),
  (
    "Leo",
    "Park",
    :he,
    """
      Leo volunteered to go in goal when nobody else would, and he has made the job his own. His penalty save at Oakwood had every parent on their feet. He always stays behind to collect the cones. Next year he should work on throwing the ball out early.
      """,
  ),
  (
    "Sam",
    "Rivera",
    :they,
    """
      Sam is the calmest passer we have. They look up, find the open player and make it seem easy. They set up *Theo for his first goal ever, and they cheered louder than anyone. My challenge for Sam is to take the shot themselves now and then.
      """,
  ),
  (
    "Theo",
    "Lindqvist",
    :he,
    """
      Theo has been a joy to coach this season. In September he hid from the ball, and in November he scored with it. He listens carefully and tries every new thing twice. He needs to trust his speed when there is grass in front of him.
      """,
  ),
  (
    "Priya",
    "Nair",
    :she,
    """
      Nobody gets past Priya twice. She times her tackles beautifully and is always the first to help an opponent up. She has grown so much since our first muddy Saturday, and I hope she knows it.
      """,
  ),
  (
    "Mateo",
    "Alvarez",
    :he,
    """
      Mateo has been a joy to coach this season. He brings a smile to every practice. He listens carefully and tries every new thing twice. He should work on keeping his head up when he dribbles.
      """,
  ),
  (
    "Noah",
    "Feldman",
    :he,
    """
      Noah has been a joy to coach this season. He brings a smile to every practice. He should work on keeping his head up when he dribbles. I can't wait for spring.
      """,
  ),
  (
    "Grace",
    "Kim",
    :she,
    """
      Grace takes a corner like she is mailing a letter: it arrives exactly where she addressed it. She doesn't say much, but the whole team settles down when she is on the field. I'd love to see her ask for the ball more often.
      """,
  ),
  (
    "Eli",
    "Brennan",
    :he,
    """
      Eli tracks back faster than any winger I have coached. His jokes got us through a very cold October. He needs to breathe for a second before he shoots, because he has more time than he thinks.
      """,
  ),
  (
    "Finn",
    "Brennan",
    :he,
    """
      Finn's header against Hillcrest was the bravest goal of our year. He is the first to arrive and the last to stop running. His jokes got us through a very cold October. This winter, practice receiving the ball on the half turn, and spring will feel easy.
      """,
  ),
  (
    "Amara",
    "Diallo",
    :she,
    "Amara joined us late and was one of the gang within a week. She brings a smile to every practice.",
  ),
  (
    "Rowan",
    "Hughes",
    :they,
    "Rowan's footwork in tight spaces is a delight. They aren't afraid of anyone, however tall.",
  ),
  ("Jonah", "Weiss", :he, ""),
  ("Lucía", "Moreno", :she, ""),
  ("Kai", "Tanaka", :they, ""),
]

// The sentences that the coach has confirmed as compliments. The other notes still ask.
const compliments: List<Text> = [
  "His penalty save at Oakwood had every parent on their feet.",
  "Sam is the calmest passer we have.",
  "Grace takes a corner like she is mailing a letter: it arrives exactly where she addressed it.",
  "She times her tackles beautifully and is always the first to help an opponent up.",
  "Eli tracks back faster than any winger I have coached.",
  "Finn's header against Hillcrest was the bravest goal of our year.",
]

// And those that he's confirmed as something to work on.
const advice: List<Text> = [
  "Next year he should work on throwing the ball out early.",
  "My challenge for Sam is to take the shot themselves now and then.",
  "I'd love to see her ask for the ball more often.",
  "He needs to trust his speed when there is grass in front of him.",
  "He needs to breathe for a second before he shoots, because he has more time than he thinks.",
]

// These two are worded for the first player.
const opening = "Thank you for sharing Maya with us this fall. We finished with six wins, three draws and a great many muddy socks."
const closing = "Training starts again on March 14, and I hope she comes back for it."

pub fn sample_squad() -> Squad {
  var squad = Squad()
  squad.team = "Maple Street Comets"
  squad.sign_off = "See you in the spring,\nCoach Dan"
  squad.is_sample = true
  for (name, surname, pronouns, text) in roster {
    id = squad.add(Person { id: 0, name, surname, pronouns })
    squad.write(id, starred_note(text))
  }

  squad.bookends.opening.template = for_everyone(opening, squad)
  squad.bookends.closing.template = for_everyone(closing, squad)

  names = Names(squad.cast().people)
  for text in compliments { squad.labels[wording_key(text, names)] = :compliment }
  for text in advice { squad.labels[wording_key(text, names)] = :advice }

  squad
}

fn for_everyone(text: Str, squad: Squad) -> Template {
  redrafting.redraft(Template {}, text, squad.players[0].person, squad.cast()).template()
    else panic("the sample raises no question")
}

fn wording_key(text: Str, names: Names) -> Text {
  Outline(wording.wording_of(words.split(text), names)).whole
}

fn starred_note(text: Str) -> Note {
  (before, some(after)) = text.cut('*') else return Note { text }
  Note {
    text: "{before}{after}",
    on_purpose: [Mark { start: before.size, key: words.split(after)[0].key }],
  }
}
