// Sentences such as a coach writes. Each [a|b] gives the words for Maya and for Sam.

import ../rules/rewrite { Rewrite }
import ../testing/answering { texts_of }
import ../testing/examples { cast, maya, sam }
import ./names { Cast }
import ./person { Person }
import ./reading
import ./retelling
import ./words { Who, Word }

// The page gets these right in both directions, with no help.
pub const certain = """
  [She works|They work] hard, [listens|listen] well, and always [has|have] a smile.
  [Maya|Sam] always does [her|their] best and never complains.
  When [she gets|they get] the ball [she looks|they look] up and [picks|pick] out a pass.
  [She|They] not only [defends|defend] well but also [scores|score] goals.
  [She is|They are] kind, funny and fearless.
  I know [she|they] will keep improving if [she practices|they practice].
  Whether [she wins or loses|they win or lose], [she shakes|they shake] hands and [thanks|thank] the referee.
  [She shows|They show] up early, [stays|stay] late, and [asks|ask] good questions.
  It has been a pleasure coaching [her|them] this year.
  I told [her she was|them they were] ready, and [she was|they were].
  [She flies|They fly] down the wing and [crosses|cross] early.
  [She dribbles, passes, and shoots|They dribble, pass, and shoot] with both feet.
  [She's|They've] got a great left foot and [isn't|aren't] afraid to use it.
  [She's|They've] been our rock and [has|have] never missed a game.
  Everything [she does|they do] makes us better.
  The way [she plays and trains|they play and train] sets the tone.
  [She|They] always, always [tries|try].
  [She stays|They stay] calm under pressure, which helps the team.
  [She plays|They play] with heart, and [her|their] effort lifts everyone.
  [She's|They're] always smiling and [encourages her|encourage their] friends.
  If [she keeps her|they keep their] head up, [she sees|they see] everything.
  Give [her|them] the ball and [she creates|they create] chances.
  [She gives her|They give their] all.
  [She sees|They see] Leo and [passes|pass] to him when he is open.
  [She plays|They play] hard but fair.
  [She was|They were] nervous at first but now [takes|take] charge.
  [She is|They are] kind and always cheerful.
  [She works|They work] hard and never [thinks|think] of [herself|themselves].
  When [she gets|they get] the ball, watch out!
  [She herself says|They themselves say] so.
  [She|They] (like the rest) [loves|love] it.
  [She|They] this year [has|have] grown.
  [She|They] 100% [deserves|deserve] it.
  [She "owns"|They "own"] the box.
  [She|They] *really* [tries|try].
  [She demos|They demo] each drill.
  [She stomachs|They stomach] a loss well.
  [She quizzes|They quiz] me on tactics.
  [She whizzes|They whiz] past defenders.
  [She buses|They bus] to games.
  [She buzzes|They buzz] around the box.
  [She|They] ain't slow, and [she|they] wanna win.
  """

// It gets these right too, but first asks about the role of "her".
pub const open_roles = """
  I have loved watching [her|their] confidence grow.
  I've watched [her|them] develop into a leader.
  I'm proud of [her|their] hard work.
  [She|They]—like [her|their] dad—[loves|love] the game.
  [She makes|They make] everyone around [her|them] braver.
  [She is|They are] a joy, thanks to [her|their] parents.
  """

// It asks about these in at least one direction, and the right answer is among its choices.
pub const doubtful = """
  [She has|They have] great speed, control and vision.
  [She needs|They need] to look up and pass sooner.
  [She helps|They help] teammates get up and keep going.
  [She reads|They read] the game well.
  [She|They] hit the post twice.
  [She defends|They defend] well, [communicates|communicate] clearly.
  [She|They] had a great year, keep it up!
  [She outworks|They outwork] everyone and [outruns|outrun] most.
  [She works|They work] hard and [dazzles|dazzle] crowds.
  [She's|They're] a leader who leads by example and inspires others.
  [Maya|Sam] supports [her|their] teammates when they are down.
  [Maya's|Sam's] passes are crisp and they always arrive.
  [She makes|They make] good decisions; [she rarely panics|they rarely panic].
  The players who trained with [her|them] improved.
  I love [her|their] calm, steady play.
  We will miss [her|them] next year.
  [She is|They are] a joy, and thank you for that.
  [She is|They are] kind and always upbeat.
  [She runs|They run] and posthaste [zigzags|zigzag].
  [She scores|They score] and crowds roar.
  [She has|They have] a great attitude and [contributes|contribute] in every game.
  [She catches|They catch] high balls with confidence and [distributes|distribute] quickly.
  [She gets|They get] the ball and [zigzags|zigzag] past defenders.
  [She marks|They mark] tightly, [tackles|tackle] cleanly and rarely [fouls|foul].
  [She presses|They press] high, [forces|force] mistakes and [pounces|pounce] on them.
  [She collects|They collect] the cones and pinnies.
  [She's|They're] loved by all.
  [She's|They've] set the tone.
  [She's|They're] known for it.
  [She runs|They run] - [zigzags|zigzag] even.
  I gave [her|them] confidence.
  I gave [her|their] dad the ball.
  I have [her|their] back.
  We want [her|them] back.
  [She is|They are] faster than he, [works|work] hard, [smiles|smile] a lot and [sings|sing].
  [Maya|Sam] ran and Ava watched [her|their] pass.
  [Maya|Sam] set up Ava. She scored her first goal. She was thrilled.
  [Her|Their] mom came to every game. She brought her own oranges.
  Defenders try to stop [Maya|Sam]. They never manage it.
  [She plays|They play] hard and after practice [helps|help] out.
  [She plays|They play] hard and this season [has|have] grown.
  [She gets|They get] knocked down, and when that happens [gets|get] up.
  [She is|They are] fast, and so is Leo.
  Coaching [her|them] taught me a lot.
  I saw [her|them] yesterday.
  I made [her|them] captain.
  """

pub fn version(line: Str, side: Int) -> Text {
  (before, some(rest)) = line.cut('[') else return line
  (choices, after) = rest.cut(']')
  "{before}{choices.split('|').list()[side]}{version(after else "", side)}"
}

// What each set of answers to the page's questions would give.
pub fn outcomes(text: Str, from: Person, to: Person, among: Cast = cast()) -> List<Text> {
  passage = reading.read_text(text, from, among).flatten()
  texts_of(Rewrite { passage, from: :player(from.id), to, owner: to })
}

test "ordinary sentences are adapted with no questions" {
  for line in certain.lines() {
    (hers, theirs) = (version(line, 0), version(line, 1))
    expect outcomes(hers, maya, sam) == [theirs]
    expect outcomes(theirs, sam, maya) == [hers]
  }
}

test "where only the role of her is open, that's the one question, and the guess is right" {
  for line in open_roles.lines() {
    (hers, theirs) = (version(line, 0), version(line, 1))
    passage = reading.read_text(hers, maya, cast()).flatten()
    doubts = retelling.doubts(passage, :player(maya.id), sam)
    expect doubts.map(doubt => doubt.choices.map(choice => choice.text).join("/")) == ["their/them"]
    expect words.joined(retelling.retell(passage, :player(maya.id), sam)) == theirs
    expect outcomes(theirs, sam, maya) == [hers]
  }
}

test "a doubtful sentence can always be adapted rightly" {
  for line in doubtful.lines() {
    (hers, theirs) = (version(line, 0), version(line, 1))
    expect outcomes(hers, maya, sam).filter(text => text == theirs) == [theirs]
    expect outcomes(theirs, sam, maya).filter(text => text == hers) == [hers]
  }
}
