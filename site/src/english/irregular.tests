// English's irregular verbs, written out apart from the lexicon so that they can test it.

pub data Irregular { present: Text, past: Text, participle: Text }

pub const irregulars: List<Irregular> = """
  arise/arose/arisen awake/awoke/awoken bear/bore/borne beat/beat/beaten become/became/become
  begin/began/begun bend/bent/bent bet/bet/bet bid/bid/bid bind/bound/bound bite/bit/bitten
  bleed/bled/bled blow/blew/blown break/broke/broken breed/bred/bred bring/brought/brought
  broadcast/broadcast/broadcast build/built/built burst/burst/burst buy/bought/bought cast/cast/cast
  catch/caught/caught choose/chose/chosen cling/clung/clung come/came/come cost/cost/cost
  creep/crept/crept cut/cut/cut deal/dealt/dealt dig/dug/dug draw/drew/drawn drink/drank/drunk
  drive/drove/driven eat/ate/eaten fall/fell/fallen feed/fed/fed feel/felt/felt fight/fought/fought
  find/found/found fit/fit/fit flee/fled/fled fling/flung/flung fly/flew/flown
  forbid/forbade/forbidden foresee/foresaw/foreseen forget/forgot/forgotten forgive/forgave/forgiven
  freeze/froze/frozen give/gave/given go/went/gone grind/ground/ground grow/grew/grown
  hang/hung/hung hear/heard/heard hide/hid/hidden hit/hit/hit hold/held/held hurt/hurt/hurt
  keep/kept/kept kneel/knelt/knelt know/knew/known lay/laid/laid lead/led/led leap/leapt/leapt
  leave/left/left lend/lent/lent let/let/let lie/lay/lain light/lit/lit lose/lost/lost
  make/made/made mean/meant/meant meet/met/met mislead/misled/misled mistake/mistook/mistaken
  outdo/outdid/outdone outgrow/outgrew/outgrown outrun/outran/outrun outshine/outshone/outshone
  outthink/outthought/outthought overcome/overcame/overcome overtake/overtook/overtaken
  pay/paid/paid prove/proved/proven put/put/put quit/quit/quit read/read/read repay/repaid/repaid
  rewrite/rewrote/rewritten ride/rode/ridden ring/rang/rung rise/rose/risen run/ran/run
  say/said/said see/saw/seen seek/sought/sought sell/sold/sold send/sent/sent set/set/set
  shake/shook/shaken shed/shed/shed shine/shone/shone shoot/shot/shot show/showed/shown
  shrink/shrank/shrunk shut/shut/shut sing/sang/sung sink/sank/sunk sit/sat/sat slay/slew/slain
  sleep/slept/slept slide/slid/slid sling/slung/slung sneak/snuck/snuck sow/sowed/sown
  speak/spoke/spoken speed/sped/sped spend/spent/spent spin/spun/spun split/split/split
  spread/spread/spread spring/sprang/sprung stand/stood/stood steal/stole/stolen stick/stuck/stuck
  sting/stung/stung strike/struck/struck string/strung/strung strive/strove/striven
  swear/swore/sworn sweep/swept/swept swim/swam/swum swing/swung/swung take/took/taken
  teach/taught/taught tear/tore/torn tell/told/told think/thought/thought throw/threw/thrown
  thrust/thrust/thrust tread/trod/trodden undergo/underwent/undergone undo/undid/undone
  understand/understood/understood upset/upset/upset wake/woke/woken wear/wore/worn
  weave/wove/woven weep/wept/wept win/won/won wind/wound/wound withdraw/withdrew/withdrawn
  wring/wrung/wrung write/wrote/written
  """.words()
  .list()
  .map(entry => {
    forms = entry.split('/').list()
    Irregular { present: forms[0], past: forms[1], participle: forms[2] }
  })
