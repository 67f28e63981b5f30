// The lists of words that the grammar goes by.

pub fn word_set(list: Str) -> Set<Text> { Set.of(list.words().list().map(word => Text(word))) }

// These are only taken for a name when they have a capital.
pub const everyday_names = word_set("""
  ace amber angel april archer art ash august autumn baker bay bear bill blaze blue bob brook buck
  bud cam can case cash chance charity chase chip christian clay cliff crystal daisy dash dawn dean
  destiny do don dot drew duke earl eve faith fern forest frank gene ginger grace grant gray grey
  guy harmony hazel heath holly honor hope hunter iris ivy jack jade jay jet journey joy june
  junior justice king kit lance lane legend liberty lily lucky major mark mason max may meadow
  melody mercy miles miracle nick noble ocean olive pace page pat patience pearl penny pierce
  precious prince princess promise rain ray reed rich river rob robin rocky rose royal ruby rusty
  sage sandy sky star sterling stone storm sue summer sun sunny trinity trip victor violet wade
  walker will win winter an so bean bug flash rocket tank wall boots speedy lefty red
  """)

// The everyday names that are also a month or a season.
pub const calendar_names = word_set("april may june august summer autumn winter")

// After one of these, such a name is probably a date, as in "in April".
pub const before_dates = word_set("in since last this next until early late every")

// These come before a date too, but are as likely to come before a child: "proud of April".
pub const before_dates_or_names = word_set("by from of")

// The names that often begin a sentence as words, as in "Hope you rest" and "Chase the ball".
pub const opening_words =
  word_set("an can chase chip do hope mark may pace pat promise so will win")

// A surname by itself is only sure after one of these, since so many are ordinary words or places.
// After "coach" it's then only taken as likely, since it could be the coach's own.
pub const before_surnames = word_set("the mr mrs ms mx dr coach team")

pub const determiners = word_set("""
  a an the this that these those my your our his her their its every each some any no another
  """)

// What an object can begin with, besides a determiner.
pub const object_pronouns = word_set("""
  me you us him them it everyone everybody everything anyone anybody anything someone something
  nothing others himself herself themselves themself
  """)

pub const subject_pronouns = word_set("i you we he she they it")

pub const prepositions = word_set("""
  about above across after against along among around as at away back before behind beside between
  beyond by down during for forward from in inside into like near of off on onto out outside over
  past since through throughout to together toward towards under until up upon with within without
  """)

pub const conjunctions = word_set("and but or yet then nor")

// These begin a clause inside another.
pub const subordinators = word_set("""
  when whenever while whether if unless because although though where wherever that who whom whose
  which what whatever how why once until
  """)

// Those of both lists that are always conjunctions, and "so". "After" and "than" can take an
// object.
pub const sure_conjunctions = word_set("""
  and but or yet nor so when whenever while whether if unless because although though where wherever
  """)

pub const forms_of_be =
  word_set("am is isn't are aren't was wasn't were weren't be been being 'm 're")

// Adverbs that can stand between a subject and its verb, besides those that end in "ly".
pub const adverbs = word_set("""
  afterward afterwards again almost alone already also altogether always anyway even ever first
  however indeed instead just later likewise maybe meanwhile never nevertheless nonetheless not now
  nowadays often oftentimes once otherwise perhaps quite rather seldom simply so somehow sometimes
  soon still sure then therefore thus too twice very
  """)

// These can stand before a second verb too, though they're more often something else.
pub const occasional_adverbs =
  word_set("besides best both either last most much neither next overall since throughout together")

pub const adverb_pairs: List<(Text, Text)> = [
  ("no", "longer"), ("more", "than"), ("kind", "of"), ("sort", "of"), ("of", "course"),
  ("at", "times"), ("at", "least"), ("in", "fact"), ("pretty", "much"), ("most", "often"),
  ("above", "all"), ("in", "turn"), ("right", "away"), ("at", "once"), ("at", "last"),
  ("no", "doubt"), ("yet", "again"), ("by", "far"), ("for", "sure"), ("all", "but"),
]

// Adverbs that come after a verb.
pub const manners = word_set("""
  well hard harder fast faster better more less deep wide high low far straight here there today
  """)

pub const not_adverbs = word_set("""
  ally apply belly bully comply dally dillydally family fly friendly imply jolly lively lovely
  misapply multiply outfly rally reapply rely reply resupply sally sully supply tally
  """)

pub const modals = word_set("""
  can can't cannot could couldn't may might must mustn't ought shall should shouldn't will won't
  would wouldn't did didn't 'll 'd be better ain't gonna gotta wanna
  """)

pub const irregular_pasts = word_set("""
  arose ate awoke became began bent bit bled blew bore bought bred broke brought built burnt came
  caught chose clung crept dealt dove drank dreamt drew drove dug dwelt fed fell felt fled flew
  flung forbade foresaw forgave forgot fought found froze gave got grew had hadn't heard held hid
  hung kept knelt knew laid leapt learnt led left lent lit lost made meant met misled mistook outdid
  outfought outgrew outran outshone outshot outthought overcame overheard overran oversaw overtook
  paid ran rang rebuilt repaid rewrote rode rose said sang sank sat saw sent shone shook shot shrank
  slept slid slung slunk snuck sold sought spat sped spent spoke sprang sprung spun stole stood
  strode strove struck strung stuck stung swam swept swore swung taught thought threw told took tore
  trod understood undertook underwent undid upheld went wept withdrew withheld withstood woke won
  wore wove wrote wrung
  agreed disagreed freed guaranteed refereed teed
  """)

// "They put" could be now or last week.
pub const same_in_the_past =
  word_set("beat bet burst cost cut hit hurt let put quit read set shed shut split spread")

// These end as a past tense does, but aren't one.
pub const not_pasts = word_set("embed shed shred sled")

// Those that aren't in the lists above.
pub const irregular_participles = word_set("""
  arisen awoken beaten become been begun bid bidden bitten blown born borne bound broadcast broken
  cast chosen come done drawn driven drunk eaten fallen fit flown forgotten forsaken frozen given
  gone gotten ground grown hewn hidden knit known lain mown overcome proven rid ridden risen run
  rung seen sewn shaken shaven shorn shown shrunk slain slit smelt smitten sown spelt spilt spoilt
  spoken stolen strewn stricken stridden striven stunk sung sunk swollen sworn swum taken thrown
  thrust torn trodden wed wet woken worn wound woven written wrought
  """)

pub const verb_prefixes: List<Text> = [
  "be", "for", "fore", "mis", "off", "out", "over", "re", "un", "under", "up", "with",
]

// After "she's", these usually describe her, and so the "'s" is likelier "is".
pub const describing_participles = word_set("""
  accomplished admired advanced adored appreciated balanced beloved built committed composed
  coordinated dedicated destined determined devoted disciplined engaged excited experienced focused
  gifted grounded headed injured interested invested involved liked locked loved meant motivated
  needed organized poised prepared relaxed reserved respected scared skilled spirited suited
  supposed talented tired trusted valued welcomed worried
  """)

// A word after "and" is taken for a second verb if it's here, or in the next list.
pub const verbs = word_set("""
  accept act adapt add adjust admit allow anticipate apply arrive ask beat become begin believe
  belong bend bounce bring build calm carry celebrate cheer choose clap clear close collect come
  commit communicate compete congratulate connect continue create defend deliver deserve
  develop direct earn embrace encourage enjoy expect feel find follow forget get give go greet grow
  handle hate hesitate hold improve include inspire intercept invite join keep know learn leave let
  lift like listen live lose make mean meet motivate need notice offer open organize pick prefer
  prepare pretend protect prove put quit react read receive recover refuse remain remember remind
  respond rush say score see seem send set settle share shine shoot show sing sit speak
  spend spread stand stay take teach tell tend thank think thrive track train treat try understand
  use volunteer wait walk want warm watch wear welcome worry complain argue brag blame drift rely
  """)

pub const verbs_or_nouns = word_set("""
  assist attack balance battle block break call care catch challenge change charge chase check chip
  comfort control cover cross cut dance dive dribble drive drop fight finish flick focus head help hit hope
  hug hustle joke juggle jump kick laugh lead look love mark move pace pass play practice press
  pressure punt push race respect run save shield shout slide smile sprint start steal step stop strike
  support switch tackle talk throw touch trap trust turn volley win work
  """)

// Directly after a pronoun, these are known to be its verb too. Anywhere else, many are nouns. None
// may be a past tense as well, as "lay" is, or often come before a verb, as "hand" does.
pub const first_verbs = word_set("""
  absorb accelerate accomplish ache achieve admire adore advance agree aim amaze anchor answer
  apologize appear appreciate approach attempt attend avoid back bang bark beam beg behave belt
  benefit blast blaze blend bloom blossom blow boost boot boss bother breathe brighten brush bury
  bus buzz captain chant chat clean climb coach combine command complete compliment concede
  concentrate consider contain contest contribute convert cook coordinate count crack crash crave
  crush cry curl dare dart dash dazzle deal decide dedicate deflect delight demand demo demonstrate
  deny depend dictate die dig disappear disappoint discover display disrupt distribute dodge
  dominate doubt draw dream drink ease eat elevate embody empower energize engage ensure enter
  entertain escape exceed excel excite execute exemplify exhibit experiment explain explode explore
  express exude face fail fake fall fear feed feint fetch field figure fill fire fix flash float
  flourish flow fly fool force forgive foul freeze fuel gain gallop gather giggle glide glow grab
  grasp grin grind guard guess guide hang harass hassle hear hide honor hop hound hum hunt hurdle
  hurry ignore imagine impress influence insist involve jockey jog lack land launch lean leap lend
  lie light line lob lock loft manage master match matter mature mentor mind miss mix model mop nail
  nod nutmeg observe occupy operate orchestrate outhustle outmuscle outplay outrun outshine outsmart
  outwork overcome overlap owe own pack panic participate patrol pay perform persevere persist pitch
  place plan plant pop position possess pounce practise praise probe produce progress promise
  provide pull punch punish quiz radiate raise rally reach realize reassure rebound recognize
  reflect refocus regroup relax release relish repeat represent require rescue resist rest retreat
  return reward ride ring rip rise risk roam roar rock roll root rotate sacrifice scan scramble
  scream search seek seize sense serve shake shape shift shrug shuffle skip slam sleep slice slip
  slot slow smash smother snap sneak soak soar solve sort sound spark sparkle spin spot spring
  squeeze steady steer stick stomach stretch strive struggle study stumble succeed suggest suit
  supply surge surprise sweep swerve swim swing tap tear tease test thread tie time tiptoe tire top
  toss travel trick trip tuck twist unite unleash unlock urge value visit wake wander waste wave
  weave whip whisper whiz wish wonder wow write yell zigzag zip zoom
  """)

// The second word takes the ending, with or without a hyphen.
pub const two_word_verbs: List<(Text, Text)> = [
  ("high", "five"), ("slide", "tackle"), ("drop", "kick"), ("back", "heel"), ("back", "pass"),
  ("head", "fake"), ("cross", "train"), ("fist", "bump"), ("toe", "poke"), ("double", "team"),
]

pub const verbs_or_adjectives = word_set("""
  alert brave calm clean clear close cool direct humble open quiet ready smart steady tough warm
  welcome
  """)

// The page asks about no word of these two lists, so they mustn't have any that can be a verb.
pub const adjectives = word_set("""
  able accurate afraid aggressive agile athletic big bold bright careful cheerful clever competitive
  confident considerate consistent courageous creative curious dependable eager easy energetic
  enthusiastic excellent fair fearless fierce friendly fun funny generous gentle good graceful
  gracious great happy helpful honest joyful kind lively loud lovely loyal modest new nice patient
  polite positive powerful proud quick real relentless reliable resilient respectful selfless sharp
  skillful small special strong stronger supportive sweet tall tenacious thoughtful tireless
  unselfish wonderful young
  """)

pub const never_verbs = word_set("""
  ability accuracy agility attacker attitude besides boy child children confidence courage
  creativity defender despite determination effort either energy enough enthusiasm except family
  feet few four girl goal goalie heart joy keeper kindness leadership lots many midfield most much
  neither next nobody one opponent other overall patience player plenty plus several skill somebody
  sportsmanship stamina strength striker such teammate teamwork technique three two unlike vision
  winger
  """)

// These often begin a time, as in "every week", and not an object.
pub const time_openers = word_set("each every that this")

// These take an object and then a verb or an adjective, as in "watch her play" and "makes her
// special".
pub const verbs_with_complements = word_set("""
  find found have had hear heard help helped helping keep keeping kept let letting made make making
  saw see seeing seen watch watched watching
  """)

// These take two objects, as in "gave her confidence".
pub const verbs_of_giving = word_set("""
  bring brought call called earn earned gave give given giving offer offered send sent show showed
  taught teach tell told win wish wishing won
  """)

// Whoever does one of these does the verb after its "to", as in "needs to trust".
pub const verbs_of_trying = word_set("""
  began begins begun continue continued continues had has have learn learned learning learns likes
  loved loves need needed needs ought start started starting starts tried tries try trying want
  wanted wants
  """)

pub const verbs_of_carrying =
  word_set("bring bringing brings brought carried carries carry carrying take takes taking took")

// These give somebody a title, as in "named her captain".
pub const verbs_of_naming = word_set("""
  appoint appointed choose chose elect elected made make makes making name named naming pick picked
  vote voted
  """)

pub const complements = word_set("""
  able brave busy calm confident dangerous different easy fun good great hard happy impossible proud
  ready safe special strong stronger tough unique unstoppable valuable
  """)

// Words for other people, whom a later pronoun might mean.
pub const women = word_set("aunt grandma grandmother mom mother mrs ms mum sister")
pub const men = word_set("brother dad father grandfather grandpa mr uncle")
pub const men_or_women = word_set("cousin friend opponent ref referee teammate twin")
pub const positions = word_set("attacker captain coach defender goalie keeper striker winger")
pub const groups = word_set("""
  anybody anyone attackers boys brothers children coaches crowd defenders defense everybody everyone
  families family fans forwards friends girls goalies keepers kids nobody opponents others parents
  people players referees siblings sisters somebody someone squad strikers team teammates teams
  twins wingers
  """)

// Small words that can still follow "his" or "her", as in "his every move".
pub const after_possessives = word_set("back every forward inside outside past will")

// The page asks nothing about a "her" or a "his" before one of these. So it mustn't have any word
// that can follow "his", as in "his through balls", "his on field voice" and "his no look pass".
pub const never_after_possessives = word_set("""
  a an the this that these those my your our his her their its some any another
  i me you we us he him she it they them himself herself themselves themself
  about among as at by despite during for from into of onto since throughout to toward towards until
  upon with within without
  although because but how if nor than though unless when whenever where wherever whether which
  while who whom whose why what
  is isn't are aren't was wasn't were weren't has hasn't had hadn't could should would
  again here there
  """)

pub const times =
  word_set("day fall game match practice saturday season spring summer time week year")

pub const days = word_set("""
  yesterday tomorrow tonight monday tuesday wednesday thursday friday saturday sunday
  """)

pub const full_months = word_set("""
  january february march april may june july august september october november december
  """)

pub const short_months = word_set("jan feb mar apr jun jul aug sep sept oct nov dec")

// Those that a day of the month is written with.
pub const spelled_numbers = word_set("""
  one two three four five six seven eight nine ten eleven twelve thirteen fourteen fifteen sixteen
  seventeen eighteen nineteen twenty thirty first second third fourth fifth sixth seventh eighth
  ninth tenth eleventh twelfth thirteenth fourteenth fifteenth sixteenth seventeenth eighteenth
  nineteenth twentieth thirtieth
  """)

const holidays = word_set("christmas easter halloween thanksgiving")

// The months, the holidays and three seasons, which can have a capital without being a name.
pub const times_of_year = union([calendar_names, full_months, holidays])

// The words of the lists above that are neither verbs nor small words.
pub const other_words = union([
  adjectives, adverbs, days, groups, manners, men, modals, never_verbs, occasional_adverbs,
  positions, short_months, men_or_women, times, women,
])

fn union(lists: [Set<Text>]) -> Set<Text> { Set.of(lists.flat_map(list => list.keys())) }
