// The lists of words that the grammar goes by.

pub fn word_set(list: Str) -> Set<Text> { Set.of(list.words().list().map(word => Text(word))) }

// These are only taken for a name when they have a capital.
pub const everyday_names = word_set("""
  ace amber angel april archer art ash august autumn baker bay bear bill blaze blue bob brook buck
  bud cam can case cash chance charity chase chip christian clay cliff crystal daisy dash dawn dean
  destiny do don dot drew duke earl eve faith fern forest frank gene ginger grace grant gray grey
  guy harmony hazel heath holly honor hope hunter iris ivy jack jade jay jet journey joy june
  junior justice king kit lance lane legend liberty lily lucky major mark mason max may meadow
  melody mercy miles miracle nick noble ocean olive pace page pat patience pearl penny pierce
  precious prince princess promise rain ray reed rich river rob robin rocky rose royal ruby rusty
  sage sandy sky star sterling stone storm sue summer sun sunny trinity trip victor violet wade
  walker will win winter an so bean bug flash rocket tank wall boots speedy lefty red
  """)

pub const months = word_set("april may june august summer autumn winter")

pub const before_months = word_set("in since last this next until by from early late of every")

// A surname by itself only counts after one of these, since so many are ordinary words or places.
pub const before_surnames = word_set("the mr mrs ms mx dr coach team")

pub const determiners = word_set("""
  a an the this that these those my your our his her their its every each some any no another
  """)

// What an object can begin with, besides a determiner.
pub const object_pronouns = word_set("""
  me you us him them it everyone everybody everything anyone anybody anything someone something
  nothing others himself herself themselves themself
  """)

pub const subject_pronouns = word_set("i you we he she they it")
