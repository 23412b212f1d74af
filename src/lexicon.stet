// The few things that the ogre recognizes without being told what they are. They include the names
// of the kinds, so a reply to "what sort of thing is it?" is read in the same way.
import unicode
import ./memory { Kind }
import ./phrase { Phrase, bare }

const people = """
  aunt auntie baby boss brother cousin dad daughter dentist doctor father friend grandma grandfather
  grandmother grandpa husband kadek ketut komang landlord mom mother mum neighbor neighbour nyoman
  person putu sister somebody someone son susan teacher uncle wayan wife
  """

const foods = """
  apple bakso banana bean biscuit bread burger cabbage cake candy carrot cheese chili chip chocolate
  coconut coffee cookie corn cream curry custard doughnut dumpling durian egg food fried fries fruit
  goreng jam klepon lawar mango mangoes nasi noodle omelette pancake papaya pasta peanut pie
  pineapple pisang pizza porridge potato potatoes pudding rambutan rice salad sambal sandwich satay
  sate sausage soup spicy stew sushi taco tea tempe tempeh toast tofu waffle
  """

const frights = """
  bat bath bee clown cockroach crocodile dark darkness dragon exam fire fright geese ghost goose
  height homework lightning mice monster mosquito mosquitoes mouse nightmare rat scary scorpion
  shark snake spider storm tax thunder tiger vampire wasp wolf wolves zombie
  """

const near_places = """
  apartment attic backyard bali bathroom bed bedroom close cupboard denpasar door garage garden here
  house kitchen near nearby porch shed sofa street ubud village yard
  """

const far_places = """
  abroad africa alaska america antarctica arctic argentina atlantis australia brazil canada china
  distant egypt england europe everest far faraway france galaxy germany greenland himalayas iceland
  india ireland italy japan jupiter london mars mexico moon neptune norway ocean overseas pacific
  paris peru pluto sahara saturn scotland sea siberia space spain star sweden timbuktu tokyo venus
  wales
  """

// These don't change what sort of thing a phrase names.
const little_words = """
  a an and angry away big cold giant hot ice is it it's its little lots my next of old our
  really small some something somewhere that's the tiny very your
  """

table vocabulary(kind: Kind) -> Str {
  :someone => people
  :food    => foods
  :fright  => frights
  :near    => near_places
  :far     => far_places
}

// Returns none unless every word that matters points to the same kind, since a sea bass isn't far
// away. A wrong guess could cost the player the game, while asking costs only a line.
pub fn recognize(phrase: Phrase) -> Kind? {
  telling = unicode.words(phrase.key).filter(word => not little_words.words().has(word))
  if telling.is_empty() or phrase.has_initial { return none }

  Kind.all.first_where(kind => telling.all(word => is_listed(word, vocabulary(kind))))
}

// Like `recognize`, but a food or a fright with a capital may be a name, such as the Big Apple.
pub fn recognize_for_sure(phrase: Phrase) -> Kind? {
  kind = try recognize(phrase)
  has_capital = unicode.words(phrase.words).any(word => {
    word.char_list().any(unicode.is_upper) and not little_words.words().has(bare(word))
  })

  if has_capital and kind is :food | :fright { none } else { kind }
}

fn is_listed(word: Str, entries: Str) -> Bool {
  entries.words().any(entry => is_form_of(word, entry))
}

fn is_form_of(word: Str, entry: Str) -> Bool {
  ending = word.strip_prefix(entry) else return false
  takes_es = entry.ends_with("ch") or entry.ends_with("x")
  ending.is_empty() or ending == if takes_es { "es" } else { "s" }
}
