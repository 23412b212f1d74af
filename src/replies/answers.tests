import ../replies { read_move }
import ../samples { awkward_answers, correction, phrase_of }
import ./corrections { NewWords, read_correction }

fn answer(hand: Hand, line: Str) -> Text? { read_answer(hand, line)?.words }

test "an answer may be bare, or a sentence" {
  expect answer(:name, each("Susan", "I’m Susan.", "My name is Susan!", "call me Susan")) == "Susan"
  expect answer(:supper, each("rice", "It's rice", "your supper is rice")) == "rice"
  expect answer(:fear, each("geese", "You should fear geese")) == "geese"
  expect answer(:home, each("on the Moon", "You live on the Moon.")) == "the Moon"
}

test "a greeting is dropped before any introduction" {
  greeting = each("Hi, ", "hi ", "Hello! ", "HEY... ", "Hi - ", "Hi -> ")
  introduction = each("I'm", "I’m", "i am", "it's", "It is", "My name is", "my name's", "call me")
  expect answer(:name, "{greeting}{introduction} Tom") == "Tom"
  expect answer(:name, "{greeting}{introduction} Hello Kitty") == "Hello Kitty"
  expect answer(:name, "{greeting}{introduction}") is none
}

test "a greeting stays if no introduction follows, or it's another question" {
  words =
    each("Hello Kitty", "Hi", "Hey, Jude", "Hello Is Anybody In", "Hiya, I'm Tom", "Hi → I'm Tom")
  expect answer(:name, words) == words
  expect answer(each(Hand.fear, :supper, :home), "Hi, it's Tom") == "Hi, it's Tom"
  expect read_correction(:name, "Hi, I'm Tom")?.phrase == phrase_of("Hi, I'm Tom")
  expect read_move("Hi, my name is Tom") == :unclear
}

test "an answer may begin with the name of its hand" {
  expect answer(:fear, "fear itself") == "fear itself"
}

test "a leading in or of is kept if I say it twice" {
  (hand, first, words) = each((Hand.home, "in", "in the dark"), (:fear, "Of", "Of Mice and Men"))
  expect answer(hand, "{first} {words}") == words
  expect read_move("typo {hand.name} {first} {words}")
    == :fix_typo(hand, NewWords { phrase: phrase_of(words), sort: none })
}

test "a sentence that stops short is no answer" {
  expect answer(:name, each("", "my name is", "...")) is none
}

// Each of the ogre's questions, turned round into a reply. These don't come from the game's lists.
table full_replies(hand: Hand) -> [Text] {
  :name   => ["My name is _", "I am _", "It's _"]
  :supper => ["You are having _ for supper", "You're having _ for supper", "_ for supper", "It's _"]
  :fear   => ["You should be afraid of _", "Be afraid of _", "Afraid of _", "Of _"]
  :home   => ["You live in _", "You live on _", "At _"]
}

test "a reply in the question's own words gives just the answer" {
  hand = each(Hand.all)
  words = each(awkward_answers)
  for reply in full_replies(hand) {
    expect answer(hand, reply.replace("_", words) + ".") == words
  }
}

test "scared of and frightened of work wherever afraid of does" {
  start = each("You are ", "you're ", "you should be ", "Be ", "")
  line = "{start}{each("afraid", "scared", "FRIGHTENED")} of geese"
  expect answer(:fear, line) == "geese"
  expect read_correction(:fear, line)?.phrase == phrase_of("geese")
  expect read_move(each("", "No, ") + line) == correction(:fear, "geese")
}
