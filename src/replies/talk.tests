import ../replies { read_move }
import ../samples { correction, phrase_of }

// Returns a line in any case, with or without a question mark.
fn asked_any_way(line: Str) -> Text {
  each("{line}", line.upper_ascii(), line.lower_ascii()) + each("", "?", " ?!", ".", "?'")
}

test "there are several ways to ask about a hand" {
  (line, hand) = each(
    ("What is my name", Hand.name),
    ("What's my name", :name),
    ("Who am I", :name),
    ("What are you afraid of", :fear),
    ("What are you scared of", :fear),
    ("What are you frightened of", :fear),
    ("What is for supper", :supper),
    ("What’s for supper", :supper),
    ("Where do you live", :home),
  )

  expect read_move(asked_any_way(line)) == :talk(:about_hand(hand))
}

test "a hand's name asks about it only with a question mark" {
  hand = each(Hand.all)
  name = each(hand.name, hand.label)
  expect read_move(name + each("?", " ?", "?!", "?\"")) == :talk(:about_hand(hand))
  expect read_move(name + each("", "!")) == :correct(hand, none)
}

test "what about takes all the words that follow it" {
  words = each("Susan", "in a pickle", "rice (food)", "Dwayne \"The Rock\"", "D.C.", "supper")
  line = each("what about ", "WHAT ABOUT: ") + words + each("", "?", " ?!")
  expect read_move(line) == :talk(:about_words(phrase_of(words)))
  expect read_move(each("what about", "what about ...?")) == :unclear
}

test "any line that begins with the word why asks why" {
  expect read_move(asked_any_way(each("Why", "Why are you sulking", "Why, oh why", "Why's that")))
    == :talk(:why)
  expect read_move(each("whyever not", "tell me why")) == :unclear
  expect read_move("fear why") == correction(:fear, "why")
}

test "I can ask what if I walk on" {
  line = each("What if I walk on", "What if I go on", "What if... walk on")
  expect read_move(line + each("", "?", " ?!")) == :talk(:what_if(:walk_on))
}

test "there's no plan without a hand and some words" {
  rest = each("", " home", " home (far)", " Mars", " you live on", " I", " hint", " what if name X")
  expect read_move("what if{rest}{each("", "?")}") == :talk(:what_if(none))
}

test "manners have to be the whole line" {
  (line, courtesy) = each(
    ("Hello", Courtesy.greeting),
    ("Hi", :greeting),
    ("Thanks", :thanks),
    ("Thank you", :thanks),
    ("Sorry", :apology),
  )

  expect read_move(asked_any_way(line)) == :talk(:courtesy(courtesy))
  expect read_move("{line} Kitty") == :unclear
  expect read_move("name {line}") == correction(:name, line)
}

test "I can ask about the ceremony" {
  (subject, tradition) = each(("Nyepi", Tradition.nyepi), ("an ogoh-ogoh", :ogoh_ogoh))
  line = asked_any_way(each("What is ", "What's ") + subject)
  expect read_move(line) == :talk(:about_tradition(tradition))
}

test "look and board show the board, as whole lines" {
  expect read_move(asked_any_way(each("Look", "Board"))) == :talk(:look)
  expect read_move(each("look out", "what is my name again", "what are you")) == :unclear
  expect read_move("name look") == correction(:name, "look")
}

test "whatever follows why or what if, it's talk" (rest: Text) {
  expect read_move("why {rest}") == :talk(:why)
  expect read_move("what if {rest}") is :talk(:what_if(_))
  expect read_move("what about {rest}") is :talk(:about_words(_)) | :unclear
}
