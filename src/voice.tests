import ./memory { Kind }
import ./replies
import ./samples { carried, phrase_of, questions_recalled_in, said, susans_ogre }

test "every retort mentions the player's words" {
  lines = retorts.about(each(Hand.all), each(Kind.all), phrase_of("Xyzzy"))
  expect lines.size >= 3 and lines.all(line => line.contains("Xyzzy"))
}

test "no retort drops or doubles the last dot of initials" {
  words = each("D.C.", "the \"D.C.\"", "'D.C.'")
  for line in retorts.about(each(Hand.all), each(Kind.all), phrase_of(words)) {
    expect line.contains(words[1..]) and not line.contains("{words[1..]}.")
  }
}

test "it has the spec's jokes" {
  expect retorts.about(:name, :food, phrase_of("fried bananas"))[0].contains("Fried Bananas")
  expect retorts.about(:fear, :near, phrase_of("my house"))[0].contains("terrified of your house")
  expect retorts.about(:supper, :someone, phrase_of("Susan"))[0].contains("Is Susan served hot?")
}

// One phrase from each list of retorts, which would be wrong for any other hand or sort of thing.
table telltale(hand: Hand, kind: Kind) -> Str {
  :name   | :someone => "A fine, small name"
  :name   | :food    => "Were your parents very hungry?"
  :name   | :fright  => "do your roar"
  :name   | :near    => "I could move right into you"
  :name   | :far     => "come all this way"
  :fear   | :someone => "behind the gongs? Hide me."
  :fear   | :food    => "On a PLATE?"
  :fear   | :fright  => "a fear worthy of me"
  :fear   | :near    => "you're walking me right past"
  :fear   | :far     => "All that way off, and biding its time"
  :supper | :someone => "Does one say hello first"
  :supper | :food    => "forty helpings"
  :supper | :fright  => "the screams on the side"
  :supper | :near    => "I licked a corner"
  :supper | :far     => "stone cold by the time it gets here"
  :home   | :someone => "it keeps walking about"
  :home   | :food    => "eaten the spare room"
  :home   | :fright  => "I shan't get a wink"
  :home   | :near    => "I need never leave"
  :home   | :far     => "I really must be getting back"
}

test "its retorts are about the hand, and the sort of thing that's in it" {
  hand = each(Hand.all)
  kind = each(Kind.all)
  var voice = Voice(1)
  heard = List.filled_by(4, _ => voice.react(hand, said("Xyzzy", kind)).speech)
  expect heard.any(speech => speech.contains(telltale(hand, kind)))
}

test "its manner follows what it thinks was said" {
  var voice = Voice(1)
  susan = said("Susan", :someone)
  expect Hand.all.map(hand => voice.react(hand, susan).manner)
    == ["swaggering", "sulking", "giggling", "sulking"]
}

test "it uses every line on a topic before it repeats one" (seed: Int, hand: Hand, kind: Kind) {
  var voice = Voice(seed), heard = Set<Text>()
  for _ in 0..3 {
    expect heard.add(voice.react(hand, said("Xyzzy", kind)).speech)
  }
}

test "every quote has the player's exact words, and the hand's question" (seed: Int, hand: Hand) {
  var voice = Voice(seed)
  for _ in 0..6 {
    speech = voice.quote(hand, said("my \{big} HOUSE", :near)).speech
    expect speech.contains("\"my \{big} HOUSE\"") and questions_recalled_in(speech) == [hand]
  }
}

test "it broods only on a strong feeling" {
  var voice = Voice(1)
  cake = said("cake", :food)
  expect voice.brood(carried(cake, [each(Hand.all)])) is none
  expect voice.brood(carried(cake, [:name, :home]))?.manner == "fondly"
  expect voice.brood(carried(cake, [:fear, :fear]))?.manner == "muttering"
}

test "after a spin it reacts to each hand, and quotes an answer that it sulks about" (seed: Int) {
  var voice = Voice(seed), ogre = susans_ogre()
  ogre.spin(2, :crossroads(1))
  remarks = voice.take_stock(ogre)
  at = remarks.find_where(remark => remark.manner == "indignant") else panic("no quote")
  expect remarks.size == 5 and remarks[at - 1].manner == "sulking"
  expect remarks[at].speech.contains(if at == 2 { "\"my house\"" } else { "\"geese\"" })
}

test "with nothing muddled, it has nothing to prove" {
  var voice = Voice(1)
  expect voice.take_stock(susans_ogre()).map(remark => remark.manner)
    == ["swaggering", "swaggering", "swaggering", "swaggering", "uneasy"]
}

test "every protest quotes the words that it's losing" (seed: Int, hand: Hand) {
  var voice = Voice(seed)
  for _ in 0..4 {
    expect voice.protest(hand, said("my house", :near)).speech.contains("\"my house\"")
  }
}

test "a protest that recalls a question recalls its own hand's" (seed: Int, hand: Hand) {
  var voice = Voice(seed), recalled = List<Hand>()
  for _ in 0..4 {
    recalled += questions_recalled_in(voice.protest(hand, said("my house", :near)).speech)
  }

  expect recalled == [hand, hand]
}

test "small talk addresses the player by what's in the NAME hand" (seed: Int) {
  var voice = Voice(seed), ogre = susans_ogre()
  ogre.spin(2, :crossroads(1))
  for _ in 0..3 {
    expect voice.small_talk(ogre).speech.contains(", Fried Bananas")
  }
}

test "asked about a hand twice running, it quotes the words both times, and words it differently" {
  var voice = Voice(1)
  hand = each(Hand.all)
  memory = said("my HOUSE", each(Kind.all))
  heard = List.filled_by(7, _ => voice.tell(hand, memory).speech)
  expect heard.all(speech => speech.contains("\"my HOUSE\""))
  for at in 1..heard.size { expect heard[at] != heard[at - 1] }
}

test "every brush-off suggests a question that gets an answer" {
  var voice = Voice(1)
  for _ in 0..3 {
    (_, some(question)) = voice.small_talk(susans_ogre()).speech.cut_text("ask me something: ")
      else panic("it suggests nothing")
    expect replies.read_move(question) is :talk(_)
  }
}

test "every courtesy gets a fitting reply, which calls me by what's in the NAME hand" {
  (courtesy, signs) = each(
    (Courtesy.greeting, ["Hello", "Good evening"]),
    (:thanks, ["You're welcome", "Don't mention it"]),
    (:apology, ["I forgive you", "Apology accepted"]),
  )

  var voice = Voice(1), ogre = susans_ogre()
  ogre.spin(2, :crossroads(1))
  for sign in signs {
    expect voice.return_courtesy(ogre, courtesy).speech.starts_with("{sign}, Fried Bananas")
  }
}

test "it insists on the new spelling, in other words each time" {
  var voice = Voice(1)
  heard = List.filled_by(4, _ => voice.insist(said("my D.C.", :far)).speech)
  for speech in heard {
    expect speech.contains("\"my D.C.\"") and not speech.contains("D.C.\".")
    expect speech.contains("I have always spelled it")
  }

  for at in 1..heard.size { expect heard[at] != heard[at - 1] }
}
