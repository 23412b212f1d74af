// The ogre's voice. It takes its lines on each topic in turn, so that it seldom repeats itself.
import random
import ./hands { Hand }
import ./memory { Memory, Mood, reaction }
import ./ogre { Ogre }
import ./phrase { Phrase, with_stop }
import ./replies/talk { Courtesy }
import ./retorts

// How the ogre says a line, and what it says.
pub data Remark { manner: Text, speech: Text }

pub type Voice { rng: random.Rng, next_line: Map<Text, Int> }

pub fn Voice.new(seed: Int) -> Voice { Voice { rng: random.stream(seed, 1), next_line: Map() } }

// Begins a new topic at a random line. Every call draws a number, which changes all later draws.
fn Voice.line_with_random_start(edit self, topic: Str, lines: [Text]) -> Text {
  @line_with_fixed_start(topic, lines, first: @rng.below(lines.size))
}

// Returns a topic's next line, and draws no random number. Talk and typo fixes have to use this, so
// that they don't even change which lines are said after a spin.
fn Voice.line_with_fixed_start(edit self, topic: Str, lines: [Text], first: Int = 0) -> Text {
  edit next = @next_line.get_or_insert(topic, first)
  line = lines[next]
  next = (next + 1) % lines.size
  line
}

table manner(mood: Mood) -> Str {
  :sulk    => "sulking"
  :swagger => "swaggering"
  :giggle  => "giggling"
}

// Reacts to an answer that has just arrived in a hand.
pub fn Voice.react(edit self, hand: Hand, memory: Memory) -> Remark {
  lines = retorts.about(hand, memory.kind, memory.phrase)
  speech = @line_with_random_start("{hand.name} {memory.kind.name}", lines)
  Remark { manner: manner(reaction(hand, memory.kind)), speech }
}

// Goes through all four hands after a spin, and proves its point about one of the muddles.
pub fn Voice.take_stock(edit self, ogre: Ogre) -> List<Remark> {
  // Whatever it reacts to or quotes is really in the hand that it's talking about.
  claim before Voice.react(_, hand, memory) { memory == ogre.holding(hand) }
  claim before Voice.quote(_, hand, memory) { memory == ogre.holding(hand) }

  sulks = hands_in_mood(ogre, :sulk)
  quoted = @rng.choice(if sulks.is_empty() { hands_in_mood(ogre, :giggle) } else { sulks })

  var remarks = List<Remark>()
  for hand in Hand.all {
    remarks.push(@react(hand, ogre.holding(hand)))
    if quoted == hand { remarks.push(@quote(hand, ogre.holding(hand))) }
  }

  if quoted is none {
    speech = "Odd. Everything makes sense. I must be dizzier than I thought."
    remarks.push(Remark { manner: "uneasy", speech })
  }

  strongest = Hand.all.max_by(hand => ogre.holding(hand).cheer().abs()) else panic("it has hands")
  if @brood(ogre.holding(strongest)) is some(remark) { remarks.push(remark) }
  remarks
}

fn hands_in_mood(ogre: Ogre, mood: Mood) -> List<Hand> {
  Hand.all.filter(hand => reaction(hand, ogre.holding(hand).kind) == mood)
}

table question_it_recalls(hand: Hand) -> Str {
  :name   => "what your name was"
  :fear   => "what I should fear"
  :supper => "what was for supper"
  :home   => "where I lived"
}

// Quotes the player's exact words, as the answer to the question of the hand that they're in.
pub fn Voice.quote(edit self, hand: Hand, memory: Memory) -> Remark {
  asked = question_it_recalls(hand)
  words = memory.phrase.quoted()
  speech = @line_with_random_start("quote", [
    "Don't give me that look! I asked {asked}, and you said {with_stop(words)} Your very words!",
    "I asked you {asked}. You looked me in the knee and said {with_stop(words)} "
      + "The drummers heard!",
    "Muddled? ME? {words}, you said, when I asked {asked}. I have it right here in my hand!",
    "You DID say so! I wondered aloud {asked}, and who piped up with {words}? You!",
    "I quote: {with_stop(words)} End of quote. That was you, telling me {asked}. "
      + "Deny it if you dare!",
    "It's no use shaking your head. I asked {asked}. {words}, you said. You even did a gesture!",
  ])

  Remark { manner: "indignant", speech }
}

// Objects to losing an answer, before it gives in.
pub fn Voice.protest(edit self, hand: Hand, memory: Memory) -> Remark {
  asked = question_it_recalls(hand)
  words = memory.phrase.quoted()
  speech = @line_with_random_start("protest", [
    "But I asked {asked}, and you SAID {words}! Oh, very well. Give it here.",
    "First it's {words}, and now it isn't. You should see someone about that memory.",
    "So when I asked {asked} and you said {words}, that was a FIB? I'm putting it down.",
    "Not {words}? I knew that. I was testing you. You took ages.",
  ])

  Remark { manner: "indignant", speech }
}

// Takes a new spelling, and denies that there was ever another.
pub fn Voice.insist(edit self, memory: Memory) -> Remark {
  words = memory.phrase.quoted()
  speech = @line_with_fixed_start("insist", [
    "Yes, {with_stop(words)} I have always spelled it that way. You were reading it from below.",
    "{words}, just as I have always spelled it. Any smudge was your thumb.",
    "Typo? ME? I have always spelled it {with_stop(words)} I won a prize for it, this afternoon.",
  ])

  Remark { manner: "loftily", speech }
}

// Answers a question about a hand, quite sure of what it finds there.
pub fn Voice.tell(edit self, hand: Hand, memory: Memory) -> Remark {
  mood = reaction(hand, memory.kind)
  answer = @line_with_fixed_start("tell {hand.name}", answers(hand, memory.phrase.quoted()))
  aside = @line_with_fixed_start("aside {mood.name}", asides(mood))
  Remark { manner: manner(mood), speech: "{answer} {aside}" }
}

fn answers(hand: Hand, words: Str) -> List<Text> {
  match hand {
    :name => [
      "You are {with_stop(words)} Fancy having to ask!",
      "Your name is {with_stop(words)} You might write it on your sleeve.",
    ]
    :fear => [
      "I am afraid of {with_stop(words)} It was your idea.",
      "Come closer. The one thing that I fear is {with_stop(words)}",
    ]
    :supper => [
      "I'm having {words} for supper. You drew up the menu yourself.",
      "Tonight's supper is {with_stop(words)} I can smell it from here.",
    ]
    :home => [
      "My home is {with_stop(words)} You gave me the address.",
      "Where do I live? {words}, of course, and I have done all evening.",
    ]
  }
}

fn asides(mood: Mood) -> List<Text> {
  match mood {
    :sulk => [
      "Hmph. Thank you SO much for reminding me.",
      "I don't wish to discuss it. I wish to be seen not discussing it.",
      "Other ogres don't have to put up with this.",
    ]
    :swagger => [
      "Ask me a hard one!",
      "What a memory! I sometimes frighten myself.",
      "You may applaud. I would, but my hands are full.",
    ]
    :giggle => [
      "Hee hee! It gets me every time.",
      "Hee! Don't set me off, I'm only glued.",
      "Hee hee hee. Ask me again, I liked saying it.",
    ]
  }
}

// Gives its own version of some words: the hand that holds them, if any, and how it feels.
pub fn Voice.reminisce(edit self, memory: Memory, holder: Hand?) -> Remark {
  words = memory.phrase.quoted()
  place = if holder is some(hand) {
    @line_with_fixed_start("held", [
      "{words}? Right here in my {hand.label} hand, and it has never been anywhere else.",
      "I keep {words} in my {hand.label} hand. I was born holding it.",
      "Ah, {with_stop(words)} That's in my {hand.label} hand, exactly where you left it.",
    ])
  } else {
    @line_with_fixed_start("put down", [
      "{words}? I put that down. Entirely my own idea.",
      "I put down {words} somewhere back there. Elegantly.",
    ])
  }

  feeling = feeling_about(memory)
  Remark {
    manner: feeling.manner,
    speech: "{place} {@line_with_fixed_start(feeling.name, confessions(feeling))}",
  }
}

table Feeling | manner: Str {
  unmoved     | "airily"
  fond        | "fondly"
  resentful   | "muttering"
  torn        | "torn"
}

fn feeling_about(memory: Memory) -> Feeling {
  match (memory.fondness > 0, memory.grudges > 0) {
    (false, false) => :unmoved
    (true, false) => :fond
    (false, true) => :resentful
    (true, true) => :torn
  }
}

fn confessions(feeling: Feeling) -> List<Text> {
  match feeling {
    :unmoved => [
      "I have no feelings about it at all. I've checked twice.",
      "It leaves me quite unmoved, which is rare for someone on poles.",
    ]
    :fond => [
      "I'm very fond of it. I believe we were at school together.",
      "I'm so fond of it. It once saved my life, probably.",
    ]
    :resentful => [
      "I bear it a grudge, and it knows why. I wish it would tell me.",
      "I have a grudge against it. The reasons are too large to go into.",
    ]
    :torn => [
      "I'm fond of it AND I bear it a grudge. I'm big enough for both.",
      "One tusk is fond of it, and the other has a grudge. They aren't speaking.",
    ]
  }
}

// Claims to know words that it has never held.
pub fn Voice.bluff(edit self, phrase: Phrase) -> Remark {
  words = phrase.quoted()
  speech = @line_with_fixed_start("bluff", [
    "{words}? We go back years! I wrote the book on it. A big book. With a lid.",
    "Ah, {with_stop(words)} I could tell you such stories. I won't, but I could.",
    "I was thinking of {words} only last year, before I was built.",
  ])

  Remark { manner: "bluffing", speech }
}

pub fn Voice.boast(edit self) -> Remark {
  speech = @line_with_fixed_start("boast", [
    "Why what? Look in all four hands. Not one grudge! I am the most forgiving ogre alive.",
    "Sulk? ME? I'm holding no grudges at all. Other ogres come to me for lessons.",
  ])

  Remark { manner: "boasting", speech }
}

pub fn Voice.return_courtesy(edit self, ogre: Ogre, courtesy: Courtesy) -> Remark {
  name = ogre.holding(:name).phrase.as_name()
  lines: List<Text> = match courtesy {
    :greeting => [
      "Hello, {name}! Have we met? I never forget a face. I just put it in another hand.",
      "Good evening, {name}! I'd shake hands, but we'd be here all night.",
    ]
    :thanks => [
      "You're welcome, {with_stop(name)} Whatever it was, I did it magnificently.",
      "Don't mention it, {with_stop(name)} Well, mention it once more. The drummers missed it.",
    ]
    :apology => [
      "I forgive you, {with_stop(name)} I'm keeping any grudges, though. They're a set.",
      "Apology accepted, {with_stop(name)} Anyone can get muddled. Anyone but me.",
    ]
  }

  Remark { manner: "graciously", speech: @line_with_fixed_start(courtesy.name, lines) }
}

// Answers a line that it can't make anything of, and suggests a question.
pub fn Voice.small_talk(edit self, ogre: Ogre) -> Remark {
  name = ogre.holding(:name).phrase.as_name()
  speech = @line_with_fixed_start("small talk", [
    "Speak up, {name}, I'm right above the gongs. Which hand? Name, fear, supper or home? "
      + "Or ask me something: who am I?",
    "Fascinating, {name}, but I've no hand free for it. Start with name, fear, supper or home. "
      + "Or ask me something: what is for supper?",
    "You sound dizzy, {with_stop(name)} Say name, fear, supper or home first, and then the new "
      + "words. Or ask me something: why are you sulking?",
  ])

  Remark { manner: "cupping an ear", speech }
}

// Dwells on how it has come to feel about an answer. Returns none unless it feels strongly.
fn Voice.brood(edit self, memory: Memory) -> Remark? {
  words = memory.phrase.quoted()
  if memory.cheer() <= -2 {
    speech = @line_with_random_start("grudge", [
      "And I have NOT forgiven {with_stop(words)} I forget what for. That only makes it worse.",
      "Whichever hand I open, there it is again: {with_stop(words)} It knows what it did.",
      "I'm not one to hold a grudge. I am holding {words}, which is different.",
      "{with_stop(words)} Hmph. I'd stamp my foot, if it weren't tied to a pole.",
    ])

    return Remark { manner: "muttering", speech }
  }

  if memory.cheer() < 2 { return none }

  speech = @line_with_random_start("fondness", [
    "Ah, {with_stop(words)} We've been through so much together. I couldn't tell you what.",
    "Say {words} again. It makes my bamboo go all bendy.",
    "Of all the things I've ever held, {words} is my favourite. Don't tell the other hands.",
    "I'm going to have {words} painted on my tummy. In a heart.",
  ])

  Remark { manner: "fondly", speech }
}
