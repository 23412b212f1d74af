// Picks the answer to a hand's question out of the sentence around it. Corrections use this too.
import ../hands { Hand }
import ../phrase { Phrase, split_words }
import ./wording { bare_words, match_length, without_leading }

pub const ways_to_be_afraid: List<Text> = ["afraid of", "scared of", "frightened of"]

const fear_openers: List<Text> = ways_to_be_afraid.flat_map(afraid => openers_with(afraid))
  + ["your fear", "you fear", "you should fear"]

fn openers_with(afraid: Str) -> List<Text> {
  ["you are {afraid}", "you're {afraid}", "you should be {afraid}", "be {afraid}", afraid]
}

// The beginnings of a sentence that say which hand it's about.
pub table openers(hand: Hand) -> [Text] {
  :name   => ["my name", "my name's", "call me"]
  :fear   => fear_openers
  :supper => ["your supper", "you eat", "you should eat", "you are having", "you're having"]
  :home   => ["your home", "you live"]
}

const ways_to_say_who: List<Text> = ["it is", "it's", "i am", "i'm"]

const name_links: List<Text> = ways_to_say_who + ["is"]

// What may come between an opener and the answer itself.
table links(hand: Hand) -> [Text] {
  :name   => name_links
  :fear   => ["is of", "is", "it is", "it's", "of"]
  :supper => ["is", "it is", "it's"]
  :home   => ["is in", "is on", "is at", "is", "it is", "it's", "in", "on", "at"]
}

// What may join a hand to its words. Unlike an arrow, a sign needs a space after it.
const arrows: List<Text> = ["=>", "->", "-->", "→"]
pub const joining_signs: List<Text> = ["=", ":", "-", "–", "—"]

const greetings: List<Text> = ["hi", "hello", "hey"]

// A greeting names no hand, so `arrows` don't apply. Of those, only a lone "->" may follow it.
const signs_after_greeting: List<Text> = joining_signs + ["->"]

// Picks out the answer to a hand's question, such as "the Moon" from "You live on the Moon."
pub fn read_answer(hand: Hand, line: Str) -> Phrase? {
  words = split_words(line)
  sentence = if hand == :name { without_greeting(words) } else { words[..] }
  answer_in(hand, without_opener(hand, sentence))
}

// Drops the greeting in "Hi, I'm Tom", but not in "Hello Kitty".
fn without_greeting(words: [Text]) -> [Text] {
  length = match_length(words, greetings) else return words
  has_sign = words.get(length) is some(next) and signs_after_greeting.has(next)
  rest = if has_sign { words[length + 1..] } else { words[length..] }
  if match_length(rest, ways_to_say_who + openers(:name)) is none { words } else { rest }
}

pub fn without_opener(hand: Hand, words: [Text]) -> List<Text> {
  length = match_length(words, openers(hand)) else return words
  after_arrow(words[length..]) else words[length..]
}

// Returns none unless the words begin with an arrow, which needs no space after it.
pub fn after_arrow(words: [Text]) -> List<Text>? {
  first = try words.first()
  arrow = try arrows.first_where(each => first.starts_with(each))
  split_words(first[arrow.size..]) + words[1..]
}

// Picks the answer out of what follows a hand's name or one of its openers.
pub fn answer_in(hand: Hand, words: [Text]) -> Phrase? {
  answer = without_leading(words, links(hand))
  has_tail = hand == :supper and bare_words(answer.last_items(2)) == "for supper"
  Phrase.of(if has_tail { answer[..answer.size - 2] } else { answer })
}
