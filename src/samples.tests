// Values that the tests of several modules share.
import ./hands { Hand }
import ./memory { Kind, Memory }
import ./ogre { Ogre }
import ./phrase { Phrase, split_words }
import ./replies { Move }
import ./replies/corrections { NewWords }

pub fn phrase_of(line: Str) -> Phrase { Phrase.of(split_words(line)) else panic("no words") }

pub fn said(line: Str, kind: Kind) -> Memory { Memory(phrase_of(line), kind) }

// Returns the memory after spins have carried it to each of these hands in turn.
pub fn carried(take memory: Memory, hands: [Hand]) -> Memory {
  for at, hand in hands { memory = memory.landed_in(hand, :crossroads(at + 1)) }
  memory
}

// The ogre of the spec's example, before any spin.
pub fn susans_ogre() -> Ogre {
  Ogre.hearing(
    name: said("Susan", :someone),
    fear: said("geese", :fright),
    supper: said("fried bananas", :food),
    home: said("my house", :near),
  ) else panic("the answers all differ")
}

// This is written out again on purpose. Borrowing the voice's table would hide a slip in it.
table recalled_question(hand: Hand) -> Str {
  :name   => "what your name was"
  :fear   => "what I should fear"
  :supper => "what was for supper"
  :home   => "where I lived"
}

// Returns the hands whose questions a speech says that the ogre asked.
pub fn questions_recalled_in(speech: Str) -> List<Hand> {
  Hand.all.filter(hand => speech.contains(recalled_question(hand)))
}

pub fn correction(hand: Hand, words: Str, sort: Kind? = none) -> Move {
  :correct(hand, NewWords { phrase: phrase_of(words), sort })
}

// Some begin or end like the sentence around them.
pub const awkward_answers: List<Text> = [
  "Zork", "To Lam", "to be alone", "tea for two", "a late supper",
]
