// What the ogre would make of the words of a correction or a typo fix, before anyone speaks.
import ./hands { Hand }
import ./lexicon
import ./memory { Memory }
import ./ogre { Ogre }
import ./replies/corrections { NewWords }

// It's holding the words, or it knows them to be of another sort than the player said, or both.
pub data Refusal { known: Memory, holder: Hand?, is_disputed: Bool }

pub type Verdict = new_words(Memory) | old_words(Memory) | must_ask_sort | refused(Refusal)

pub fn weigh(ogre: Ogre, words: NewWords) -> Verdict {
  // Words that it would take aren't in a hand, and are just as it remembers them, if it does.
  claim if result is :new_words(said) { ogre.recall(said.phrase.key) is none }
  claim if result is :old_words(said) {
    ogre.hand_with(said.phrase.key) is none and ogre.recall(said.phrase.key) == said
  }

  known = ogre.recall(words.phrase.key) else {
    kind = words.sort else lexicon.recognize_for_sure(words.phrase) else return :must_ask_sort
    return :new_words(Memory(words.phrase, kind))
  }

  holder = ogre.hand_with(words.phrase.key)
  is_disputed = disputes_sort(known, words)
  if holder is none and not is_disputed { return :old_words(known) }

  :refused(Refusal { known, holder, is_disputed })
}

// Where the other words are that already have a spelling.
pub type Clash = held_in(Hand) | put_down(Memory)

// Other words have the spelling, or the hand's are of another sort than the player said, or both.
pub data SpellingRefusal { clash: Clash?, is_disputed: Bool }

// Returns none if it would take this spelling for the words in the hand.
pub fn weigh_spelling(ogre: Ogre, hand: Hand, words: NewWords) -> SpellingRefusal? {
  clash = clash_with(ogre, hand, words.phrase.key)
  is_disputed = disputes_sort(ogre.holding(hand), words)
  if clash is none and not is_disputed { return none }

  SpellingRefusal { clash, is_disputed }
}

fn clash_with(ogre: Ogre, hand: Hand, key: Str) -> Clash? {
  holder = ogre.hand_with(key) else return :put_down(try ogre.recall(key))
  if holder == hand { none } else { :held_in(holder) }
}

fn disputes_sort(known: Memory, words: NewWords) -> Bool {
  words.sort is some(sort) and sort != known.kind
}
