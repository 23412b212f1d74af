// What the ogre would make of a correction's words, worked out before anyone speaks.
import ./hands { Hand }
import ./lexicon
import ./memory { Memory }
import ./ogre { Ogre }
import ./replies/corrections { NewWords }

// It's holding the words, or it knows them to be of another sort than the player said, or both.
pub data Refusal { known: Memory, holder: Hand?, is_disputed: Bool }

pub type Verdict = new_words(Memory) | old_words(Memory) | must_ask_sort | refused(Refusal)

pub fn weigh(ogre: Ogre, words: NewWords) -> Verdict {
  // Words that it would take aren't in a hand, and are just as it remembers them, if it does.
  claim if result is :new_words(said) { ogre.recall(said.phrase.key) is none }
  claim if result is :old_words(said) {
    ogre.hand_with(said.phrase.key) is none and ogre.recall(said.phrase.key) == said
  }

  known = ogre.recall(words.phrase.key) else {
    kind = words.sort else lexicon.recognize_for_sure(words.phrase) else return :must_ask_sort
    return :new_words(Memory(words.phrase, kind))
  }

  holder = ogre.hand_with(words.phrase.key)
  is_disputed = words.sort is some(sort) and sort != known.kind
  if holder is none and not is_disputed { return :old_words(known) }

  :refused(Refusal { known, holder, is_disputed })
}
