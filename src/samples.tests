// Values that the tests of several modules share.
import ./memory { Kind, Memory }
import ./ogre { Ogre }
import ./phrase { Phrase, split_words }

pub fn phrase_of(line: Str) -> Phrase { Phrase.of(split_words(line)) else panic("no words") }

pub fn said(line: Str, kind: Kind) -> Memory { Memory(phrase_of(line), kind) }

// The ogre of the spec's example, before any spin.
pub fn susans_ogre() -> Ogre {
  Ogre.hearing(
    name: said("Susan", :someone),
    fear: said("geese", :fright),
    supper: said("fried bananas", :food),
    home: said("my house", :near),
  ) else panic("the answers all differ")
}
