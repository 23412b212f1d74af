// All that the ogre remembers: an answer in each hand, and those that it has been told to put down.
import ./hands { Hand, Spin, for_each_hand }
import ./memory { Memory, Occasion }
import ./phrase { Phrase }

pub type Ogre {
  held: [Memory; 4],            // in the order of Hand
  put_down: Map<Text, Memory>,  // by key, until the words are said again

  // Keys, in the order that they were first put down, to break a tie for a hint or `what about`.
  // Words keep their place if they're said again, unless they're then respelled.
  spare_order: List<Text>,
}
  // No words are in two hands at once.
  claim every a: Hand, b: Hand { a == b or @holding(a).phrase.key != @holding(b).phrase.key }

  // Words that are put down are in no hand, and have a place in the order.
  claim every key, memory in @put_down { memory.phrase.key == key }
  claim every hand: Hand { not @put_down.has(@holding(hand).phrase.key) }
  claim every key, _ in @put_down { @spare_order.has(key) }

  // Words that it has heard are never forgotten, and nor is any grudge or fondness for them.
  // `respell` claims the same of the words under their new spelling.
  claim every method except [respell] {
    every key: Text {
      if (old self).recall(key) is some(earlier) {
        @recall(key) is some(now) and now.continues(earlier)
      }
    }
  }

// Returns none if two of the answers are the same words.
pub fn Ogre.hearing(name: Memory, fear: Memory, supper: Memory, home: Memory) -> Ogre? {
  spec keys = [name.phrase.key, fear.phrase.key, supper.phrase.key, home.phrase.key]
  claim (result is not none) == every i in 0..4, j in 0..i { keys[i] != keys[j] }
  claim if result is some(ogre) {
    ogre.holding(:name) == name.landed_in(:name, :opening_question)
      and ogre.holding(:fear) == fear.landed_in(:fear, :opening_question)
      and ogre.holding(:supper) == supper.landed_in(:supper, :opening_question)
      and ogre.holding(:home) == home.landed_in(:home, :opening_question)
  }

  // It remembers nothing that it wasn't told.
  claim if result is some(ogre) {
    every key: Text { keys.has(key) or ogre.recall(key) is none }
  }

  held = [
    name.landed_in(:name, :opening_question),
    fear.landed_in(:fear, :opening_question),
    supper.landed_in(:supper, :opening_question),
    home.landed_in(:home, :opening_question),
  ]

  for later in 1..4 {
    if held[..later].any(earlier => earlier.phrase.key == held[later].phrase.key) { return none }
  }

  Ogre { held, put_down: Map(), spare_order: [] }
}

pub fn Ogre.holding(self, hand: Hand) -> read Memory { @held[Int(hand)] }

pub fn Ogre.hand_with(self, key: Str) -> Hand? {
  claim if result is some(hand) { @holding(hand).phrase.key == key }
  claim if result is none {
    every hand: Hand { @holding(hand).phrase.key != key }
  }

  Hand.all.first_where(hand => @holding(hand).phrase.key == key)
}

// Returns what it remembers of these words, whether or not they're still in a hand.
pub fn Ogre.recall(self, key: Str) -> Memory? {
  // The claims that nothing is forgotten would say nothing if this never found any words.
  claim every hand: Hand {
    if @holding(hand).phrase.key == key { result == @holding(hand) }
  }

  if @hand_with(key) is some(hand) { @holding(hand) } else { @put_down.get(key) }
}

// Returns all that it remembers but isn't holding, which is what may be said again.
pub fn Ogre.spare_answers(self) -> List<Memory> {
  claim every memory in result {
    @hand_with(memory.phrase.key) is none and @recall(memory.phrase.key) == memory
  }

  claim every key: Text {
    if @hand_with(key) is none and @recall(key) is some(memory) { result.has(memory) }
  }

  @spare_order.filter_map(key => copy @put_down.get(key))
}

// Returns the words that fit one of these keys, from the first hand that has any, or else put down.
pub fn Ogre.first_fit(self, keys: [Text]) -> Memory? {
  claim if result is some(found) {
    found.phrase.fits(keys) and @recall(found.phrase.key) == found
  }

  // No hand is passed over for a later one, or for words that were put down.
  claim every hand: Hand {
    if @holding(hand).phrase.fits(keys) {
      result is some(found)
        and @hand_with(found.phrase.key) is some(first)
        and Int(first) <= Int(hand)
    }
  }

  // It overlooks nothing that it remembers.
  claim every key: Text {
    if @recall(key) is some(memory) and memory.phrase.fits(keys) { result is not none }
  }

  if Hand.all.first_where(hand => @holding(hand).phrase.fits(keys)) is some(first) {
    return @holding(first)
  }

  @spare_answers().first_where(memory => memory.phrase.fits(keys))
}

// Returns how far fondness outweighs grudges, over the four answers that it holds.
pub fn Ogre.cheer(self) -> Int { @held.sum(memory => memory.cheer()) }

// Returns the hand with the most grudges, or the first of those that tie. It's none if none has
// any.
pub fn Ogre.sorest_hand(self) -> Hand? {
  claim (result is none) == every hand: Hand { @holding(hand).grudges == 0 }
  claim if result is some(sorest) {
    every hand: Hand {
      @holding(hand).grudges < @holding(sorest).grudges
        or (@holding(hand).grudges == @holding(sorest).grudges and Int(hand) >= Int(sorest))
    }
  }

  sorest = Hand.all.max_by(hand => @holding(hand).grudges) else panic("it has hands")
  if @holding(sorest).grudges > 0 { sorest } else { none }
}

pub fn Ogre.spin(edit self, spin: Spin, occasion: Occasion) {
  // Each answer lands exactly `spin` hands along, and stirs the feeling that belongs there.
  claim every hand: Hand {
    @holding(hand.after(spin)) == (old self).holding(hand).landed_in(hand.after(spin), occasion)
  }

  @held = for_each_hand(hand => @holding(hand.before(spin)).landed_in(hand, occasion))
}

// Puts new words in one hand. Words that it has heard before come back as it remembers them.
pub fn Ogre.correct(edit self, hand: Hand, said: Memory, occasion: Occasion) {
  proved require @hand_with(said.phrase.key) is none

  claim @holding(hand) == ((old self).recall(said.phrase.key) else said).landed_in(hand, occasion)
  claim every other: Hand {
    other == hand or @holding(other) == (old self).holding(other)
  }

  incoming = (@put_down.swap_remove(said.phrase.key) else said).landed_in(hand, occasion)
  outgoing = replace(edit @held[Int(hand)], incoming)
  @put_down[outgoing.phrase.key] = outgoing.put_down_from(hand, occasion)
  @spare_order.push_unique(outgoing.phrase.key)
}

// Returns true if a spelling belongs to other words than this hand's, whether held or put down.
pub fn Ogre.is_taken(self, key: Str, hand: Hand) -> Bool {
  key != @holding(hand).phrase.key and @recall(key) is not none
}

// Gives a hand's words a new spelling, and forgets the old one.
pub fn Ogre.respell(edit self, hand: Hand, phrase: Phrase) {
  proved require not @is_taken(phrase.key, hand)

  claim @is_respelling_of(old self, hand, phrase)

  misspelled = replace(edit @held[Int(hand)], @holding(hand).respelled(phrase))

  // If the words are put down again, they go last, as any that were never put down would.
  @spare_order.retain(key => key != misspelled.phrase.key)
}

// All is as it was, except that this hand's words now go by this spelling, and by no other.
pub spec fn Ogre.is_respelling_of(self, earlier: Ogre, hand: Hand, phrase: Phrase) -> Bool {
  was = earlier.holding(hand)
  @holding(hand) == was.respelled(phrase)
    and every other: Hand { other == hand or @holding(other) == earlier.holding(other) }
    and every key: Text {
      if key == was.phrase.key {
        key == phrase.key or @recall(key) is none
      } else if key == phrase.key {
        earlier.recall(key) is none
      } else {
        @recall(key) == earlier.recall(key)
      }
    }
}
