// One remembered answer, and how the ogre feels when it turns up in each hand.
import ./hands { Hand }
import ./phrase { Phrase }

// What the words really name. This never changes, whichever hand they're in.
pub table Kind | label: Str {
  someone      | "someone"
  food         | "food"
  fright       | "a fright"
  near         | "nearby"
  far          | "far away"
}

pub type Mood = sulk | swagger | giggle

// It swaggers when an answer fits its hand. Every muddle is either funny or an insult.
pub table reaction(hand: Hand, kind: Kind) -> Mood {
  :name   | :someone            => :swagger
  :name   | _                   => :giggle
  :fear   | :fright             => :swagger
  :fear   | _                   => :sulk
  :supper | :food               => :swagger
  :supper | :someone or :fright => :giggle
  :supper | :near or :far       => :sulk
  :home   | :near or :far       => :swagger
  :home   | :food               => :giggle
  :home   | :someone or :fright => :sulk
}

// Crossroads are numbered from 1.
pub type Occasion = opening_question | crossroads(Int) | correction_after(Int)

// Something that happened to the words, and the hand in which it did.
pub type Event = arrived(Occasion, Hand, Mood) | put_down(Occasion, Hand)

pub type Memory {
  pub readonly phrase: Phrase,
  pub readonly kind: Kind,
  pub readonly grudges: Size = 0,
  pub readonly fondness: Size = 0,
  pub readonly story: List<Event> = [],  // what really happened, oldest first
}
  // The story accounts for every feeling.
  claim @grudges == @story.count(event => event is :arrived(_, _, :sulk))
  claim @fondness == @story.count(event => event is :arrived(_, _, :giggle))

pub fn Memory.new(take phrase: Phrase, kind: Kind) -> Memory {
  claim result.phrase == phrase and result.kind == kind
  claim result.grudges == 0 and result.fondness == 0 and result.story.is_empty()

  Memory { phrase, kind }
}

// A sulk leaves a grudge on the words and a giggle leaves fondness. A swagger leaves nothing, since
// the ogre is only thinking of itself.
pub fn Memory.landed_in(self, hand: Hand, occasion: Occasion) -> Memory {
  claim result.continues(self)
  claim result.grudges == @grudges + if reaction(hand, @kind) == :sulk { 1 } else { 0 }
  claim result.fondness == @fondness + if reaction(hand, @kind) == :giggle { 1 } else { 0 }
  claim result.story == @story + [Event.arrived(occasion, hand, reaction(hand, @kind))]

  mood = reaction(hand, @kind)
  story = @story + [Event.arrived(occasion, hand, mood)]
  match mood {
    :sulk => Memory { ..self, story, grudges: @grudges + 1 }
    :giggle => Memory { ..self, story, fondness: @fondness + 1 }
    :swagger => Memory { ..self, story }
  }
}

pub fn Memory.put_down_from(self, hand: Hand, occasion: Occasion) -> Memory {
  claim result.continues(self) and result.grudges == @grudges and result.fondness == @fondness
  claim result.story == @story + [Event.put_down(occasion, hand)]

  Memory { ..self, story: @story + [Event.put_down(occasion, hand)] }
}

pub fn Memory.respelled(self, phrase: Phrase) -> Memory {
  claim result.phrase == phrase and result.kind == @kind and result.story == @story
  claim result.grudges == @grudges and result.fondness == @fondness

  Memory { ..self, phrase }
}

// These are the same words as before, and no feeling about them has been lost.
pub spec fn Memory.continues(self, earlier: Memory) -> Bool {
  @phrase == earlier.phrase
    and @kind == earlier.kind
    and @grudges >= earlier.grudges
    and @fondness >= earlier.fondness
}

// Returns how far the fondness outweighs the grudges.
pub fn Memory.cheer(self) -> Int { @fondness - @grudges }
