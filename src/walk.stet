// The rules of the walk: when the ogre is spun, when it may be corrected, and how the night ends.
import ./hands { Hand, Spin }
import ./last_board
import ./memory { Memory, Occasion }
import ./ogre { Ogre }
import ./phrase { Phrase }
import ./route { Route, crossroads_count }

pub type Ending = leaves_happily | leaves_in_a_huff | stays

type Passed = Int where 0 <= it <= crossroads_count

pub type Walk {
  pub readonly ogre: Ogre,
  pub readonly route: Route,
  pub readonly passed: Passed = 0,  // how many crossroads are behind us
  pub readonly may_correct: Bool = false,
}
  // A correction can only come between two spins.
  claim if @may_correct { 0 < @passed < crossroads_count }

  // What the bearers have announced never changes.
  claim every method { @route == old @route }

  // Nothing on the walk makes the ogre forget any words, or lose a grudge or a fondness for them.
  // `respell` claims the same of the words under their new spelling.
  claim every method except [respell] {
    every key: Text {
      if (old @ogre).recall(key) is some(earlier) {
        @ogre.recall(key) is some(now) and now.continues(earlier)
      }
    }
  }

pub fn Walk.new(take ogre: Ogre, route: Route) -> Walk {
  claim identical(result.ogre, ogre) and result.route == route
  claim result.passed == 0 and not result.may_correct

  Walk { ogre, route }
}

pub fn Walk.is_over(self) -> Bool { @passed == crossroads_count }

pub fn Walk.spins_ahead(self) -> [Spin] { @route[@passed..] }

// Goes through the next crossroads.
pub fn Walk.cross(edit self) {
  proved require not @is_over()

  spec announced = (old @route)[old @passed]
  claim every hand: Hand {
    @ogre.holding(hand.after(announced))
      == (old @ogre).holding(hand).landed_in(hand.after(announced), :crossroads(@passed))
  }

  // Words that it has put down stay just as they were.
  claim every key: Text {
    if (old @ogre).hand_with(key) is none { @ogre.recall(key) == (old @ogre).recall(key) }
  }

  claim @passed == old @passed + 1
  claim @may_correct == not @is_over()

  // Walking on doesn't change where the walk will end up.
  claim last_board.ends_alike(self, old self)

  @ogre.spin(@route[@passed], :crossroads(@passed + 1))
  @passed += 1
  @may_correct = @passed < crossroads_count
}

pub fn Walk.correct(edit self, hand: Hand, said: Memory) {
  proved require @may_correct
  proved require @ogre.hand_with(said.phrase.key) is none

  claim not @may_correct and @passed == old @passed
  claim @ogre.holding(hand).phrase.key == said.phrase.key
  claim every other: Hand {
    other == hand or @ogre.holding(other) == (old @ogre).holding(other)
  }

  // Words that are said again come back with their feelings, and the replaced ones keep theirs.
  spec now = Occasion.correction_after(old @passed)
  spec replaced = (old @ogre).holding(hand)
  claim @ogre.holding(hand) == ((old @ogre).recall(said.phrase.key) else said).landed_in(hand, now)
  claim @ogre.recall(replaced.phrase.key) == replaced.put_down_from(hand, now)
  claim every key: Text {
    key == said.phrase.key
      or key == replaced.phrase.key
      or @ogre.recall(key) == (old @ogre).recall(key)
  }

  // It changes the last board only in the hand that the new words are bound for.
  claim last_board.ends_as_corrected(
    self,
    old self,
    hand,
    (old @ogre).recall(said.phrase.key) else said,
  )

  @ogre.correct(hand, said, :correction_after(@passed))
  @may_correct = false
}

// Fixes a typo, which isn't the turn's correction.
pub fn Walk.respell(edit self, hand: Hand, phrase: Phrase) {
  proved require @may_correct
  proved require not @ogre.is_taken(phrase.key, hand)

  claim @may_correct and @passed == old @passed
  claim @ogre.is_respelling_of(old @ogre, hand, phrase)

  @ogre.respell(hand, phrase)
}

pub fn Walk.ending(self) -> Ending {
  proved require @is_over()

  spec lives_far_away = @ogre.holding(:home).kind == :far
  spec fondness = Hand.all.sum(hand => @ogre.holding(hand).fondness)
  spec grudges = Hand.all.sum(hand => @ogre.holding(hand).grudges)
  claim (result == :leaves_happily) == (lives_far_away and fondness > grudges)
  claim (result == :stays) == not lives_far_away

  if @ogre.holding(:home).kind != :far { return :stays }
  if @ogre.cheer() > 0 { :leaves_happily } else { :leaves_in_a_huff }
}
